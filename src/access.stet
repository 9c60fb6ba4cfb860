// Who may do what. The server belongs to one firm, whose staff all see everything, since coverage
// is combined across cases.
import error
import server/http
import server/saved_state { Tx }
import server/verbs

// A higher rank includes the lower ones. These are saved with each account.
pub const librarian_rank = 1
pub const admin_rank = 2

pub table Role | rank: Int {
  researcher   | 0
  librarian    | librarian_rank
  admin        | admin_rank
}

pub fn Role.with_rank(rank: Int) -> Role {
  Role.all.first_where(role => role.rank == rank) else panic("only a role's rank is ever saved")
}

// The callers that a route can ask for.
pub type Researcher = http.SignedIn<Text>
pub type Librarian = verbs.HasRole<Text, librarian_rank>
pub type Admin = http.Staff<Text>  // main sets `staff_role` to `admin_rank`.

// A route's `Librarian` has already been checked, but a proof only knows the role of the change.
pub fn check_librarian(tx: Tx) {
  if tx.role < librarian_rank {
    fail error.forbidden("only a librarian can change the catalogue")
  }
}

pub fn may_withdraw(tx: Tx, researcher: Str) -> Bool {
  tx.user_id == researcher or tx.role >= librarian_rank
}
