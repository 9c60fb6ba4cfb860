// The staff's accounts. Nobody can sign up: an admin adds each person.
import error
import json { Json }
import settings
import server/account
import server/http { Anyone, Created, NoLimit, Reply, Request, Response }
import server/members
import server/rules
import server/verbs { Verbs }
import ./access { Admin, Researcher, Role }
import ./paging
import ./state { database }

pub fn add_routes(edit router: http.Router<Text>) {
  router.write("POST /logout", log_out)
  router.read("GET /staff", list)
  router.write("PUT /staff/:id", set_access)

  // These hash a password, so they get a longer time limit.
  router.with(members.slow, group => {
    group.write("POST /login", log_in)
    group.write("PUT /me/password", change_password)
    group.write("POST /staff", add)
  })
}

// server/members limits the rate of logins itself.
fn log_in(_: Anyone<NoLimit>, request: Request) -> Response {
  members.log_in_by_name(request, database)
}

fn log_out(caller: Researcher, request: Request) -> Response {
  members.log_out(request, caller, database)
}

data StaffView is Json { id: Text, name: Text, role: Role, disabled: Bool }

fn view(member: members.Member) -> StaffView {
  StaffView {
    id: member.id,
    name: member.name,
    role: Role.with_rank(member.role),
    disabled: member.disabled,
  }
}

data PasswordChange is Json { old_password: account.Password, new_password: account.Password }

// This ends the caller's sessions, and the response has a new token.
fn change_password(caller: Researcher, request: Request, change: PasswordChange) -> Response {
  members.new_password(
    request,
    caller,
    change.old_password,
    change.new_password,
    database,
    (_, member) => http.json_of(200, view(member)),
  )
}

fn list(_: Researcher, wanted: paging.Wanted) -> paging.Page<StaffView> {
  page = database.members().list(wanted.cursor, wanted.limit)
  paging.Page { items: page.items.map(view), next: page.next }
}

// One admin can't disable another, so only the operator adds or disables admins, by the server's
// settings.
type GivenRole = Role where it is not :admin, "must be researcher or librarian"

data NewStaff is Json { name: Text, password: Text, role: GivenRole }

fn add(admin: Admin, request: Request, new: NewStaff) -> Response {
  password = members.hash_password(new.password, database)
  database.write(request, admin, (_, tx) => {
    id = members.add_account(edit tx, new.name, password, database).id
    members.set_role(edit tx, id, new.role.rank, members.as_staff(admin), database)
    Created(view(error.found(tx.members.get(id)))).respond()
  })
}

data Access is Json { role: GivenRole, disabled: Bool }

// Someone who leaves is disabled and not removed, so that their searches keep their name.
fn set_access(admin: Admin, request: Request, id: Str, wanted: Access) -> Response {
  database.write(request, admin, (_, tx) => {
    permission = members.as_staff(admin)
    members.set_role(edit tx, id, wanted.role.rank, permission, database)
    if wanted.disabled {
      members.disable(edit tx, id, permission, database)
    } else {
      members.enable(edit tx, id, permission, database)
    }

    http.json_of(200, view(error.found(tx.members.get(id))))
  })
}

// Shuts out the admin whom the operator has named.
pub fn disable_admin(name: Str) {
  database.change(rules.no_caller(), (_, tx) => {
    member = tx.members.by_name(name)
    if member is not some(admin) or admin.role != Role.admin.rank {
      fail settings.invalid("DISABLE_ADMIN", "isn't an admin's name")
    }

    if admin.disabled { return }
    tx.allow_when_full()
    members.disable(edit tx, admin.id, members.allowed_by_app(), database)
  })
}
