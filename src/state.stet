// The stored data, and the rules that every change to it has to follow.
import unicode
import server/saved_state { Tx }
import server/store
import ./access
import ./catalogue { Village, VillageId }

pub data VillageIndexes { name: store.Index<Text> }

// Two entries for one village would split its coverage between them, so names are unique.
pub VillageIndexes is store.Indexes<VillageId, Village> {
  fn add_keys(edit self, _id: VillageId, village: Village) {
    @name.add_unique(unicode.name_key(village.name))
  }
}

pub type State {
  pub villages: store.Table<VillageId, Village, store.InMemory, VillageIndexes> = store.Table(),
}

pub State is store.Tables

pub const database = saved_state.Database<State>.new()

pub State is saved_state.Stored {
  keeps_members = true

  fn rules(before: State, after: State, edit tx: Tx) {
    State { villages } = after  // A new table won't compile until it's listed here.

    is_librarian = tx.role >= access.librarian_rank
    only_librarians = villages.all_changes(before.villages, (_, _, _) => is_librarian)
    tx.guard_rule("only a librarian changes the catalogue", only_librarians)

    none_removed = villages.all_changes(before.villages, (_, _, village) => village is not none)
    tx.guard_rule("nothing is removed from the catalogue", none_removed)
  }
}
