// The stored data, and the rules that every change to it has to follow.
import server/saved_state
import server/store
import ./bulletins { Announcement, BulletinId }
import ./messages { Refusal }

data Bulletin { announcement: Announcement }

pub type State { bulletins: store.Table<BulletinId, Bulletin> = store.Table() }

pub State is store.Tables

pub const database = saved_state.Database<State>.new()

pub State is saved_state.Stored {
  fn rules(before: State, after: State, edit tx: saved_state.Tx) {
    announcements_are_fixed = after.bulletins.all_changes(
      before.bulletins,
      (_, was, now) => was is none or was?.announcement == now?.announcement,
    )
    tx.guard_rule("an announcement never changes", announcements_are_fixed)
  }
}

// Making the same announcement again is fine, since the first reply may have been lost.
pub fn State.announce(edit self, id: BulletinId, announcement: Announcement) {
  match @bulletins.get(id) {
    none => @bulletins.insert(id, Bulletin { announcement })
    some(known) => if known.announcement != announcement { fail Refusal.id_in_use }
  }
}
