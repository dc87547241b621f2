// Decides which changes may use the store's *reserve*, which is a little room that it holds back
// for when its memory or its disk is full. Any other change that adds data is then refused.
import serving
import server/rules
import ./messages { Refusal }
import ./state { State, database }

// These are percentages of the memory limit. The store is full at 75, and its reserve ends at 77.
// Memory counts as short somewhat sooner, since it's measured before a change takes its turn.
const short_percent = 70
const end_of_reserve_percent = 77

// This much of the reserve, in pages of 4 KB, is kept for urgent changes and for new records.
const pages_kept_back = 64

type Memory = plenty | short | last_of_reserve

// Makes a change that may use all of the reserve, since it's how the broadcaster deals with a full
// server: by removing a bulletin, or by muting or forgetting the station whose noise filled it.
pub fn change_urgently<T: Copy + Owned>(change: fn(edit State) -> T fails Refusal) -> T {
  database.change(rules.no_caller(), (state, tx) => {
    tx.allow_when_full()
    change(edit state)
  })
}

// Makes a change that may use the reserve if it frees waiting copies. `change` returns its result,
// and whether it freed any.
pub fn change_votes<T: Copy + Owned>(change: fn(edit State) -> (T, Bool) fails Refusal) -> T {
  memory = memory_left()
  database.change(rules.no_caller(), (state, tx) => {
    records = state.record_count()
    (value, frees_copies) = change(edit state)
    if frees_copies and may_use_reserve(memory, adds_record: state.record_count() > records) {
      tx.allow_when_full()
    }

    value
  })
}

fn memory_left() -> Memory {
  if serving.lasts_past(end_of_reserve_percent, pages_kept_back) { return :last_of_reserve }
  if serving.lasts_past(short_percent, 0) { :short } else { :plenty }
}

// Freeing waiting copies is how a full memory gets room again, but it may add more than it frees: a
// station's first record, or a small block's row. With plenty of memory, it could only use up the
// disk's reserve, which `remove` needs.
table may_use_reserve(memory: Memory, adds_record: Bool) -> Bool {
  :plenty          | _     => false
  :short           | _     => true
  :last_of_reserve | true  => true
  :last_of_reserve | false => false
}
