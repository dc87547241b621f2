// The receptions that `forward` has read, and that the server hasn't answered yet.
import ./bulletins { BlockNumber }
import ./frames { Signal }

const max_held = 100_000

pub data Held { line_number: Int, number: BlockNumber, signal: Signal }

// Only a block's oldest copy is ever being sent, so its copies reach the server in the order in
// which they were read, and other blocks needn't wait for it.
pub type Backlog { queues: Map<BlockNumber, Deque<Held>> = Map(), pub readonly size: Size = 0 }
  where size <= max_held
  claim every number, queue in @queues {
    queue.size > 0 and every held in queue { held.number == number }
  }
  claim @size == @queues.values().sum(queue => queue.size)

// A block's copies, oldest first.
pub spec fn Backlog.copies(self, number: BlockNumber) -> [Held] {
  if @queues.get(number) is some(queue) { queue.stand_in() } else { [] }
}

pub fn Backlog.new() -> Backlog { Backlog {} }

pub fn Backlog.has_room(self) -> Bool { @size < max_held }

pub fn Backlog.has(self, number: BlockNumber) -> Bool { @queues.has(number) }

pub fn Backlog.add(edit self, take held: Held) {
  require @has_room()
  claim @copies(held.number) == old @copies(held.number) + [held]
  claim every other: BlockNumber { other == held.number or @copies(other) == old @copies(other) }

  @queues.get_or_insert(held.number, Deque()).push_back(held)
  @size += 1
}

pub fn Backlog.oldest(self, number: BlockNumber) -> Held {
  claim result.number == number and @copies(number).first() == result

  @queues.get(number)?.first() else panic("a block with a turn has a copy")
}

pub fn Backlog.remove_oldest(edit self, number: BlockNumber) {
  claim @copies(number) == (old @copies(number))[1..]
  claim every other: BlockNumber { other == number or @copies(other) == old @copies(other) }

  edit queue = @queues.get(number) else panic("the block was being sent")
  queue.pop_front()
  @size -= 1
  if queue.is_empty() { @queues.swap_remove(number) }
}
