// The receptions that `forward` has read, and that the server hasn't answered yet.
import ./bulletins { BlockNumber }
import ./frames { Signal }

const max_held = 100_000

pub data Held { line_number: Int, number: BlockNumber, signal: Signal }

// Blocks take turns. Only a block's oldest copy is ever out being sent, so its copies reach the
// server in the order in which they were read, and other blocks needn't wait for it.
pub type Backlog {
  queues: Map<BlockNumber, Deque<Held>> = Map(),
  turns: Deque<BlockNumber> = Deque(),    // the blocks that are ready to be sent
  resting: Deque<BlockNumber> = Deque(),  // those for which the server has said to try later
  // The blocks that have been offered since a copy was last removed, and those of them put off.
  offered: Set<BlockNumber> = Set(),
  turned_down: Set<BlockNumber> = Set(),
  pub readonly size: Size = 0,
} where size <= max_held
  claim every number, queue in @queues {
    queue.size > 0 and every held in queue { held.number == number }
  }
  claim @size == @queues.values().sum(queue => queue.size)

// A block's copies, oldest first.
pub spec fn Backlog.copies(self, number: BlockNumber) -> [Held] {
  if @queues.get(number) is some(queue) { queue.stand_in() } else { [] }
}

pub fn Backlog.new() -> Backlog { Backlog {} }

pub fn Backlog.has_room(self) -> Bool { @size < max_held }

pub fn Backlog.has_turn(self) -> Bool { not @turns.is_empty() }

pub fn Backlog.is_all_turned_down(self) -> Bool { @turned_down.size == @queues.size }

pub fn Backlog.add(edit self, take held: Held) {
  require @has_room()
  claim @copies(held.number) == old @copies(held.number) + [held]
  claim every other: BlockNumber { other == held.number or @copies(other) == old @copies(other) }

  if not @queues.has(held.number) { @turns.push_back(held.number) }
  @queues.get_or_insert(held.number, Deque()).push_back(held)
  @size += 1
}

// Returns a copy to send. Its block gets no other turn until it's put back, put off or removed.
pub fn Backlog.take_turn(edit self) -> Held? {
  claim if result is some(held) { @copies(held.number).first() == held }
  claim every number: BlockNumber { @copies(number) == old @copies(number) }

  number = try @turns.pop_front()
  @offered.add(number)
  @queues.get(number)?.first() else panic("a block with a turn has a copy")
}

pub fn Backlog.put_back(edit self, number: BlockNumber) { @turns.push_back(number) }

// The block steps out of the line, since a server that can't save it may still take another.
pub fn Backlog.put_off(edit self, number: BlockNumber) {
  @resting.push_back(number)
  if @offered.has(number) { @turned_down.add(number) }
}

// Brings resting blocks back until the line is this long, so that they never crowd out new ones.
pub fn Backlog.retry(edit self, line_length: Size) {
  while @turns.size < line_length and @resting.pop_front() is some(number) {
    @turns.push_back(number)
  }
}

// Brings back every resting block that hasn't been turned down since a copy was last removed.
pub fn Backlog.retry_the_rest(edit self) {
  for number in replace(edit @resting, Deque()) {
    if @turned_down.has(number) { @resting.push_back(number) } else { @turns.push_back(number) }
  }
}

// Lets go of the copy of this block that was being sent.
pub fn Backlog.remove(edit self, number: BlockNumber) {
  claim @copies(number) == (old @copies(number))[1..]
  claim every other: BlockNumber { other == number or @copies(other) == old @copies(other) }

  edit queue = @queues.get(number) else panic("the block was being sent")
  queue.pop_front()
  @size -= 1
  @offered = Set()
  @turned_down = Set()
  if queue.is_empty() { @queues.swap_remove(number) } else { @turns.push_back(number) }
}
