// Decides which block `forward` offers next, when to offer one again, and when to give up.
//
// Blocks wait in a line, and each leaves it while its copy is being sent. A block is *deferred* if
// the server says to try later, and stays out of the line, since a full server may still take
// another. Deferred blocks come back in three ways:
// - At each tick a few do, in case the server has room again.
// - After each answer a few do, so they go faster as the server takes some.
// - Before `forward` gives up they all do, since any of them may be the one that makes room.
import ./bulletins { BlockNumber }
import ./client { Failure, patience }

pub const tick_interval = 250ms

// Deferred blocks only fill the line up to these lengths, so they never crowd out new ones.
const line_length_at_tick = 16
const line_length_at_answer = 2

// A nearly full server takes a copy now and then, and each would set off another offer of them all.
const time_before_last_offers = 2s

pub type Decision = carry_on | give_up

pub type Schedule {
  line: Deque<BlockNumber> = Deque(),
  deferred: Deque<BlockNumber> = Deque(),
  block_count: Size = 0,  // This includes the blocks that are being sent.
  since_answer: Offers = Offers {},
}

// An answer may mean that the server has made room, so only the offers since the latest one count.
data Offers { made: Set<BlockNumber> = Set(), refused: Set<BlockNumber> = Set() }

pub fn Schedule.new() -> Schedule { Schedule {} }

// Adds a block that isn't in the schedule yet.
pub fn Schedule.add(edit self, number: BlockNumber) {
  @line.push_back(number)
  @block_count += 1
}

// ## A block's turn

pub fn Schedule.has_turn(self) -> Bool { not @line.is_empty() }

// The block gets no other turn until this one ends with `put_back`, `defer` or `note_answer`.
pub fn Schedule.take_turn(edit self) -> BlockNumber? {
  number = try @line.pop_front()
  @since_answer.made.add(number)
  number
}

// Its copy got no reply.
pub fn Schedule.put_back(edit self, number: BlockNumber) { @line.push_back(number) }

// The server said to try later.
pub fn Schedule.defer(edit self, number: BlockNumber) {
  @deferred.push_back(number)
  if @since_answer.made.has(number) { @since_answer.refused.add(number) }
}

// The server confirmed its copy, or refused it for good.
pub fn Schedule.note_answer(edit self, number: BlockNumber, has_more_copies: Bool) {
  if has_more_copies { @line.push_back(number) } else { @block_count -= 1 }
  @since_answer = Offers {}
  @fill_line_to(line_length_at_answer)
}

// ## Offering deferred blocks again

// `stuck` is how long copies have gone unanswered while no more could be read.
pub fn Schedule.tick(edit self, stuck: Duration, setback: Failure?) -> Decision {
  owes_offers = setback is some(:refused(:try_later)) and @since_answer.refused.size < @block_count
  if owes_offers and stuck >= time_before_last_offers {
    @line_up_last_offers()
  } else if stuck >= patience {
    return :give_up
  } else {
    @fill_line_to(line_length_at_tick)
  }

  :carry_on
}

fn Schedule.fill_line_to(edit self, length: Size) {
  while @line.size < length and @deferred.pop_front() is some(number) { @line.push_back(number) }
}

fn Schedule.line_up_last_offers(edit self) {
  for number in replace(edit @deferred, Deque()) {
    if @since_answer.refused.has(number) {
      @deferred.push_back(number)
    } else {
      @line.push_back(number)
    }
  }
}
