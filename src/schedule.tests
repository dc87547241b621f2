const server_is_full = Failure.refused(:try_later)

// Offers every block in the line to a full server, and returns those blocks.
fn Schedule.defer_all(edit self) -> List<BlockNumber> {
  var numbers = List<BlockNumber>()
  while @take_turn() is some(number) {
    @defer(number)
    numbers.push(number)
  }

  numbers
}

fn with_100_deferred() -> Schedule {
  var schedule = Schedule()
  for number in 0..u16(100) { schedule.add(number) }
  expect schedule.defer_all().size == 100
  schedule
}

test "a tick fills the line to 16 with deferred blocks, behind the new ones" {
  var schedule = with_100_deferred()
  schedule.add(500)
  expect schedule.tick(stuck: 0s, server_is_full) == :carry_on
  expect schedule.defer_all() == [u16(500)] + List.filled_by(15, number => u16(number))
}

test "an answer fills the line to 2" {
  var schedule = with_100_deferred()
  schedule.add(500)
  expect schedule.take_turn() == 500
  schedule.note_answer(500, has_more_copies: true)
  expect schedule.defer_all() == [500, 0]
}

test "a full server is given up on only once it has refused every block since its last answer" {
  var schedule = with_100_deferred()
  for number in [u16(500), 501] {
    schedule.add(number)
    expect schedule.take_turn() == number
  }

  // Block 501 was offered before this answer, so its refusal doesn't count.
  schedule.note_answer(500, has_more_copies: false)
  schedule.defer(501)
  expect schedule.tick(stuck: 20s, server_is_full) == :carry_on
  expect schedule.defer_all().size == 101
  expect schedule.tick(stuck: 20s, server_is_full) == :give_up
}

test "a silent server is given up on after 20 seconds, with blocks still to offer" {
  var schedule = Schedule()
  schedule.add(0)
  expect schedule.tick(stuck: 20s - tick_interval, Failure.no_reply) == :carry_on
  expect schedule.tick(stuck: 20s, Failure.no_reply) == :give_up
}
