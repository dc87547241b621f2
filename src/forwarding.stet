// A station's command, which forwards the receptions on its standard input as they arrive. Reading
// and sending are separate tasks, so that an outage doesn't hold up the receiver.
import io
import net
import tasks
import ./backlog { Backlog, Held }
import ./ballot_boxes { BroadcastNumber }
import ./bulletins { BulletinId }
import ./client { Client, Failure, patience }
import ./commands
import ./lines
import ./messages { Outcome, Refusal, Reply, Request }
import ./pipelines { Pipeline }
import ./schedule { Decision, Schedule, tick_interval }

const pause_in_outage = 500ms

const turn_added = tasks.Notify.new()
const reception_answered = tasks.Notify.new()

// Prints what came of the receptions, and returns whether every one was confirmed. One bad line
// mustn't lose the rest of a live broadcast, so it's reported and skipped.
pub fn forward(server: Client, id: BulletinId, broadcast: BroadcastNumber) -> Bool {
  claim if succeeds and result { read_input returned true and Progress.unconfirmed returned 0 }

  with Shared = Progress {} {
    (was_all_read, _) = tasks.cancel_when(
      () => tasks.all(read_input, () => send_all(server, id, broadcast)),
      supervise,
    )

    Console.print(Shared.summary())
    unconfirmed = Shared.unconfirmed()
    if not Shared.snapshot().is_finished() {
      Log.line("gave up: {Shared.snapshot().setback}")
      if unconfirmed == 1 {
        Log.line("1 reception wasn't confirmed")
      } else {
        Log.line("{unconfirmed} receptions weren't confirmed")
      }
    }

    was_all_read and unconfirmed == 0
  }
}

// ## Reading

// Returns whether it reached the end of the input, and understood every line.
fn read_input() -> Bool {
  is_clean = read_lines() catch io.Error(failure) {
    if tasks.is_canceled() { return false }
    Log.line("error: {failure}")  // What's held is still worth sending.
    false
  }

  if tasks.is_canceled() { return false }
  Shared.end_input()
  is_clean
}

fn read_lines() -> Bool {
  var input = io.stdin(), line_number = 0, is_clean = true

  // Reading a file never waits, so this has to let the sender run.
  while tasks.yield_now() and wait_for_room() {
    line = input.read_line() else return is_clean
    line_number += 1
    if line.trim().is_empty() { continue }
    if lines.parse_reception(line) is some((number, signal)) {
      Shared.hold(Held { line_number, number, signal })
    } else {
      Log.line("line {line_number}: it isn't BLOCK FRAME CONFIDENCE")
      is_clean = false
    }
  }

  false
}

fn wait_for_room() -> Bool {
  reception_answered.wait_until(forever, () => Shared.snapshot().has_room)
}

// ## Sending

// Runs until it's canceled, or the server refuses the whole job.
fn send_all(server: Client, id: BulletinId, broadcast: BroadcastNumber) {
  // A station may start listening before the announcement, so this waits for its first reception.
  if not wait_for_turn() { return }
  if not keep_trying(() => commands.check_announced(server, id)) { return }

  var pipeline = Pipeline<Held>(server)
  while wait_for_turn() and keep_trying(() => send_turns(edit pipeline, id, broadcast)) {}
}

fn wait_for_turn() -> Bool {
  tasks.may_wait() and turn_added.wait_until(forever, () => Shared.snapshot().has_turn)
}

// Repeats the work for as long as an outage stops it. Returns false if it's canceled first.
fn keep_trying(work: fn() fails Failure) -> Bool {
  loop {
    work() catch failure {
      if failure is not :unreachable | :no_reply | :refused(:try_later) { fail failure }
      if tasks.is_canceled() { return false }
      Shared.note_setback(failure)
      if tasks.sleep(pause_in_outage) is not :woke { return false }
      continue
    }

    return true
  }
}

// Sends until nothing is left, or the server is silent. Each call has a new socket, in case the
// link has changed its address.
fn send_turns(edit pipeline: Pipeline<Held>, id: BulletinId, broadcast: BroadcastNumber) {
  // A copy is counted as confirmed only if that was the server's reply to it.
  claim before Pipeline<Held>.send(_, _, held, request) {
    request == Request.forward((id, held.number), broadcast, held.signal)
  }

  claim before Shared.confirm(held, outcome) {
    last Pipeline<Held>.next_reply returned answer and answer == (held, Reply.received(outcome))
  }

  socket = pipeline.server.connect()
  while tasks.may_wait() {
    while pipeline.has_room() and Shared.take_turn() is some(held) {
      pipeline.send(socket, held, Request.forward((id, held.number), broadcast, held.signal))
    }

    if pipeline.is_empty() { return }
    (held, reply) = wait_for_reply(edit pipeline, socket) else continue
    match reply {
      :received(outcome) => Shared.confirm(held, outcome)
      :refused(refusal) if refusal is :no_such_block | :wrong_size => Shared.skip(held, refusal)
      :refused(:try_later) => Shared.defer(held)
      else => fail client.unexpected(reply)
    }
  }
}

// Returns none if there may be more to send first.
fn wait_for_reply(edit pipeline: Pipeline<Held>, socket: net.Socket) -> (Held, Reply)? {
  tasks.cancel_on_wake(turn_added, () => pipeline.next_reply(socket)) catch failure {
    for held in pipeline.abandon() { Shared.put_back(held) }
    fail failure
  }
}

// ## Supervising

// Keeps the schedule's time, and reports refused lines and outages. Returns when the sending is
// finished, or the schedule gives up.
fn supervise() {
  // How long receptions have gone unanswered, and for how much of that no more could be read.
  var quiet = 0s, stuck = 0s
  loop {
    answered = Shared.snapshot().answered
    is_finished =
      reception_answered.wait_until(tick_interval, () => Shared.snapshot().is_finished())
    for (line_number, refusal) in Shared.take_refusals().sorted_by(((line, _)) => line) {
      Log.line("line {line_number}: {refusal.message}")
    }

    if is_finished or tasks.is_canceled() { return }
    now = Shared.snapshot()
    is_quiet = now.is_holding and now.answered == answered
    quiet = if is_quiet { quiet + tick_interval } else { 0s }
    stuck = if is_quiet and not now.can_read_more() { stuck + tick_interval } else { 0s }
    if Shared.tick(stuck) is :give_up { return }
    if quiet == patience { Log.line("still trying: {now.setback}") }
  }
}

// ## What the tasks share

shared port Shared = Progress {
  hold,
  end_input,
  take_turn,
  put_back,
  defer,
  tick,
  confirm,
  skip,
  note_setback,
  take_refusals,
  snapshot,
  unconfirmed,
  summary,
}

type Progress {
  backlog: Backlog = Backlog(),
  schedule: Schedule = Schedule(),  // This has each block that has a copy in the backlog.
  has_input_ended: Bool = false,
  read_count: Size = 0,
  outcomes: Map<Outcome, Int> = Map(),
  refusals: List<(Int, Refusal)> = [],  // those not yet reported, with their lines' numbers
  setback: Failure? = none,
}
  // A reception that's still held is never counted as confirmed.
  claim @outcomes.values().sum() + @backlog.size <= @read_count

// How things stand at one moment.
data Snapshot {
  answered: Int,
  is_holding: Bool,
  has_room: Bool,
  has_turn: Bool,
  has_input_ended: Bool,
  setback: Failure,
}

fn Snapshot.can_read_more(self) -> Bool { not @has_input_ended and @has_room }

fn Snapshot.is_finished(self) -> Bool { @has_input_ended and not @is_holding }

fn Progress.hold(edit self, take held: Held) {
  if not @backlog.has(held.number) { @schedule.add(held.number) }
  @backlog.add(held)
  @read_count += 1
  turn_added.wake_all()
}

fn Progress.end_input(edit self) {
  @has_input_ended = true
  reception_answered.wake_all()
}

// Returns the next copy to send, which stays in the backlog until it's answered.
fn Progress.take_turn(edit self) -> Held? {
  claim if result is some(held) { @backlog.copies(held.number).first() == held }
  claim identical(@backlog, old @backlog)

  @backlog.oldest(try @schedule.take_turn())
}

fn Progress.put_back(edit self, held: Held) { @schedule.put_back(held.number) }

fn Progress.defer(edit self, held: Held) {
  @schedule.defer(held.number)
  @setback = Failure.refused(:try_later)
}

fn Progress.tick(edit self, stuck: Duration) -> Decision {
  decision = @schedule.tick(stuck, @setback)
  if decision is :carry_on and @schedule.has_turn() { turn_added.wake_all() }
  decision
}

fn Progress.confirm(edit self, held: Held, outcome: Outcome) {
  @let_go(held)
  @outcomes.increment(outcome)
}

fn Progress.skip(edit self, held: Held, refusal: Refusal) {
  @let_go(held)
  @refusals.push((held.line_number, refusal))
}

fn Progress.let_go(edit self, held: Held) {
  @backlog.remove_oldest(held.number)
  @schedule.note_answer(held.number, has_more_copies: @backlog.has(held.number))
  @setback = none
  reception_answered.wake_all()
}

fn Progress.note_setback(edit self, failure: Failure) { @setback = failure }

fn Progress.take_refusals(edit self) -> List<(Int, Refusal)> { replace(edit @refusals, []) }

fn Progress.snapshot(self) -> Snapshot {
  Snapshot {
    answered: @read_count - @backlog.size,
    is_holding: @backlog.size > 0,
    has_room: @backlog.has_room(),
    has_turn: @schedule.has_turn(),
    has_input_ended: @has_input_ended,
    // Silence takes a while to count as a setback, so it's the reason if there's no other.
    setback: @setback else :no_reply,
  }
}

fn Progress.unconfirmed(self) -> Int {
  claim result >= @backlog.size

  @read_count - @outcomes.values().sum()
}

fn Progress.summary(self) -> Text {
  parts = Outcome.all.filter_map(outcome => @outcomes.get(outcome).map(n => "{n} {outcome.name}"))
  if parts.is_empty() { "nothing forwarded" } else { parts.join(", ") }
}
