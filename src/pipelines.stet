// Keeps many requests under way at once, on a link of any speed.
//
// A request whose reply is late may just be waiting in a slow link's queue, and sending it again
// would make that longer. So it's taken for lost only once it has been *overtaken*, which is when a
// later one has been answered. If nothing is answered, an occasional *probe* tests the link.
import net
import sha256
import tasks
import ./client { Client, Failure, patience }
import ./messages { Reply, Request }
import ./pacing { Pace }

const min_time_between_tries = 250ms
const tries_kept = 16  // This is more than one request gets in the longest silence.

// Overtaken requests don't count against the window, but a stray datagram is checked against each.
// So only the few probes in a long silence may go over this limit.
const max_unanswered = 2 * pacing.max_window
const long_silence = 1s

// Each try has its own nonce, so that a reply shows which one got through.
data Try { number: Int, digest: [u8; 32], sent_at: MonotonicTime }

data Pending<T> { item: T, request: Request, tries: List<Try> = [] }

// Each request is sent with an item of the caller's, which comes back with its reply.
pub type Pipeline<T> {
  pub readonly server: Client,
  pending: List<Pending<T>> = [],  // in the order of their latest tries
  pace: Pace = Pace(),
  try_count: Int = 0,
  latest_answered: Int = 0,  // the highest number of a try that's had a reply
  silence: Duration = 0s,    // the time spent waiting since the latest reply
  silence_at_probe: Duration = 0s,
  wants_probe: Bool = false,
}

// Returns the replies to these queries, in their order.
pub fn ask_all(server: Client, requests: [Request]) -> List<Reply> {
  socket = server.connect()
  var pipeline = Pipeline<Int>(server), replies = List<(Int, Reply)>(), next = 0
  while replies.size < requests.size {
    if next < requests.size and pipeline.has_room() {
      pipeline.send(socket, next, requests[next])
      next += 1
    } else if pipeline.next_reply(socket) is some(answered) {
      replies.push(answered)
    }
  }

  replies.sort_by_int(((index, _)) => index)
  var in_order = List<Reply>()
  for (_, reply) in take replies { in_order.push(reply) }
  in_order
}

pub fn Pipeline.new(take server: Client) -> Pipeline<T> { Pipeline { server } }

pub fn Pipeline.is_empty(self) -> Bool { @pending.is_empty() }

// Whether a new request may be sent. Those that were lost go first.
pub fn Pipeline.has_room(self) -> Bool {
  @is_empty()
    or @wants_probe
    or (@pending.size < max_unanswered and @time_until_room() == 0s and not @has_lost())
}

pub fn Pipeline.send(edit self, socket: net.Socket, take item: T, take request: Request) {
  @wants_probe = false
  @transmit(socket, Pending { item, request })
}

// Sends again what has to be, and waits for a reply. Returns none if there may be more to send
// first. Fails once nothing at all has been answered for about 20 seconds.
pub fn Pipeline.next_reply(edit self, socket: net.Socket) -> (T, Reply)? {
  require not @is_empty()

  if @silence >= patience { fail Failure.no_reply }
  while @time_until_room() == 0s and @has_lost() {
    @pace.note_loss(@pending[0].latest().sent_at, Clock.monotonic(), missing: @overtaken())
    @send_oldest_again(socket)
  }

  var wait = min(@pace.next_probe(@silence_at_probe), patience) - @silence
  if wait <= 0s {
    @probe(socket)
    return none
  }

  until_room = @time_until_room()
  if until_room > 0s {
    wait = min(wait, until_room)
  } else if @overtaken() > 0 {
    wait = min(wait, @time_until_overdue())
  }

  datagram = try @receive(socket, wait)
  @take_answered(datagram)
}

// Stops waiting for the unanswered requests, and returns their items.
pub fn Pipeline.abandon(edit self) -> List<T> {
  @pace.note_outage()
  @end_silence()
  var items = List<T>()
  for pending in take replace(edit @pending, []) { items.push(pending.item) }
  items
}

// A new request is let in too, in case the link is dropping just the ones that are under way.
fn Pipeline.probe(edit self, socket: net.Socket) {
  if @time_until_overdue() == 0s { @send_oldest_again(socket) }
  @wants_probe = @pending.size < max_unanswered or @silence >= long_silence
  @silence_at_probe = @silence
}

fn Pipeline.send_oldest_again(edit self, socket: net.Socket) {
  oldest = @pending.remove(0)
  @transmit(socket, oldest)
}

fn Pipeline.transmit(edit self, socket: net.Socket, take pending: Pending<T>) {
  datagram = @server.seal(pending.request)
  _ = Udp.write(socket, datagram)  // A failure here is the same as a loss on the way.
  @try_count += 1
  @pace.note_send(Clock.monotonic())
  if pending.tries.size == tries_kept { _ = pending.tries.remove(0) }
  digest = sha256.sha256(datagram)
  pending.tries.push(Try { number: @try_count, digest, sent_at: Clock.monotonic() })
  @pending.push(pending)
}

// Any time beyond the wait, as when this machine was asleep, isn't the server's silence.
fn Pipeline.receive(edit self, socket: net.Socket, wait: Duration) -> List<u8>? {
  started = Clock.monotonic()
  datagram = tasks.limit_waits(wait, () => client.receive(socket))
  @silence += min(Clock.monotonic() - started, wait)
  datagram
}

// Only its signature shows which request a reply is for, so the likeliest are tried first. Returns
// none for a forgery, or a second reply to one request.
fn Pipeline.take_answered(edit self, datagram: [u8]) -> (T, Reply)? {
  first = @overtaken()
  for offset in 0..@pending.size {
    at = (first + offset) % @pending.size
    (number, sent_at, reply) = @pending[at].open_reply(@server, datagram) else continue
    @pace.note_reply(Clock.monotonic() - sent_at)
    @latest_answered = max(@latest_answered, number)
    @end_silence()
    return (@pending.remove(at).item, reply)
  }

  none
}

fn Pipeline.end_silence(edit self) {
  @silence = 0s
  @silence_at_probe = 0s
  @wants_probe = false
}

// How many requests have been overtaken. They're the first in `pending`.
fn Pipeline.overtaken(self) -> Int {
  @pending.partition_point(pending => pending.latest().number < @latest_answered)
}

fn Pipeline.time_until_room(self) -> Duration {
  @pace.time_until_room(@pending.size - @overtaken(), Clock.monotonic())
}

// Replies can pass each other on the way, so a lost request also has to be overdue.
fn Pipeline.has_lost(self) -> Bool { @overtaken() > 0 and @time_until_overdue() == 0s }

fn Pipeline.time_until_overdue(self) -> Duration {
  age = Clock.monotonic() - @pending[0].latest().sent_at
  max(max(@pace.timeout(), min_time_between_tries) - age, 0s)
}

fn Pending.latest(self) -> read Try { @tries[@tries.size - 1] }

// Returns the reply, after the number and the time of the try that it answers.
fn Pending.open_reply(self, server: Client, datagram: [u8]) -> (Int, MonotonicTime, Reply)? {
  for sent in reverse @tries {
    reply = server.open_reply(sent.digest, datagram) else continue
    return (sent.number, sent.sent_at, reply)
  }

  none
}
