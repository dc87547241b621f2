// What the replies so far have shown about a link: how long to wait, and how much to send at once.

pub const max_window = 32  // Many more would overflow a server's usual socket buffer.
const min_window = 2       // One request is on the link, and the next is ready behind it.

const first_timeout = 250ms
const max_timeout = 4s
const min_margin = 25ms
const timer_slack = 2ms  // A send that a timer made this late is made up for.

// A round trip that's this much longer than the shortest has waited in a queue.
const queueing_delay = 100ms

data RoundTrips { mean: Duration, deviation: Duration, shortest: Duration }

pub type Pace {
  // How many requests may be under way. It starts wide, so that a fast link isn't held back.
  window: F64 = F64(max_window),
  round_trips: RoundTrips? = none,
  narrowed_at: MonotonicTime? = none,
  next_send: MonotonicTime = MonotonicTime.distant_past(),
}

pub fn Pace.new() -> Pace { Pace {} }

// How long a reply can be expected to take, as TCP reckons it (RFC 6298).
pub fn Pace.timeout(self) -> Duration {
  trips = @round_trips else return first_timeout
  min(trips.mean + max(trips.deviation * 4, min_margin), max_timeout)
}

// How far into a silence the next probe is due, given how far into it the previous one was.
pub fn Pace.next_probe(self, previous: Duration) -> Duration {
  previous + min(max(@timeout(), previous / 2), max_timeout)
}

pub fn Pace.note_reply(edit self, round_trip: Duration) {
  was = @round_trips
    else RoundTrips { mean: round_trip, deviation: round_trip / 2, shortest: round_trip }
  @round_trips = RoundTrips {
    mean: (was.mean * 7 + round_trip) / 8,
    deviation: (was.deviation * 3 + (round_trip - was.mean).abs()) / 4,
    shortest: min(was.shortest, round_trip),
  }

  has_queued = round_trip - was.deviation * 2 - was.shortest >= queueing_delay
  @window = min(@window + if has_queued { 1.0 / @window } else { 1.0 }, F64(max_window))
}

// A link that's overloaded is given less, or nobody else who shares it could get in. A few losses
// with no steady queue are likely to be noise, which sending less wouldn't help. `missing` is how
// many requests seem to be lost, counting this one.
pub fn Pace.note_loss(edit self, sent_at: MonotonicTime, now: MonotonicTime, missing: Int) {
  if @narrowed_at is some(time) and sent_at <= time { return }  // That's been allowed for.
  if @has_steady_queue() or F64(missing) > @window / 2.0 {
    @window = max(@window / 2.0, F64(min_window))
    @narrowed_at = now
  }
}

// A slow link mustn't be left with a queue of old tries, so little is sent until replies return.
pub fn Pace.note_outage(edit self) {
  @window = F64(min_window)
  if edit @round_trips is some(trips) { trips.deviation = max_timeout }
}

fn Pace.has_steady_queue(self) -> Bool {
  @round_trips is some(trips)
    and trips.mean - trips.deviation * 4 - trips.shortest >= queueing_delay
}

// Once the link has been overloaded, the window is spread over a round trip. A short queue would
// drop most of a burst, however much the link could carry.
pub fn Pace.note_send(edit self, now: MonotonicTime) {
  if @narrowed_at is not none and @round_trips is some(trips) {
    spacing = max(trips.shortest, trips.mean / 2) / @size()
    @next_send = min(max(@next_send, now - timer_slack), now) + spacing
  }
}

pub fn Pace.time_until_room(self, under_way: Int, now: MonotonicTime) -> Duration {
  if under_way < @size() { max(@next_send - now, 0s) } else { forever }
}

fn Pace.size(self) -> Int { @window.floor().to_int() else panic("the window is small") }
