// What the replies so far have shown about a link: how long to wait, and how much to send at once.

pub const max_window = 32  // Many more would overflow a server's usual socket buffer.
const min_window = 2       // One request is on the link, and the next is ready behind it.

const first_timeout = 250ms
const max_timeout = 4s
const min_margin = 25ms

// A round trip that's this much longer than the shortest has waited in a queue.
const queueing_delay = 100ms

data RoundTrips { mean: Duration, deviation: Duration, shortest: Duration }

pub type Pace {
  // How many requests may be under way. It starts wide, so that a fast link isn't held back.
  window: F64 = F64(max_window),
  round_trips: RoundTrips? = none,
  is_queueing: Bool = false,
}

pub fn Pace.new() -> Pace { Pace {} }

pub fn Pace.has_room(self, under_way: Int) -> Bool { F64(under_way + 1) <= @window }

// How long a reply can be expected to take, as TCP reckons it (RFC 6298).
pub fn Pace.timeout(self) -> Duration {
  trips = @round_trips else return first_timeout
  min(trips.mean + max(trips.deviation * 4, min_margin), max_timeout)
}

// How long a silence has to last for the next probe, if it had lasted this long at the previous
// one.
pub fn Pace.next_probe(self, previous: Duration) -> Duration {
  previous + min(max(@timeout(), previous / 2), max_timeout)
}

pub fn Pace.note_reply(edit self, round_trip: Duration) {
  was = @round_trips
    else RoundTrips { mean: round_trip, deviation: round_trip / 2, shortest: round_trip }
  @round_trips = RoundTrips {
    mean: (was.mean * 7 + round_trip) / 8,
    deviation: (was.deviation * 3 + (round_trip - was.mean).abs()) / 4,
    shortest: min(was.shortest, round_trip),
  }

  @is_queueing = round_trip - was.shortest >= queueing_delay
  @window = min(@window + if @is_queueing { 1.0 / @window } else { 1.0 }, F64(max_window))
}

// A queue that has overflowed is left to drain, or nobody else who shares the link could get into
// it. Any other loss is likely to be noise, which sending less wouldn't help.
pub fn Pace.note_loss(edit self) {
  @window = max(if @is_queueing { @window / 2.0 } else { @window - 1.0 }, F64(min_window))
  @is_queueing = false
}
