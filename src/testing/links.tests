// A simulated link from `relay_port` to a scene's server.
import net
import random
import tasks
import ../bulletins { BlockNumber }
import ../wire
import ./callers { relay_port, server_port }

// The rate, the queue and the quota apply only towards the server.
pub data Link {
  kbit: Int = 1_000_000,
  queue: Int = 1_000,  // the datagrams that can wait behind the one that's being sent
  // it passes only so many requests in any such time
  quota: (Int, Duration)? = none,
  delay: Duration = 0s,             // added to each round trip
  jitter: Duration = 0s,            // up to this much more, so that replies overtake each other
  loss_percent: Int = 0,            // each way
  unlucky: List<BlockNumber> = [],  // the blocks that can't be fetched for the first 30 seconds
}

// A delay or a jitter, for a test to draw.
pub type Milliseconds = Int where 0 <= it <= 1_000

data Passage { sender: net.Peer, bytes: List<u8>, there: Duration, back: Duration? }

type Traffic {
  link: Link,
  started: MonotonicTime,
  departures: List<Duration> = [],
  rng: random.Rng = random.new(1),
}

shared port Line = Traffic { admit }

// Returns none if the request is dropped.
fn Traffic.admit(edit self, sender: net.Peer, bytes: [u8], time: MonotonicTime) -> Passage? {
  now = time - @started
  if now < 30s and @link.is_unlucky(bytes) { return none }
  if @is_lost() or @departures_from(now + 1us) > @link.queue { return none }
  if @link.quota is some((count, period)) and @departures_from(now - period) >= count {
    return none
  }

  departure = max(now, @departures.last() else now) + 8ms * bytes.size / @link.kbit
  @departures.push(departure)
  back = @link.delay + @link.jitter * @rng.below(100) / 100
  Passage { sender, bytes, there: departure - now, back: if @is_lost() { none } else { back } }
}

fn Traffic.is_lost(edit self) -> Bool { @rng.below(100) < @link.loss_percent }

fn Traffic.departures_from(self, time: Duration) -> Int {
  @departures.size - @departures.partition_point(departure => departure < time)
}

fn Link.is_unlucky(self, datagram: [u8]) -> Bool {
  if @unlucky.is_empty() { return false }
  request = wire.decode_request(datagram[13 + Int(datagram[4])..datagram.size - 32])
  request is some(:get_block((_, number))) and @unlucky.has(number)
}

pub fn Link.run(self) -> u8 {
  :ok(front) = Udp.listen("127.0.0.1", relay_port) else return 1
  with Line = Traffic { link: self, started: Clock.monotonic() } {
    tasks.workers<Passage>(
      max_tasks: 10_000,
      () => next_passage(front),
      passage => carry(front, passage),
    )
  }

  0
}

fn next_passage(front: net.Socket) -> tasks.Next<Passage> {
  loop {
    var bytes = List<u8>()
    :ok(_, sender) = Udp.receive(front, edit bytes, 1_200) else return :done
    if Line.admit(sender, bytes, Clock.monotonic()) is some(passage) { return :ok(passage) }
  }
}

fn carry(front: net.Socket, passage: Passage) {
  _ = tasks.sleep(passage.there)
  :ok(socket) = Udp.connect("127.0.0.1", server_port) else return
  _ = Udp.write(socket, passage.bytes)
  var reply = List<u8>()
  :ok(_, _) = tasks.limit_waits(30s, () => Udp.receive(socket, edit reply, 1_200)) else return
  _ = tasks.sleep(passage.back else return)
  _ = Udp.reply(front, passage.sender, reply)
}
