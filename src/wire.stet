// Turns messages into bytes and back. Numbers are big-endian.
import cursor { Cursor }
import ./bulletins { Announcement, BlockNumber, Phase }
import ./frames { Address, Frame, Signal }
import ./keys { Name }
import ./messages { Batch, Outcome, Position, Refusal, Reply, Request, Standing, Status }
import ./mutings { Forgetting, Muting, Order }
import ./trust { Totals }

const max_reply_size = 1 + 2 * messages.repeats_per_page

type Malformed {}

// ## Requests

// A query or a recount is padded with zeros, since a reply can't be larger than its request.
pub fn encode_request(request: Request) -> List<u8> {
  var out = List<u8>()
  match request {
    :announce(id, announcement) => {
      out.push('A')
      out.put_be32(id)
      put_announcement(edit out, announcement)
    }
    :remove(id) => {
      out.push('D')
      out.put_be32(id)
    }
    :forward(address, broadcast, signal) => {
      out.push('F')
      put_address(edit out, address)
      out.put_be32(broadcast)
      put_signal(edit out, signal)
    }
    :repeats(id, first) => {
      out.push('R')
      put_address(edit out, (id, first))
    }
    :status(id) => {
      out.push('S')
      out.put_be32(id)
    }
    :get_block(address) => {
      out.push('G')
      put_address(edit out, address)
    }
    :stations(after) => {
      out.push('T')
      if after is some(name) { put_name(edit out, name) } else { out.push(0) }
    }
    :muted(after) => {
      out.push('U')
      if after is some(name) { put_name(edit out, name) } else { out.push(0) }
    }
    :get_muting(station) => {
      out.push('Q')
      put_name(edit out, station)
    }
    :order_muting(station, order) => {
      out.push('M')
      put_name(edit out, station)
      put_flag(edit out, order.mutes)
      out.put_be64(order.serial)
    }
    :forget(station, serial) => {
      out.push('W')
      put_name(edit out, station)
      out.put_be64(serial)
    }
    :recount(id, first) => {
      out.push('C')
      out.put_be32(id)
      out.put_be32(u32(first))
    }
  }

  if request is :repeats(_, _)
      | :status(_)
      | :get_block(_)
      | :stations(_)
      | :muted(_)
      | :recount(_, _) {
    out.grow_to(max_reply_size, 0)
  }

  out
}

pub fn decode_request(bytes: [u8]) -> Request? {
  var input = cursor.new(bytes)
  request = read_request(edit input) catch _ { return none }
  if input.rest.all(byte => byte == 0) { request } else { none }
}

fn read_request(edit input: Cursor) -> Request {
  match input.u8() {
    'A' => :announce(input.be32(), read_announcement(edit input))
    'D' => :remove(input.be32())
    'F' => :forward(read_address(edit input), input.be32(), read_signal(edit input))
    'S' => :status(input.be32())
    'G' => :get_block(read_address(edit input))
    'T' => :stations(read_name(edit input))
    'U' => :muted(read_name(edit input))
    'R' => :repeats(input.be32(), input.be16())
    'Q' => :get_muting(read_station(edit input))
    'M' => :order_muting(read_station(edit input), read_order(edit input))
    'W' => :forget(read_station(edit input), input.be64())
    'C' => :recount(input.be32(), read_position(edit input))
    else => fail Malformed {}
  }
}

// ## Replies

pub fn encode_reply(reply: Reply) -> List<u8> {
  var out = List<u8>()
  match reply {
    :done => out.push('d')
    :received(outcome) => out.extend(['f', outcome.code])
    :repeats(numbers) => {
      out.push('r')
      for number in numbers { out.put_be16(number) }
    }
    :status(status) => {
      out.push('s')
      put_status(edit out, status)
    }
    :payload(bytes) => {
      out.push('g')
      out.extend(bytes)
    }
    :stations(standings) => {
      out.push('t')
      for standing in standings { put_standing(edit out, standing) }
    }
    :muted(names) => {
      out.push('u')
      for name in names { put_name(edit out, name) }
    }
    :muting(muting) => {
      out.push('m')
      put_flag(edit out, muting.is_muted)
      out.put_be64(muting.serial)
    }
    :forgetting(forgetting) => {
      out.push('w')
      put_flag(edit out, forgetting.is_done)
      out.put_be64(forgetting.serial)
    }
    :recounted(batch) => {
      out.push('c')
      put_batch(edit out, batch)
    }
    :refused(refusal) => out.extend(['x', refusal.code])
  }

  out
}

pub fn decode_reply(bytes: [u8]) -> Reply? {
  var input = cursor.new(bytes)
  reply = read_reply(edit input) catch _ { return none }
  if input.is_at_end() { reply } else { none }
}

fn read_reply(edit input: Cursor) -> Reply {
  match input.u8() {
    'd' => :done
    'f' => :received(read_outcome(edit input))
    'r' => {
      var numbers = List<BlockNumber>()
      while not input.is_at_end() { numbers.push(input.be16()) }
      :repeats(numbers)
    }
    's' => :status(read_status(edit input))
    'g' => :payload(copy input.bytes(input.remaining()))
    't' => {
      var standings = List<Standing>()
      while not input.is_at_end() { standings.push(read_standing(edit input)) }
      :stations(standings)
    }
    'u' => {
      var names = List<Name>()
      while not input.is_at_end() { names.push(read_station(edit input)) }
      :muted(names)
    }
    'm' => :muting(Muting { is_muted: read_flag(edit input), serial: input.be64() })
    'w' => :forgetting(Forgetting { is_done: read_flag(edit input), serial: input.be64() })
    'c' => :recounted(read_batch(edit input))
    'x' => {
      code = input.u8()
      :refused(Refusal.all.first_where(refusal => refusal.code == code) else fail Malformed {})
    }
    else => fail Malformed {}
  }
}

// ## Parts of messages

fn put_announcement(edit out: List<u8>, announcement: Announcement) {
  out.put_be32(u32(announcement.size))
  out.put_be16(u16(announcement.block_size))
  out.extend(announcement.digest)
}

fn read_announcement(edit input: Cursor) -> Announcement {
  size = input.be32()
  block_size = input.be16()
  var digest = [u8(0); 32]
  for edit byte in digest { byte = input.u8() }
  Announcement.checked(size, block_size, digest) else fail Malformed {}
}

fn put_address(edit out: List<u8>, address: Address) {
  out.put_be32(address.0)
  out.put_be16(address.1)
}

fn read_address(edit input: Cursor) -> Address { (input.be32(), input.be16()) }

fn put_signal(edit out: List<u8>, signal: Signal) {
  out.put_be16(u16(signal.frame.size))
  out.extend(signal.frame)
  out.extend(signal.confidence)
}

fn read_signal(edit input: Cursor) -> Signal {
  size = input.be16()
  frame = Frame.of(copy input.bytes(size)) else fail Malformed {}
  Signal { frame, confidence: copy input.bytes(size) }
}

fn put_status(edit out: List<u8>, status: Status) {
  put_announcement(edit out, status.announcement)
  out.push(status.phase.code)
  out.put_be32(status.restarts)
  out.put_be32(status.accepted_blocks)
}

fn read_status(edit input: Cursor) -> Status {
  announcement = read_announcement(edit input)
  code = input.u8()
  phase = Phase.all.first_where(each => each.code == code) else fail Malformed {}
  Status { announcement, phase, restarts: input.be32(), accepted_blocks: input.be32() }
}

fn read_outcome(edit input: Cursor) -> Outcome {
  code = input.u8()
  Outcome.all.first_where(outcome => outcome.code == code) else fail Malformed {}
}

fn read_position(edit input: Cursor) -> Position {
  Position.of(input.be32()) else fail Malformed {}
}

fn put_batch(edit out: List<u8>, batch: Batch) {
  out.put_be32(batch.resolved)
  out.push(batch.outcome.code)
  out.put_be32(u32(batch.next))
  out.put_be32(batch.left)
  out.put_be64(batch.recounted)
}

fn read_batch(edit input: Cursor) -> Batch {
  Batch {
    resolved: input.be32(),
    outcome: read_outcome(edit input),
    next: read_position(edit input),
    left: input.be32(),
    recounted: input.be64(),
  }
}

fn put_name(edit out: List<u8>, name: Name) {
  out.push(u8(name.size))
  out.extend(name)
}

// A size of 0 stands for no name.
fn read_name(edit input: Cursor) -> Name? {
  bytes = input.bytes(input.u8())
  if bytes.is_empty() { return none }
  text = bytes.utf8() else fail Malformed {}
  name = Name.of(text) else fail Malformed {}
  name
}

fn read_station(edit input: Cursor) -> Name { read_name(edit input) else fail Malformed {} }

fn put_standing(edit out: List<u8>, standing: Standing) {
  put_name(edit out, standing.name)
  out.put_be64(standing.totals.copies)
  out.put_be64(standing.totals.bits)
  out.put_be64(standing.totals.wrong)
}

fn read_standing(edit input: Cursor) -> Standing {
  Standing {
    name: read_station(edit input),
    totals: Totals { copies: input.be64(), bits: input.be64(), wrong: input.be64() },
  }
}

fn read_order(edit input: Cursor) -> Order {
  Order { mutes: read_flag(edit input), serial: input.be64() }
}

fn put_flag(edit out: List<u8>, flag: Bool) {
  out.push(if flag { 1 } else { 0 })
}

fn read_flag(edit input: Cursor) -> Bool {
  byte = input.u8()
  if byte > 1 { fail Malformed {} }
  byte == 1
}
