// Turns messages into bytes and back. Numbers are big-endian.
import cursor { Cursor }
import ./bulletins { Announcement }
import ./messages { Refusal, Reply, Request }

type Malformed {}

// ## Requests

pub fn encode_request(request: Request) -> List<u8> {
  var out = List<u8>()
  match request {
    :announce(id, announcement) => {
      out.push('A')
      out.put_be32(id)
      put_announcement(edit out, announcement)
    }
  }

  out
}

pub fn decode_request(bytes: [u8]) -> Request? {
  var input = cursor.new(bytes)
  request = read_request(edit input) catch _ { return none }
  if input.is_at_end() { request } else { none }
}

fn read_request(edit input: Cursor) -> Request {
  match input.u8() {
    'A' => :announce(input.be32(), read_announcement(edit input))
    else => fail Malformed {}
  }
}

// ## Replies

pub fn encode_reply(reply: Reply) -> List<u8> {
  var out = List<u8>()
  match reply {
    :done => out.push('d')
    :refused(refusal) => out.extend(['x', refusal.code])
  }

  out
}

pub fn decode_reply(bytes: [u8]) -> Reply? {
  var input = cursor.new(bytes)
  reply = read_reply(edit input) catch _ { return none }
  if input.is_at_end() { reply } else { none }
}

fn read_reply(edit input: Cursor) -> Reply {
  match input.u8() {
    'd' => :done
    'x' => {
      code = input.u8()
      :refused(Refusal.all.first_where(refusal => refusal.code == code) else fail Malformed {})
    }
    else => fail Malformed {}
  }
}

// ## Parts of messages

fn put_announcement(edit out: List<u8>, announcement: Announcement) {
  out.put_be32(u32(announcement.size))
  out.put_be16(u16(announcement.block_size))
  out.extend(announcement.digest)
}

fn read_announcement(edit input: Cursor) -> Announcement {
  size = input.be32()
  block_size = input.be16()
  var digest = [u8(0); 32]
  for edit byte in digest { byte = input.u8() }
  Announcement.checked(size, block_size, digest) else fail Malformed {}
}
