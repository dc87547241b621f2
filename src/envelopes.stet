// Signs and checks datagrams. Anyone can forge a sender's address, so a caller is known only by
// the HMAC at the end of its request.
import cursor
import sha256
import ./keys { Caller, Key, Keys, Name, Role }

pub const max_datagram_size = 1_200  // This much crosses any usual network without being split.

const request_mark = "GFQ1"
const reply_mark = "GFR1"
const tag_size = 32

// A request whose signature was right. Only this module can make one, or read the key in it.
pub check Signed { caller: read Caller, pub body: [u8] }

pub fn Signed.name(self) -> Name { @caller.name }

pub fn Signed.role(self) -> Role { @caller.role }

pub fn Signed.seal_reply(self, request: [u8], body: [u8]) -> List<u8> {
  seal_reply(@caller.key, request, body)
}

// The nonce makes each request different, so that an old reply can't pass for a new one.
pub fn seal_request(name: Name, key: Key, nonce: u64, body: [u8]) -> List<u8> {
  unsigned = concat([request_mark, [u8(name.size)], name, nonce.be_bytes(), body])
  concat([unsigned, sha256.hmac_bytes(key, unsigned)])
}

pub fn open_request(callers: Keys, datagram: [u8]) -> Signed? {
  claim if result is some(signed) {
    is_from(callers, datagram, signed.caller) and signed.body == body_of(datagram)
  }

  claim every caller: Caller {
    if is_from(callers, datagram, caller) { result is not none }
  }

  (unsigned, tag) = try split_tag(datagram)
  (name, body) = read_header(try unsigned.strip_prefix(request_mark)) catch _ { return none }
  caller = try callers.by_name.get(try Name.of(try name.utf8()))
  if sha256.verify(caller.key, unsigned, tag) { Signed { caller, body } } else { none }
}

// Whether a request has the name of this caller in the keys file, and a tag made with their key.
pub spec fn is_from(callers: Keys, datagram: [u8], caller: Caller) -> Bool {
  end = datagram.size - 32
  callers.by_name.get(caller.name) == caller
    and end >= 13 + caller.name.size
    and datagram[..4] == "GFQ1"
    and datagram[4] == caller.name.size
    and datagram[5..5 + caller.name.size] == caller.name
    and datagram[end..] == sha256.hmac_of(caller.key, datagram[..end])
}

pub spec fn body_of(datagram: [u8]) -> [u8] {
  start = 13 + Int(datagram.get(4) else 0)
  if start <= datagram.size - 32 { datagram[start..datagram.size - 32] } else { [] }
}

// A reply's tag also covers the whole of the request that it answers.
pub fn seal_reply(key: Key, request: [u8], body: [u8]) -> List<u8> {
  // The key is used for the tag, and for nothing else.
  spec marked = "GFR1".bytes + body
  claim result == marked + sha256.hmac_of(key, marked + sha256.sha256_of(request))

  unsigned = concat([reply_mark, body])
  concat([unsigned, sha256.hmac_bytes(key, concat([unsigned, sha256.sha256(request)]))])
}

// Returns the body, unless this isn't the server's reply to the request with this SHA-256.
pub fn open_reply(key: Key, digest: [u8; 32], datagram: [u8]) -> List<u8>? {
  (unsigned, tag) = try split_tag(datagram)
  if not sha256.verify(key, concat([unsigned, digest]), tag) { return none }
  copy try unsigned.strip_prefix(reply_mark)
}

fn split_tag(datagram: [u8]) -> ([u8], [u8])? {
  if datagram.size < tag_size { return none }
  at = datagram.size - tag_size
  (datagram[..at], datagram[at..])
}

// Returns the caller's name, and the body.
fn read_header(bytes: [u8]) -> ([u8], [u8]) {
  var input = cursor.new(bytes)
  name = input.bytes(input.u8())
  _nonce = input.be64()
  (name, input.rest)
}
