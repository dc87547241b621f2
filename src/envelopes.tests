const oslo_key: Key = "oslo-0123456789ab"
const lima_key: Key = "lima-0123456789ab"

fn callers() -> Keys {
  keys.parse("station oslo {oslo_key}\nstation lima {lima_key}")
}

test "a sealed request opens as its sender's" (nonce: u64, body: List<u8>) {
  known = callers()
  datagram = seal_request("oslo", oslo_key, nonce, body)
  expect open_request(known, datagram) is some(signed)
    and signed.caller.name == "oslo"
    and signed.body == body
}

test "a request doesn't open under another station's name, or a stranger's" {
  expect open_request(callers(), seal_request(each("lima", "nobody"), oslo_key, 1, "hi")) is none
}

test "a request that's changed or cut anywhere doesn't open" {
  var datagram = seal_request("oslo", oslo_key, 1, "hi")
  at = each(0..datagram.size)
  expect open_request(callers(), datagram[..at]) is none
  datagram[at] ^= 1
  expect open_request(callers(), datagram) is none
}

test "a reply opens only with its own key and request" {
  request = seal_request("oslo", oslo_key, 1, "hi")
  reply = seal_reply(oslo_key, request, "yes")
  expect open_reply(oslo_key, sha256.sha256(request), reply) is some(body) and body == "yes"
  expect open_reply(lima_key, sha256.sha256(request), reply) is none
  expect open_reply(oslo_key, sha256.sha256(seal_request("oslo", oslo_key, 2, "hi")), reply) is none
  expect open_request(callers(), reply) is none
}
