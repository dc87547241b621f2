test "a request reads back as it was written" (request: Request) {
  expect decode_request(encode_request(request)) == request
}

test "a reply reads back as it was written" (reply: Reply) {
  expect decode_reply(encode_reply(reply)) == reply
}

test "a request that's cut short or has bytes left over is refused" (request: Request) {
  bytes = encode_request(request)
  expect decode_request(bytes[..bytes.size - 1]) is none
  expect decode_request(concat([bytes, [1]])) is none
}

test "no bytes make a reader panic" (bytes: List<u8>) {
  _ = decode_request(bytes)
  _ = decode_reply(bytes)
}

fn announcement_bytes(size: u32, block_size: u16) -> List<u8> {
  concat(["A", [0, 0, 0, 7], size.be_bytes(), block_size.be_bytes(), [9; 32]])
}

test "an announcement's sizes have to be in range" {
  largest = Announcement { size: 33_554_432, block_size: 512, digest: [9; 32] }
  expect decode_request(announcement_bytes(33_554_432, 512)) == Request.announce(7, largest)
  expect decode_request(announcement_bytes(65_536, 1)) is not none

  (size, block_size) = each((0, 1), (1, 0), (1, 513), (65_537, 1), (33_554_433, 512))
  expect decode_request(announcement_bytes(u32(size), u16(block_size))) is none
}
