test "a request reads back as it was written" (request: Request) {
  expect decode_request(encode_request(request)) == request
}

test "a reply reads back as it was written" (reply: Reply) {
  expect decode_reply(encode_reply(reply)) == reply
}

test "only zeros may follow a request" (request: Request) {
  bytes = encode_request(request)
  expect decode_request(concat([bytes, [0, 0]])) == request
  expect decode_request(concat([bytes, [1]])) is none
}

test "a request that's cut short is refused" {
  signal = Signal { frame: List.filled(9, u8(1)), confidence: List.filled(9, u8(2)) }
  (request, size) = each(
    (Request.announce(7, Announcement { size: 9, block_size: 1, digest: [9; 32] }), 43),
    (Request.remove(7), 5),
    (Request.forward((7, 1), 1, signal), 31),
    (Request.repeats(7, 1), 7),
    (Request.status(7), 5),
    (Request.get_block((7, 1)), 7),
    (Request.stations("oslo"), 6),
    (Request.muted("oslo"), 6),
    (Request.get_muting("oslo"), 6),
    (Request.order_muting("oslo", Order { mutes: true, serial: 1 }), 15),
    (Request.forget("oslo", 1), 14),
    (Request.recount(7, 1), 9),
  )
  bytes = encode_request(request)
  expect decode_request(bytes[..size]) == request
  for cut in 0..size { expect decode_request(bytes[..cut]) is none }
}

test "a query's padding leaves room for the largest reply" {
  standing = Standing { name: "n".repeat(32), totals: Totals {} }
  largest = each(
    Reply.repeats(List.filled(messages.repeats_per_page, u16(1))),
    Reply.stations(List.filled(messages.stations_per_page, standing)),
    Reply.muted(List.filled(messages.stations_per_page, standing.name)),
    Reply.payload(List.filled(bulletins.max_block_size, u8(1))),
  )
  expect encode_reply(largest).size <= encode_request(:status(7)).size
}

test "no bytes make a reader panic" (bytes: List<u8>) {
  _ = decode_request(bytes)
  _ = decode_reply(bytes)
}

fn announcement_bytes(size: u32, block_size: u16) -> List<u8> {
  concat(["A", [0, 0, 0, 7], size.be_bytes(), block_size.be_bytes(), [9; 32]])
}

test "an announcement's sizes have to be in range" {
  largest = Announcement { size: 33_554_432, block_size: 512, digest: [9; 32] }
  expect decode_request(announcement_bytes(33_554_432, 512)) == Request.announce(7, largest)
  expect decode_request(announcement_bytes(65_536, 1)) is not none

  (size, block_size) = each((0, 1), (1, 0), (1, 513), (65_537, 1), (33_554_433, 512))
  expect decode_request(announcement_bytes(u32(size), u16(block_size))) is none
}
