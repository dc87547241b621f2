import codec

// The checksum is the one that `xz --check=crc64` gives for the address and the payload.
expect codec.hex(encode((7, 2), "news")) == "6e657773c2fca3104560d26b"

test "a frame passes only at its own address" {
  frame = encode((7, 2), "news")
  expect passes((7, 2), frame) and payload(frame) == "news"
  expect not passes((7, 3), frame) and not passes((8, 2), frame)
}

test "one wrong bit anywhere fails the checksum" {
  var frame = encode((7, 2), "news")
  frame[each(0..12)] ^= u8(1) << each(0..8)
  expect not passes((7, 2), frame)
}

test "a silent or a saturated receiver's frame doesn't pass" {
  expect not passes((0, 0), List.filled(each(9, 520), each(u8(0), u8(255))))
}
