test "a reception is a number, a frame and a confidence for each of its bytes" {
  signal = Signal { frame: [0, 1, 2, 3, 4, 5, 6, 7, 255], confidence: List.filled(9, u8(0xc0)) }
  expect parse_reception("65535  0001020304050607FF c0c0c0c0c0c0c0c0c0\r") == (65_535, signal)
}

test "anything else isn't a reception" {
  line = each(
    "65536 0001020304050607ff c0c0c0c0c0c0c0c0c0",
    "-1 0001020304050607ff c0c0c0c0c0c0c0c0c0",
    "1 0001020304050607ff",
    "1 0001020304050607ff c0c0c0c0c0c0c0c0",
    "1 0001020304050607 c0c0c0c0c0c0c0c0",
    "1 0001020304050607fg c0c0c0c0c0c0c0c0c0",
    "1 {"00".repeat(521)} {"c0".repeat(521)}",
  )
  expect parse_reception(line) is none
}
