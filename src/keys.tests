test "comments and blank lines are skipped" {
  keys = parse("# Norway\n\nstation  oslo 0123456789abcdef\r\nbroadcaster studio fedcba9876543210")
  expect keys.by_name.values() == [
    Caller { role: :station, name: "oslo", key: "0123456789abcdef" },
    Caller { role: :broadcaster, name: "studio", key: "fedcba9876543210" },
  ]
}

test "a bad line is reported by its number" {
  line = each(
    "station lima",
    "station lima fedcba9876543210 extra",
    "listener lima fedcba9876543210",
    "station Lima fedcba9876543210",
    "station lima fedcba987654321",
    "station oslo fedcba9876543210",
    "station lima 0123456789abcdef",
  )
  expect parse("station oslo 0123456789abcdef\n{line}") fails BadLine { number: 2, .. }
}
