expect parse("  JOIN  Attic\tAnn2 ") == :join("attic", "ann2")
expect parse(" ") == :nothing
expect parse("paint Tree near 2") == :in_room(:move(:paint(:tree, :near, 2)))
expect parse("swap 3") == :in_room(:move(:swap(2)))
expect parse("crank 3") == :in_room(:move(:crank(3)))

test "a move that's incomplete or out of range is refused" {
  for line in [
    "crank",
    "crank 0",
    "crank -1",
    "crank 4",
    "crank 1 1",
    "swap 0",
    "swap 4",
    "swap -9223372036854775808",
    "paint tree",
    "paint cow far 1",
    "paint tree middle 1",
    "paint tree far 99999999999999999999",
  ] {
    expect parse(line) fails Refusal { .. }
  }
}

test "a name can't be long, or hold anything that could garble another player's screen" {
  name = each("abcdefghijklm", "a\u{1b}[2J", "a\rb", "*", "é")
  expect parse("join attic {name}") fails Refusal { .. }
  expect parse("join {name} ann") fails Refusal { .. }
}

test "any bytes are parsed or refused" (line: List<u8>) {
  _ = parse(line) catch _ {}
}
