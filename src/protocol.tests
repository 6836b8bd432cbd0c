expect parse("  JOIN  Attic\tAnn2 ") == :join("attic", "ann2")
expect parse(" ") == :nothing

test "a name can't be long, or hold anything that could garble another player's screen" {
  name = each("abcdefghijklm", "a\u{1b}[2J", "a\rb", "*", "é")
  expect parse("join attic {name}") fails Refusal { .. }
  expect parse("join {name} ann") fails Refusal { .. }
}

test "any bytes are parsed or refused" (line: List<u8>) {
  _ = parse(line) catch _ {}
}
