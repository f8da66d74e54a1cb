test "an alias is lost unless its anchor is above it, in its own document" {
  expect lost_aliases("a: &v [*v]\nb: *v\n") == []
  expect lost_aliases("a: *v\nb: &v 1\nc: [*v, *vv, *vv]\n") == ["v", "vv"]
  expect lost_aliases("a: &v 1\n---\nb: *v\n") == ["v"]
}

test "any bytes can be scanned" (choices: List<u8>) {
  alphabet = "&*!<>|'\"\\#:-?.,[]\{} \t\r\nv".bytes
  source = choices.map(choice => alphabet[choice % alphabet.size])
  expect lost_aliases(source).all(name => source.contains("*{name}"))
}
