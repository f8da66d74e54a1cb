import ./helpers { sketch }

fn sketch_of(source: Str) -> Text? { sketch(try read(source)) }

test "mappings are sections" {
  source = "# top\n---\na: 1\ndb: &main # note\n  # why\n  url: http://x:1\n\n  pool:\n    \"a: b\": 2\nempty:\n"
  expect sketch_of(source) == "a=1 db\{url=http://x:1 pool\{a: b=2}} empty="
}

test "a list or a block of text is one setting" {
  expect sketch_of("l:\n- a: 1\n# note\n- b\nm:\n  - c: 1\n")
    == "l=\n- a: 1\n# note\n- b m=\n  - c: 1"
  expect sketch_of("t: |\n  a: 1\n\n  # kept\nb: 2") == "t=|\n  a: 1\n\n  # kept\n b=2"
}

test "other kinds of file are refused" {
  expect sketch_of(
    each("", "- a\n", "a: 1\n---\na: 2\n", "a=b: c\n", "[db]\na: 1\n", "  a: 1\nb: 2\n")
  ) is none
}
