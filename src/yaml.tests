import ./formats { Format }
import ./helpers { sketch }

fn sketch_of(source: Str, edition: Edition = Edition.latest()) -> Text? {
  sketch(try Format.yaml.read_one(source, edition))
}

test "mappings are sections" {
  source = "# top\n---\na: 1\ndb: &main # note\n  # why\n  url: http://x:1\n\n  pool:\n    \"a: b\": 2\nempty:\n"
  expect sketch_of(source) == "a=1 db\{url=http://x:1 pool\{a: b=2}} empty="
}

test "a block of text is one setting, and so is a list in an old hunt" {
  expect sketch_of("l:\n- a: 1\n# note\n- b\nm:\n  - c: 1\n", :first)
    == "l=\n- a: 1\n# note\n- b m=\n  - c: 1"
  expect sketch_of("t: |\n  a: 1\n\n  # kept\nb: 2") == "t=|\n  a: 1\n\n  # kept\n b=2"
}

test "lists with dashes are sections, and so are the mappings and lists that are their items" {
  expect sketch_of("l:\n- a: 1\n  b:\n  - 2\n# note\n- b\n-\nm: &v\n  - - c\n    - d\n")
    == `l{{a=1 b{=2}} =b =} m{{=c =d}}`
  expect sketch_of("- &v # c\n  a: 1\n-\n - b\n- c\n  - d\n") == "\{a=1} \{=b} =c\n  - d"
}

test "other kinds of file are refused" {
  source =
    each("", "a=b: c\n", "[db]\na: 1\n", "  a: 1\nb: 2\n", "- a\nb: 1\n", "a: 1\n---\na: 2\n")
  expect sketch_of(source, each(Edition.all)) is none
  expect sketch_of("- a\n", :first) is none
}
