import ./helpers { changes_of }

fn compared(format: Format, working: Str, broken: Str) -> Comparison {
  compare(format, working, broken) else panic("they aren't {format}")
}

fn Comparison.names(self) -> Text { @differences.map(difference => difference.name).join(" ") }

fn Comparison.trial(self, picture: Str) -> Text { @file_with(changes_of(picture)).utf8_lossy() }

test "each setting that's changed, removed or added is a difference" {
  comparison = compared(:ini, "a=1\n[db]\nhost=x\nport=1\n", "a=1\n[db]\nport=2\nuser=me\n")
  expect comparison.differences == [
    Difference { name: "db.host", change: :removed("x") },
    Difference { name: "db.port", change: :changed("1", "2") },
    Difference { name: "db.user", change: :added("me") },
  ]
  expect comparison.unchanged == ["a"]
  expect comparison.trial(".x.") == "a=1\n[db]\nhost=x\nport=2\n"
  expect comparison.trial("x.x") == "a=1\n[db]\nport=1\nuser=me\n"
}

test "comments, spacing, order and a byte-order mark are one difference" {
  comparison = compared(:ini, "# old\na=1\nb=1\nc=1\n", "\u{feff}c = 1\r\n# new\r\nb=2\r\na=1")
  expect comparison.names() == "b (layout)"
  expect comparison.trial("x.") == "# old\na=1\nb=2\nc=1\n"
  expect comparison.trial(".x") == "\u{feff}c = 1\r\n# new\r\nb=1\r\na=1"
}

test "a section that only one file has comes and goes with its settings" {
  comparison = compared(:ini, "[old]\na=1\nb=1\n", "top=1\n[new]\nc=1\n")
  expect comparison.names() == "top new.c old.a old.b"
  expect comparison.trial("x.x.") == "top=1\n[old]\nb=1\n"
  expect comparison.trial(".xxx") == "[new]\nc=1\n"
}

test "a setting that's added after a last line with no ending gets its own line" {
  expect compared(:ini, "a=1\r\nb=1", "a=2\r\nb=1\r\nc=1").trial(".x") == "a=1\r\nb=1\r\nc=1"
  expect compared(:ini, "a=1\nb=1\n# end\n", "a=1\nb=1\nc=1").trial("x.")
    == "a=1\nb=1\nc=1\n# end\n"
}

test "repeated names are numbered" {
  comparison = compared(:ini, "[[s]]\nx=1\nx=2\n[[s]]\nx=3\n", "[[s]]\nx=1\nx=9\n[[s]]\nx=4\n")
  expect comparison.names() == "s.x#2 s#2.x"
}

test "bytes that aren't UTF-8 are kept" {
  broken = concat(["a=caf", [0xe9], "\nb=2\n"])
  comparison = compare(:ini, "a=x\nb=1\n", broken) else panic("they're INI")
  expect comparison.file_with([true, false]) == concat(["a=caf", [0xe9], "\nb=1\n"])
}

test "equal files have no differences" {
  expect compared(:ini, "a=1", "a=1").differences.is_empty()
}

test "JSON keeps its commas right, whichever members are there" {
  comparison =
    compared(:json, `{"a": 1, "o": {"b": 1}}`, `{"o": {"b": 2, "c": [1]}, "n": {"d": 1}}`)
  expect comparison.names() == "a o.b o.c n.d (layout)"
  expect comparison.trial("x....") == `{ "o": {"b": 1}}`
  expect comparison.trial("..xx.") == `{"a": 1, "o": {"b": 1, "c": [1]}, "n": {"d": 1}}`
}

test "an object that became another kind of value is one difference" {
  expect compared(:json, `{"o": {"b": 1, "c": 2}}`, `{"o": null}`).differences
    == [Difference { name: "o", change: :changed(`{"b":1,"c":2}`, "null") }]
}

test "YAML settings stay in their mappings" {
  comparison =
    compared(:yaml, "db:\n  a: 1\nlog: x\n", "db:\n  a: 2\n  tls:\n    on: y\n    v: 3\n")
  expect comparison.names() == "db.a db.tls.on db.tls.v log"
  expect comparison.trial("..x.") == "db:\n  a: 1\n  tls:\n    v: 3\nlog: x\n"
}

test "YAML mappings that are indented differently aren't mixed" {
  expect compared(:yaml, "db:\n  a: 1\n  b: 1\n", "db:\n    a: 2\n    b: 2\n").names() == "db"
}
