fn leaders_after(declarations: [Str]) -> List<Size> {
  compared = comparison.compare_in_any_format(
    "DB_HOST=1\nDB_PORT=1\nsame=1\ntlsx=1\n[tls]\ncert=1\nca=1\nca=1\n",
    "DB_HOST=2\nDB_PORT=2\nsame=1\ntlsx=2\n[tls]\ncert=2\nca=2\nca=2\n",
  )
  var tied = Groups.new(6)
  for declaration in declarations { tie(edit tied, compared, declaration) }
  tied.leaders
}

test "a pattern is a name, a section or a prefix" {
  expect leaders_after(["DB_PORT, tls.cert"]) == [0, 1, 2, 1, 4, 5]
  expect leaders_after(["tls"]) == [0, 1, 2, 3, 3, 3]
  expect leaders_after(["tls.ca"]) == [0, 1, 2, 3, 4, 4]
  expect leaders_after(["DB_*"]) == [0, 0, 2, 3, 4, 5]
}

test "declarations that share a difference make one group" {
  expect leaders_after(["DB_HOST,tlsx", "tls.cert,tlsx"]) == [0, 1, 0, 0, 4, 5]
}

test "a setting that doesn't differ may be named, but not one that doesn't exist" {
  expect leaders_after(["same,DB_HOST"]) == [0, 1, 2, 3, 4, 5]
  expect leaders_after(["DB_HOST,DB"]) fails UnknownSetting { pattern: "DB" }
  expect leaders_after(["DB_HOST,"]) fails UnknownSetting { pattern: "" }
}

test "a star alone ties everything, and a refused declaration ties nothing" {
  expect leaders_after(["*"]) == [0, 0, 0, 0, 0, 0]
  var tied = Groups.new(2)
  compared = comparison.compare_in_any_format("a=1\nb=1\n", "a=2\nb=2\n")
  expect tie(edit tied, compared, "a,b,c") fails UnknownSetting { pattern: "c" }
  expect tied.leaders == [0, 1]
}
