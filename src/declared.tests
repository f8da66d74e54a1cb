import ./helpers { comparison_of }

fn leaders_after(declarations: [Str]) -> List<Size> {
  compared = comparison_of(
    "DB_HOST=1\nDB_PORT=1\nsame=1\ntlsx=1\n[tls]\ncert=1\nca=1\nca=1\n",
    "DB_HOST=2\nDB_PORT=2\nsame=1\ntlsx=2\n[tls]\ncert=2\nca=2\nca=2\n",
  )
  var tied = Groups.new(6)
  for declaration in declarations { tie(edit tied, compared, declaration) }
  tied.leaders
}

test "a pattern is a name, a section or a prefix" {
  expect leaders_after(["DB_PORT, tls.cert"]) == [0, 1, 2, 1, 4, 5]
  expect leaders_after(["tls"]) == [0, 1, 2, 3, 3, 3]
  expect leaders_after(["tls.ca"]) == [0, 1, 2, 3, 4, 4]
  expect leaders_after(["DB_*"]) == [0, 0, 2, 3, 4, 5]
}

test "declarations that share a difference make one group" {
  expect leaders_after(["DB_HOST,tlsx", "tls.cert,tlsx"]) == [0, 1, 0, 0, 4, 5]
}

test "a setting that doesn't differ may be named, but not one that doesn't exist" {
  expect leaders_after(["same,DB_HOST"]) == [0, 1, 2, 3, 4, 5]
  expect leaders_after(["DB_HOST,DB"]) fails UnknownSetting { pattern: "DB", .. }
  expect leaders_after(["DB_HOST,"]) fails UnknownSetting { pattern: "", .. }
}

test "a star alone ties everything, and a refused declaration ties nothing" {
  expect leaders_after(["*"]) == [0, 0, 0, 0, 0, 0]
  var tied = Groups.new(2)
  compared = comparison_of("a=1\nb=1\n", "a=2\nb=2\n")
  expect tie(edit tied, compared, "a,b,c") fails UnknownSetting { pattern: "c", .. }
  expect tied.leaders == [0, 1]
}

fn leaders_of(working: Str, broken: Str, declaration: Str) -> List<Size> {
  compared = comparison_of(working, broken)
  var tied = Groups.new(compared.differences.size)
  tie(edit tied, compared, declaration)
  tied.leaders
}

test "a name with no numbers is that setting in every section of that name" {
  working = "[s]\na=1\nb=1\n[s]\na=1\nb=1\nc=1\n"
  broken = "[s]\na=2\nb=1\n[s]\na=2\nb=2\nc=1\n"
  expect leaders_of(working, broken, "s.a,s.b") == [0, 0, 0]
  expect leaders_of(working, broken, "s#2.a,s#2.b") == [0, 1, 1]
  expect leaders_of(working, broken, "s.c") == [0, 1, 2]
}

test "a setting can be named even if all of its section is one difference" {
  (working, broken) = ("db:\n  host: 1\nx: 1\ny: 1\n", "db:\n    host: 2\nx: 2\ny: 2\n")
  expect leaders_of(working, broken, "db.host,y") == [0, 1, 0]
  expect leaders_of(working, broken, "db.hots,y") fails UnknownSetting { pattern: "db.hots", .. }
  expect leaders_of(" a: 1\n b: 1\n", "a: 2\nb: 2\n", "a,b") == [0]
}

type Small = Int where 0 <= it < 3

data Section { number: Small, is_rewritten: Bool }

// Section s1 has the settings s1k0 and s1k1. A rewritten one is one difference.
fn file_of(sections: [Section], is_yaml: Bool, value: Str) -> Text {
  var file = ""
  for section in sections {
    name = "s{section.number}"
    is_odd = section.is_rewritten and value == "new"
    file.add(if is_yaml { "{name}:\n" } else if is_odd { "[[{name}]]\n" } else { "[{name}]\n" })
    for key in 0..2 {
      file.add("{if is_odd { "    " } else { "  " }}{name}k{key}: {value}\n")
    }
  }

  file
}

test "settings that the files have can be declared, and then no trial splits them" (
  sections: List<Section>,
  is_yaml: Bool,
) {
  [first, ..] = sections else return
  last = sections[sections.size - 1]
  (a, b) = ("s{first.number}k0", "s{last.number}k1")
  compared = comparison_of(file_of(sections, is_yaml, "old"), file_of(sections, is_yaml, "new"))
  var tied = Groups.new(compared.differences.size)
  tie(edit tied, compared, "s{first.number}.{a},s{last.number}.{b}")
  for group in tied.leaders {
    trial = compared.file_with(tied.leaders.map(leader => leader == group)).utf8_lossy()
    has = ["old", "new"].map(
      value => trial.contains("{a}: {value}") or trial.contains("{b}: {value}")
    )
    expect has[0] != has[1]
  }
}

test "a list's name covers its items and its order" {
  working = `{"l":["a","b","K=1"],"empty":[],"z":1}`
  broken = `{"l":["b","a","K=2",{"id":"n","to":1},"c"],"empty":[],"z":2}`
  expect leaders_of(working, broken, "l") == [0, 0, 0, 0, 4]
  expect leaders_of(working, broken, "l.new item 5,l.(order),l.item 1,empty") == [0, 1, 2, 2, 4]
  expect leaders_of(working, broken, "l.K,l.n.to") == [0, 0, 2, 3, 4]
  expect leaders_of(working, broken, "l.item 9") fails UnknownSetting { pattern: "l.item 9", .. }
}
