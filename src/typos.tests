// Files with a typo that makes a value go on over the lines below it.
import ./comparison
import ./differences { Difference }
import ./edition { Edition }
import ./formats { Format }
import ./helpers { comparison_of, names_in, names_of, pod, secret, service, trial_in }
import ./template { Side }

type Fate = same | changed | only(Side)

// A part of a file has a heading and some members. N and U stand for names of their own, and V
// for a value.
table Shape   | format: Format | heading: Str                   | member: Str {
  env         | :ini           | ""                             | "N=V"
  quoted_env  | :ini           | ""                             | "export N=\"V\""
  section     | :ini           | "[N]"                          | "N = \"V\""
  properties  | :ini           | "[N]"                          | "N: 'V'"
  tables      | :ini           | "[[t]]\nN_id = \"1\"\n[t.sub]" | "N = \"V\""
  settings    | :yaml          | ""                             | "N: \"V\""
  texts       | :yaml          | ""                             | "N: |\n  V"
  mapping     | :yaml          | "N:\n  U: 1"                   | "  N: V"
  nested      | :yaml          | "N:\n  U:\n    id: 1"          | "    N: V"
  named_items | :yaml          | "N:"                           | "  - name: \"N\"\n    value: V"
  assignments | :yaml          | "N:"                           | "- \"N=V\""
  words       | :yaml          | "N:\n- first"                  | "- N"
}

data Part { shape: Shape, members: List<Fate> } where members.size <= 4
type Parts = List<Part> where it.size <= 6

type Typo = missing_quote | space | indent | backslash

fn Typo.made_in(self, line: Str) -> Text {
  match self {
    :missing_quote => line.trim_suffix("\"").trim_suffix("'")
    :space => " {line}"
    :indent => "  {line}"
    :backslash => "{line}\\"
  }
}

fn lines_of(parts: [Part], side: Side) -> List<Text> {
  var text = ""
  for at, part in parts {
    text.add("{part.shape.heading.replace("N", "k{at}h").replace("U", "u{at}")}\n")
    for number, fate in part.members {
      if fate is :only(owner) and owner != side { continue }
      value = if fate is :changed and side is :broken { "2" } else { "1" }
      text.add("{part.shape.member.replace("N", "k{at}m{number}").replace("V", value)}\n")
    }
  }

  text.lines().filter_map(line => if line.is_empty() { none } else { "{line}" })
}

fn shared_names(parts: [Part]) -> List<Text> {
  var names = List<Text>()
  for at, part in parts {
    if not part.shape.heading.is_empty() { names.push("k{at}h") }
    for number, fate in part.members {
      if fate is not :only(_) { names.push("k{at}m{number}") }
    }
  }

  names
}

test "whatever the typo, what both files have is once in every trial and fix" (
  drawn: Parts,
  side: Side,
) {
  (format, typo) = (each(Format.ini, Format.yaml), each(Typo.all))

  // YAML gives a final backslash no meaning.
  if format is :yaml and typo is :backslash { return }
  parts = drawn.filter(part => part.shape.format == format)
  for at, line in lines_of(parts, side) {
    var files = Side.all.map(own => lines_of(parts, own))
    files[Int(side)][at] = typo.made_in(line)
    compared = comparison.compare(
      format,
      files[0].join("\n") + "\n",
      files[1].join("\n") + "\n",
      Edition.latest(),
    ) else continue
    count = compared.differences.size
    for blamed in 0..count {
      for is_fix in [false, true] {
        file = compared.file_with(List.filled_by(count, other => (other == blamed) != is_fix))
          .utf8_lossy()
        expect shared_names(parts).filter(name => file.count(name) != 1) == []
      }
    }
  }
}

test "a stretch runs from the value with the typo, and shows what each file has in it" {
  compared = comparison_of(
    "[a]\nx=1\nhost='h'\nport=1\n[b]\nhost='i'\nport=2\n[c]\ny=1\n",
    "[a]\nx=2\nhost='h\nport=1\n[b]\nhost='i'\nport=2\n[c]\ny=2\n",
  )
  expect names_in(compared) == ["a.x", "a.host to b.port", "c.y"]
  expect compared.differences[1] == Difference {
    name: "a.host to b.port",
    change: :changed(
      "a.host: 'h'; a.port: 1; b.host: 'i'; b.port: 2",
      "a.host: 'h\nport=1\n[b]\nhost='i'; a.port: 2",
    ),
    other_names: ["a.host", "a.port", "b.host", "b.port"],
  }
}

test "a setting that's taken in is found even if it has moved and changed" {
  compared = comparison_of("B=1\nC=1\nA=1\n", "A=1\n B=2\nC=2\n")
  expect names_in(compared) == ["B to A", "C", "(layout)"]
  expect trial_in(compared, ".xx") == "B=1\nA=1\nC=2\n"
}

test "what's added after a stretch isn't part of it, and stays after it" {
  expect trial_in(comparison_of("A=1\nB=1\n", "A=1\n B=1\nC=1\n"), ".x") == "A=1\nB=1\nC=1\n"
  expect trial_in(comparison_of("A=1\n B=1\nC=1\n", "#\nA=1\nB=1\n"), "x.x") == "#\nA=1\nB=1\nC=1\n"
  expect trial_in(comparison_of("- id: a\n- id: b\n", "- id: a\n - id: b\n- id: c\n"), ".x")
    == "- id: a\n- id: b\n- id: c\n"
}

test "a table's settings and tables go with its header" {
  working = each("[a]\nx='1'\n[[s]]\nn='2'\n[s.t]\nk=1\n", "[[s]]\nx='1'\n[s.t]\nn='2'\nk=1\n")
  compared = comparison_of(working, working.replace("'1'", "'1") + "[z]\nk=1\n")
  expect trial_in(compared, ".x") == "{working}[z]\nk=1\n"
}

test "a section whose header has no letter or digit stays in the stretch above it" {
  (header, names) = each(("*", "a to *.c"), ("t", "a to s.b, t.c"))
  expect names_of("a='x'\n[s]\nb='y'\n[{header}]\nc=1\n", "a='x\n[s]\nb='y'\n[{header}]\nc=2\n")
      .join(", ")
    == names
}

test "an item is found even if it has changed, or another has been paired in its place" {
  (working, broken) = each(
    ("- a\n- b\n", "- a\n - c\n"),
    ("- a\n- b\n- c\n", "- a\n - b\n- d\n"),
    ("- a\n- b\n", "- a\n - b\n- c\n"),
    ("- x: 1\n  id: a\n- x: 2\n  id: b\n", "- x: 1\n  id: a\n  - x: 2\n  id: b\n"),
    ("- \{id: a}\n", "- \{id: a\n"),
  )
  expect trial_in(comparison_of(working, broken), "x") == broken
}

test "two values that each take in a repeat of one name are one stretch" {
  expect names_of("A=1\nE=1\nB=1\nE=2\n", "A=1\n E=1\nB=1\n E=2\n") == ["A to E#2"]
}

test "a document is found even if a stray space hides its key or its marker" {
  working = "{secret}---\n{pod("a")}"
  line = each("metadata:\n  name: web", "spec:", "---")
  broken = working.replace("\n{line}", "\n {line}")
  expect trial_in(comparison_of(working, broken), "x") == broken
}

test "other values of several lines, and other moves, make no stretch" {
  (working, broken, names) = each(
    ("A='x\nB=1'\nB=2\n", "A='y\nB=1'\n", "A, B"),
    ("A='x'\nB=2\n", "A='x\nB=2'\nB=3\n", "A, B"),
    ("[a]\nA='x'\n[b]\nB=1\n", "[a]\nA='x\nB=1'\n[b]\n", "a.A, b.B"),
    ("t: |\n  x\nb: 1\n", "t: |\n  c: 1\n", "t, b"),
    ("port: 1\ndb:\n  host: h\n", "db:\n  host: h\n  port: 1\n", "port, db.port"),
    ("a: 1\nb: 1\n", "a: 1\nnew:\n  b: 1\n", "new.b, b"),
    ("- id: a\n- run: |\n    x\n", "- id: a\n  run: |\n    - y\n", "a.run, item 2"),
    (service, "{secret}t: |\n  name: web\n---\na: 1\n", "Secret/db, new document 2, Service/web"),
  )
  expect names_of(working, broken).join(", ") == names
}
