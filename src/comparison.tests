import ./helpers { changes_of, comparison_in, comparison_of, names_in, names_of, trial_in }
import ./outline { Block }

fn reads_back(format: Format, working: Str, broken: Str, picture: Str) -> Bool {
  not comparison_in(format, working, broken).is_garbled(changes_of(picture))
}

test "each setting that's changed, removed or added is a difference" {
  comparison = comparison_in(:ini, "a=1\n[db]\nhost=x\nport=1\n", "a=1\n[db]\nport=2\nuser=me\n")
  expect comparison.differences == [
    Difference { name: "db.host", change: :removed("x") },
    Difference { name: "db.port", change: :changed("1", "2") },
    Difference { name: "db.user", change: :added("me") },
  ]
  expect comparison.unchanged == ["a"]
  expect trial_in(comparison, ".x.") == "a=1\n[db]\nhost=x\nport=2\n"
  expect trial_in(comparison, "x.x") == "a=1\n[db]\nport=1\nuser=me\n"
}

test "comments, spacing, order and a byte-order mark are one difference" {
  comparison = comparison_in(:ini, "# old\na=1\nb=1\nc=1\n", "\u{feff}c = 1\r\n# new\r\nb=2\r\na=1")
  expect names_in(comparison) == ["b", "(layout)"]
  expect trial_in(comparison, "x.") == "# old\na=1\nb=2\nc=1\n"
  expect trial_in(comparison, ".x") == "\u{feff}c = 1\r\n# new\r\nb=1\r\na=1"
}

test "a setting or a section that's introduced differently has changed, and is shown whole" {
  expect comparison_in(:ini, "export A=1\nexport B=1\n", "A=1\nB=2\n").differences == [
    Difference { name: "A", change: :changed("export A=1", "A=1") },
    Difference { name: "B", change: :changed("export B=1", "B=2") },
  ]
  expect comparison_in(:ini, "[s]\na=1\n", "[[s]]\na=1\n").differences
    == [Difference { name: "s", change: :changed("[s]\na=1", "[[s]]\na=1"), other_names: ["s.a"] }]
  expect names_in(comparison_in(:yaml, "on: 1\n", "'on': 1\n")) == ["on"]
  expect names_in(comparison_in(:ini, "[s] # old\na=1\n", "[ s ] ; new\na = 1\n")) == ["(layout)"]
}

test "a section that only one file has comes and goes with its settings" {
  comparison = comparison_in(:ini, "[old]\na=1\nb=1\n", "top=1\n[new]\nc=1\n")
  expect names_in(comparison) == ["top", "new.c", "old.a", "old.b"]
  expect trial_in(comparison, "x.x.") == "top=1\n[old]\nb=1\n"
  expect trial_in(comparison, ".xxx") == "[new]\nc=1\n"
}

test "a setting that's added after a last line with no ending gets its own line" {
  expect trial_in(comparison_in(:ini, "a=1\r\nb=1", "a=2\r\nb=1\r\nc=1"), ".x")
    == "a=1\r\nb=1\r\nc=1"
  expect trial_in(comparison_in(:ini, "a=1\nb=1\n# end\n", "a=1\nb=1\nc=1"), "x.")
    == "a=1\nb=1\nc=1\n# end\n"
}

test "if either file has mixed endings, an added line keeps its own" {
  expect trial_in(comparison_in(:ini, "a=1\n", "a=1\nb=1\r\nc=1\n"), "x.") == "a=1\nb=1\r\n"
  expect trial_in(comparison_in(:ini, "a=1\r\nb=1\n", "a=1\r\nb=1\r\nc=1\r\n"), "x.")
    == "a=1\r\nb=1\nc=1\r\n"
}

test "a last line that comes first in a trial gets the ending that both files have" {
  expect trial_in(comparison_in(:ini, "a=1\r\n", "b=1\r\nc=1"), ".x.") == "c=1\r\na=1\r\n"
}

test "a setting isn't left indented below another, where it would be more of that one's value" {
  comparison = comparison_in(:ini, "[s]\n  a=1\n  b=1\n    more\n", "[s]\na=2\nb=2\n")
  expect trial_in(comparison, "x.") == "[s]\na=2\nb=1\n    more\n"
  expect trial_in(comparison, ".x") == "[s]\n  a=1\nb=2\n"
}

test "lines that are indented further in their own file stay so" {
  deps = "deps ={each("\n  x", " x")}\n\n  y==1\n  z==1\n"
  expect trial_in(comparison_in(:ini, "a=1\n{deps}b=1\n", "a=2\n{deps}b=2\n"), "x.")
    == "a=2\n{deps}b=1\n"
}

test "an `=` in a value after a colon isn't part of the name" {
  expect names_in(comparison_in(:ini, "[s]\nurl: http://h/?a=1\n", "[s]\nurl: http://h/?b=2\n"))
    == ["s.url"]
}

test "repeated names are numbered" {
  comparison = comparison_in(:ini, "[[s]]\nx=1\nx=2\n[[s]]\nx=3\n", "[[s]]\nx=1\nx=9\n[[s]]\nx=4\n")
  expect names_in(comparison) == ["s.x#2", "s#2.x"]
}

test "a TOML table stays in its own item of a list" {
  first = "[[r]]\nn=1\n[r.docker]\nimage=a\n"
  added = comparison_in(:ini, first, "{first}[[r]]\nn=2\n[r.docker]\nimage=b\n")
  expect trial_in(added, ".x") == "{first}[[r]]\n[r.docker]\nimage=b\n"

  shifted = comparison_in(
    :ini,
    "[[r]]\n[r.docker]\nimage=a\n[[r]]\nn=2\n[r.docker]\nimage=b\n",
    "[[r]]\n[r.docker]\nimage=b\n[[r]]\nn=2\n[r.docker]\nimage=c\n",
  )
  expect shifted.differences == [
    Difference { name: "r.docker.image", change: :changed("a", "b") },
    Difference {
      name: "r#2.docker.image",
      change: :changed("b", "c"),
      other_names: ["r.docker.image"],
    },
  ]
}

test "bytes that aren't UTF-8 are kept" {
  broken = concat(["a=caf", [0xe9], "\nb=2\n"])
  comparison = comparison_in(:ini, "a=x\nb=1\n", broken)
  expect comparison.file_with([true, false]) == concat(["a=caf", [0xe9], "\nb=1\n"])
}

test "equal files have no differences" {
  expect comparison_in(:ini, "a=1", "a=1").differences.is_empty()
}

test "JSON keeps its commas right, whichever members are there" {
  comparison =
    comparison_in(:json, `{"a": 1, "o": {"b": 1}}`, `{"o": {"b": 2, "c": [1]}, "n": {"d": 1}}`)
  expect names_in(comparison) == ["a", "o.b", "o.c", "n.d", "(layout)"]
  expect trial_in(comparison, "x....") == `{ "o": {"b": 1}}`
  expect trial_in(comparison, "..xx.") == `{"a": 1, "o": {"b": 1, "c": [1]}, "n": {"d": 1}}`
}

test "an object that became another kind of value is one difference" {
  expect comparison_in(:json, `{"o": {"b": 1, "c": 2}}`, `{"o": null}`).differences == [
    Difference {
      name: "o",
      change: :changed(`{"b":1,"c":2}`, "null"),
      other_names: ["o.b", "o.c"],
    },
  ]
}

test "YAML settings stay in their mappings" {
  comparison =
    comparison_in(:yaml, "db:\n  a: 1\nlog: x\n", "db:\n  a: 2\n  tls:\n    on: y\n    v: 3\n")
  expect names_in(comparison) == ["db.a", "db.tls.on", "db.tls.v", "log"]
  expect trial_in(comparison, "..x.") == "db:\n  a: 1\n  tls:\n    v: 3\nlog: x\n"
}

test "a YAML mapping that loses all its settings is empty, and not null" {
  expect trial_in(comparison_in(:yaml, "a:\n  x: 1\nb: 1\n", "a:\n  y: 2\nb: 2\n"), ".x.")
    == "a:\n  \{}\nb: 1\n"
  expect trial_in(comparison_in(:yaml, "a: &m # c\r\n  x: 1", "a: &m # c\r\n  y: 2"), ".x")
    == "a: &m # c\r\n  \{}\r\n"
  expect trial_in(comparison_in(:yaml, "---\na: 1\n", "---\nb: 1\n"), ".x") == "---\n\{}\n"
}

test "YAML mappings that are indented differently aren't mixed" {
  expect names_in(comparison_in(:yaml, "db:\n  a: 1\n  b: 1\n", "db:\n    a: 2\n    b: 2\n"))
    == ["db"]
  expect names_in(comparison_in(:yaml, "  a: 1\n  b: 1\n", "a: 2\nb: 2\n")) == ["(whole file)"]
}

test "YAML text that keeps its blank lines doesn't lose them with the next setting" {
  comparison =
    comparison_in(:yaml, "s:\n  t: |+\n    x\n\nb: 1\nc: 1\n", "s:\n  t: |+\n    x\n\nc: 2\n")
  expect names_in(comparison) == ["b", "c"]
    and trial_in(comparison, "x.") == "s:\n  t: |+\n    x\n\nc: 1\n"
  expect names_in(comparison_in(:yaml, "t: >+2 # c\n  x\n\nb: 1\n", "t: >+2 # c\n  x\nb: 1\n"))
    == ["t"]
}

test "the text that ends a YAML setting is found, wherever its header is" {
  text = each("l:\n- t: |\n    x\n  u: |+\n    y\n\n", "t:\n  |+\n  y\n\n")
  expect trial_in(comparison_in(:yaml, "{text}b: 1\nc: 1\n", "{text}c: 2\n"), "x.")
    == "{text}c: 1\n"
}

test "a colon in a YAML comment doesn't make a key of the value before it" {
  expect names_in(comparison_in(:yaml, "k:\n  a # note: x\n", "k:\n  b # note: x\n")) == ["k"]
}

test "YAML text has its final line break or not as in its own file" {
  expect trial_in(comparison_in(:yaml, "a: 1\nt: 1", "a: 2\nt: |\n  x\n"), ".x")
    == "a: 1\nt: |\n  x\n"
  expect trial_in(comparison_in(:yaml, "t: 1\na: 1\n", "t: |+\n  x\na: 2\n"), "x.")
    == "t: |+\n  x\na: 1\n"
  expect names_in(comparison_in(:yaml, "t: |\n  x", "t: |\n  x\n")) == ["t"]
  expect names_in(comparison_in(:yaml, "t: |-\n  x", "t: |-\n  x\n")) == ["(layout)"]
  expect names_in(comparison_in(:yaml, "t: |+-\n\n", "t: 1\n\n")) == ["t"]
  expect not reads_back(:yaml, "t: |\n  x", "t: 1\na: 1\n", ".x")
}

test "in any other file, each edited, added or removed line is a difference" {
  comparison = comparison_in(
    :lines,
    "Port 22\nUsePAM yes\nkeep\ngone\n",
    "Banner x\nPort 2222\nUsePAM no\nkeep\n",
  )
  expect names_in(comparison) == ["new line 1", "line 1", "line 2", "line 4"]
  expect trial_in(comparison, ".x.x") == "Port 2222\nUsePAM yes\nkeep\n"
}

test "the format is the first that both files are in" {
  expect comparison_of(`{"a": 1}`, "\u{feff}\{}").format == :json
  expect comparison_of("a:\n  b: 1\n", "a: 2\n").format == :yaml
  expect comparison_of("[a]\nb: 1\n", "c=1\n").format == :ini
  expect comparison_of(`{"a": 1}`, `{"a": 1,}`).format == :lines
}

test "YAML documents, or the items of a list, aren't taken for one section of INI settings" {
  (start, between) = each(("", "---\n"), ("", "...\n"), ("- ", ""))
  working = "{start}replicas: 1\n{between}{start}replicas: 2\n"
  broken = "{start}replicas: 2\n{between}{start}replicas: 3\n"
  expect comparison_of(working, broken).format == :yaml
  expect compare(:ini, working, broken, Edition.latest()) is none
}

test "a value that hangs below its name isn't cut in two by a blank line or a comment" {
  expect names_of("", "db:\n  host: a\n\n  port: 1\nlog: x\n") == ["db", "log"]
  expect trial_in(comparison_in(:ini, "x = 1\ndeps =\n  a\n# b\n  c\n", "x = 2\n"), ".x")
    == "x = 1\n"
}

test "a file doesn't read back if a setting is lost, added, altered or moved" {
  comparison = comparison_in(:yaml, "s:\n  a: 1\n  b: 1\nc: 1\n", "s:\n  a: 2\n  b: 2\nc: 2\n")
  expect comparison.reads_back("s:\n  a: 2\n  b: 1\nc: 1\n", changes_of("x.."))
  wrong = each(
    "s:\n  a: 1\n  b: 1\nc: 1\n",
    "s:\n  a: 2\nc: 1\n",
    "s:\n  a: 2\n  b: 1\nc: 1\nd: 1\n",
    "s:\n  a: 2\n  b: 1\n  c: 1\n",
    "s:\n  a: 2\n  b: 1#\nc: 1\n",
    "t:\n  a: 2\n  b: 1\nc: 1\n",
    "s:\nc: 1\n",
    "- s\n",
  )
  expect not comparison.reads_back(wrong, changes_of("x.."))
}

test "an empty mapping and an indented comment read back, but not text that gains a line" {
  expect reads_back(:yaml, "a:\n  x: 1\n", "a:\n  y: 1\n", ".x")
  expect reads_back(:yaml, "x: 1\n", "y: 1\n", ".x")
  expect reads_back(:ini, "  a=1\n  # why\n  b=1\n", "a=2\n# why\nb=2\n", "x..")
  expect not reads_back(:yaml, "t: |+\n  x\nb: 1\n\nc: 1\n", "t: |+\n  x\nc: 1\n", "x.")
}

test "an anchor that moves ties both its settings, and only the aliases that come or go" {
  comparison = comparison_in(
    :yaml,
    "a: &v 1\nb: 1\nkept: [*v, 1]\nmore: [*v]\n",
    "a: 1\nb: &v 1\nkept: [*v, 2]\nmore: [*v, *v]\n",
  )
  expect comparison.anchor_ties() == [[0, 1, 3]]
}

test "an anchor goes with every setting below it, however deep" {
  comparison = comparison_in(:yaml, "m: &v\n  a: 1\n  n:\n    b: 1\nz: 1\nu: *v\n", "z: 2\nu: 1\n")
  expect names_in(comparison) == ["m.a", "m.n.b", "z", "u"]
    and comparison.anchor_ties() == [[0, 1, 3]]
}

test "a lost alias is found however YAML is compared, but a pattern in another file isn't one" {
  format = each(Format.yaml, Format.ini, Format.lines)
  comparison =
    comparison_in(format, "\u{feff}&v a: &w 1\nb: [*v, *w]\n", "\u{feff}&v a: 1\nb: [*v, 2]\n")
  expect comparison.lost_aliases(changes_of("x.")) == ["w"]
  expect comparison.lost_aliases(changes_of(".x")) == []
  expect comparison_in(:lines, "*.log\n", "*.tmp\n*.log\n").lost_aliases([true]) == []
}

table Scrap       | text: Str {
  newline         | "\n"
  crlf            | "\r\n"
  carriage_return | "\r"
  indent          | "  "
  mark            | "\u{feff}"
  comment         | "# c"
  header          | "[s]\n"
  other_header    | "[t]"
  setting         | "a=1\n"
  unended         | "b="
  key             | "a:\n"
  pair            | "b: 1\n"
  unended_pair    | "c: "
  block_of_text   | "t: |\n  x"
  keeping_text    | "t: >+"
  item            | "- "
  marker          | "---\n"
  unended_marker  | "--- "
  end_marker      | "...\n"
  dash            | "-"
  anchor          | "&v"
  quote           | "\""
  backslash       | "\\"
  open_list       | "["
  close_list      | "]"
}

// `compare` panics if they don't.
test "the differences of any two files add up to those files" (
  working: List<Scrap>,
  broken: List<Scrap>,
) {
  for format in Format.all {
    comparison = compare(
      format,
      working.map(scrap => scrap.text).join(""),
      broken.map(scrap => scrap.text).join(""),
      Edition.latest(),
    ) else continue

    // The user's own files never get a warning.
    for is_changed in [false, true] {
      changes = List.filled(comparison.differences.size, is_changed)
      expect comparison.reads_back(comparison.file_with(changes), changes)
    }
  }
}

// The two files have no carriage returns, and each has a line break.
fn check_endings(format: Format, working: Str, broken: Str, chosen: u16) {
  endings = each(("\n", "\r\n"), ("\r\n", "\n"), ("\r\n", "\r\n"))
  plain = compare(format, working, broken, Edition.latest()) else return
  mixed = comparison_in(format, working.replace("\n", endings.0), broken.replace("\n", endings.1))
  expect mixed.differences.filter(found => found.change is not :layout)
    == plain.differences.filter(found => found.change is not :layout)

  changes = List.filled_by(mixed.differences.size, at => (chosen >> (at % 16)) & 1 == 1)
  has_layout = any at, found in mixed.differences { changes[at] and found.change is :layout }
  trial = mixed.file_with(changes).utf8_lossy()
  text = trial.replace("\r", "")
  expect trial == text.replace("\n", if has_layout { endings.1 } else { endings.0 })

  // A layout also says whether an added setting or a removed one comes first.
  if has_layout and plain.differences.size < changes.size { return }
  expect text == plain.file_with(changes[..plain.differences.size]).utf8_lossy()
}

fn with_line_feeds(scraps: [Scrap]) -> Text {
  text = scraps.map(scrap => scrap.text).join("").replace("\r", "")
  if text.has('\n') { text } else { "{text}\n" }
}

test "every line of a trial has the layout's ending, and endings change nothing else" (
  scraps: (List<Scrap>, List<Scrap>),
  settings: (List<Setting>, List<Setting>),
  chosen: u16,
) {
  format = each(Format.all)
  (working, broken) = each(
    (with_line_feeds(scraps.0), with_line_feeds(scraps.1)),
    ("\n{file_of(format, settings.0)}", "\n{file_of(format, settings.1)}"),
  )
  check_endings(format, working, broken, chosen)
}

// They share a name, so that any two may be matched.
table Spelling   | text: Str {
  plain          | "a=1"
  spaced         | "a = 1"
  exported       | "export a=1"
  colon          | "a: 1"
  quoted         | "'a': 1"
  empty          | "a="
  bare           | "a"
  header         | "[a]"
  noted_header   | "[a] # c"
  list_header    | "[[a]]"
  crowded_header | "[a] b=1"
  mapping        | "a:\n  b: 1"
  quoted_mapping | "'a':\n  b: 1"
  comment        | "# c"
}

// Returns the lines with no comments, spacing or order.
fn gist(file: Str) -> List<Text> {
  lines = file.lines().map(line => line.cut('#').0.replace(" ", ""))
  lines.filter(line => not line.is_empty()).sorted()
}

test "the layout has nothing in it but comments, spacing and order" (
  working: List<Spelling>,
  broken: List<Spelling>,
) {
  file = working.map(line => "{line.text}\n").join("")
  other = broken.map(line => "{line.text}\n").join("")
  for format in Format.all {
    comparison = compare(format, file, other, Edition.latest()) else continue
    only_layout = comparison.differences.map(difference => difference.change is :layout)
    expect gist(comparison.file_with(only_layout).utf8_lossy()) == gist(file)
  }
}

type Small = Int where 0 <= it < 3

// Section 0 is the top level.
data Setting { section: Small, key: Small, value: Small }

fn Setting.name(self) -> Text {
  if @section == 0 { "k{@key}" } else { "s{@section}.k{@key}" }
}

fn values_of(settings: [Setting]) -> Map<Text, Text> {
  Map.of(settings, setting => (setting.name(), "{setting.value}"))
}

fn file_of(format: Format, settings: [Setting]) -> Text {
  var sections = Map<Int, Map<Int, Int>>.of_pairs([(0, Map())])
  for setting in settings {
    sections.get_or_insert(setting.section, Map())[setting.key] = setting.value
  }

  var parts = List<Text>()
  for section, values in sections {
    members = values.map((key, value) => match format {
      :json => "\"k{key}\": {value}"
      :yaml if section > 0 => "  k{key}: {value}"
      else => "k{key}: {value}"
    })

    if section == 0 {
      parts.extend(members)
      continue
    }

    parts.push(match format {
      :json => "\"s{section}\": \{{members.join(", ")}}"
      :yaml => "# about\ns{section}:\n{members.join("\n")}"
      else => "\n[s{section}]\n{members.join("\n")}"
    })
  }

  if format is :json {
    "\{\"z\": 0{parts.map(part => ",\n" + part).join("")}}"
  } else {
    "z: 0\n{parts.join("\n")}"
  }
}

// Lists the settings. The YAML reader takes an empty mapping for one, so that's left out.
fn add_values(block: Block, path: Str, edit values: Map<Text, Text>) {
  for entry in block.entries {
    if entry.block is some(inner) {
      add_values(inner, if entry.name.is_empty() { "" } else { "{entry.name}." }, edit values)
    } else if entry.value.trim() != `{}` {
      expect not values.has(path + entry.name)
      values[path + entry.name] = entry.value.utf8_lossy()
    }
  }
}

test "a trial has the broken value of each chosen setting, and the working value of the rest" (
  working: List<Setting>,
  broken: List<Setting>,
  chosen: u16,
) {
  format = each(Format.json, Format.yaml, Format.ini)
  comparison = comparison_in(format, file_of(format, working), file_of(format, broken))
  changes = List.filled_by(comparison.differences.size, at => (chosen >> at) & 1 == 1)
  var expected = values_of(working)
  expected["z"] = "0"
  for at, difference in comparison.differences {
    if not changes[at] { continue }
    if values_of(broken).get(difference.name) is some(value) {
      expected[difference.name] = value
    } else {
      _ = expected.swap_remove(difference.name)
    }
  }

  trial = comparison.file_with(changes)
  expect comparison.reads_back(trial, changes)
  block = format.read_one(trial, Edition.latest()) else panic("the trial isn't valid")
  var actual = Map<Text, Text>()
  add_values(block, "", edit actual)
  expect actual == expected
}
