// Lists and documents, from the two files to their differences and trials.
import ./comparison { Comparison }
import ./helpers {
  broken_environment, broken_manifests, changes_of, comparison_of, names_in, names_of, pod, secret,
  service, trial_in, working_environment, working_manifests,
}
import ./phrases

fn Comparison.rows(self) -> List<Text> {
  @differences.map(difference => "{difference.name} | {phrases.change_of(difference)}")
}

test "JSON items are named by their keys, and compared inside" {
  working = `[{"id":"a","to":1},{"id":"b","to":1}]`
  broken = `[{"id":"n","to":5},{"id":"a","to":1},{"id":"b","to":2}]`
  routes = comparison_of(`{"routes":` + working + "}", `{"routes":` + broken + "}")
  expect routes.rows() == [`routes.n | added: {"id":"n","to":5}`, "routes.b.to | 1 → 2"]
  expect trial_in(routes, "x.")
    == `{"routes":[{"id":"n","to":5},{"id":"a","to":1},{"id":"b","to":1}]}`
  expect names_of(working, broken) == ["n", "b.to"]
}

test "items with no key are named by their places, and repeated keys are numbered" {
  expect comparison_of(`{"args":["-x","1","-y","1"]}`, `{"args":["-x","2","-y","1","-v"]}`).rows()
    == [`args.item 2 | "1" → "2"`, `args.new item 5 | added: "-v"`]
  expect comparison_of(`["a","b","c"]`, `["b","c","d"]`).rows()
    == [`item 1 | removed: "a"`, `new item 3 | added: "d"`]
  expect names_of(`["A=1","A=2",[1,2]]`, `["A=1","A=3",[1,3]]`) == ["A#2", "item 3.item 2"]
}

test "items are equal whatever the order of their settings" {
  expect names_of(`[{"x":0},{"a":1,"b":2}]`, `[{"b":2, "a":1}]`) == ["item 1", "(layout)"]
}

test "a JSON list keeps its spacing, whichever item comes first" {
  expect trial_in(comparison_of("[1, 2, 3]", "[3, 2]"), ".x") == "[1, 3, 2]"
  expect trial_in(comparison_of("[1]", "[0, 1]"), "x") == "[0, 1]"
  expect trial_in(comparison_of("[0, 1]", "[1]"), "x") == "[1]"
  expect trial_in(comparison_of("[1]", "[0, \"A=1\"]"), "x.") == "[0]"
  expect trial_in(comparison_of("[\n  \"A=1\"\n]\n", "[\n  \"B=1\"\n]\n"), ".x") == "[]\n"
  expect trial_in(comparison_of("[ ]", "[1,2]"), ".x") == "[2]"
}

test "an item that only one file has follows its paired item in either order" {
  moved = comparison_of(`["a","R=1","b"]`, `["b","a","N=1"]`)
  expect moved.rows() == [`N | added: "N=1"`, `R | removed: "R=1"`, "(order) | a, b → b, a"]
  expect trial_in(moved, "x..") == `["a","N=1","R=1","b"]`
  expect trial_in(moved, "x.x") == `["b","a","N=1","R=1"]`
}

test "a list is one difference unless both files have it" {
  expect names_of(`{"a":[1]}`, `{"a":{"b":1},"s":{"l":[1,2]}}`) == ["a", "s.l"]
  expect names_of("[1]", `{"a":1}`) == ["(whole file)"]
}

test "YAML items are named by their keys, but a list in brackets is one setting" {
  expect comparison_of(working_environment, broken_environment).rows() == [
    "web.environment.A | A=1 → A=2",
    "web.environment.B | removed: B=1",
    "web.environment.D | added: D=1",
  ]
  expect names_of("a: [1, 2]\n", each("a: [2, 3]\n", "a:\n- 1\n- 3\n")) == ["a"]
  expect names_of("- \{name: a, v: 1}\n", "- 'B=1' # c\n- \{name: a, v: 2}\n") == ["B", "a"]
}

test "a list that's indented or anchored differently is one setting, and so is an INI-like one" {
  expect names_of("a:\n- 1\n- 2\n", each("a:\n  - 3\n  - 4\n", "a: &v\n- 3\n- 4\n")) == ["a"]
  expect names_of("a = [1, 2]\n", "a = [3, 4]\n") == ["a"]
  expect names_of("- a:\n    b: 1\n", "-   a:\n    b: 1\n") == ["item 1"]
  expect names_of("m: !!omap\n- a: 1\n", "m: !!omap\n- b: 1\n") == ["m.item 1"]
}

test "a list or an item is compared inside even if its anchor has a line of its own" {
  expect names_of("a:\n  &v\n  - A=1\n", "a:\n  &v\n  - A=2\n") == ["a.A"]
  expect names_of("-\n  &v\n  id: a\n  x: 1\n", "- &v\n  id: a\n  x: 2\n") == ["a.x", "(layout)"]
}

test "files that are YAML lists in brackets aren't mixed as if they were INI headers" {
  expect trial_in(comparison_of("[a, b]\n", "[a, c]\n"), "x") == "[a, c]\n"
  expect comparison_of("[s]\n", "[s]\na=1\n").format == :ini
}

test "the order of a list isn't layout" {
  moved =
    comparison_of("use:\n- auth\n- cache\n- log\n", "# new\nuse:\n- cache\n- gzip\n- auth\n- log\n")
  expect names_in(moved) == ["use.new item 2", "use.(order)", "(layout)"]
  expect trial_in(moved, "x..") == "use:\n- auth\n- cache\n- gzip\n- log\n"
  expect trial_in(moved, ".x.") == "use:\n- cache\n- auth\n- log\n"
  expect trial_in(moved, "..x") == "# new\nuse:\n- auth\n- cache\n- log\n"
}

test "an emptied list keeps its key, and an item that loses its first setting keeps its dash" {
  jobs = comparison_of(
    "jobs:\n- wait: 1\n  name: a\nenv:\n- A=1\n",
    "jobs:\n- name: a\nenv:\n- B=1\nrun:\n- x\n- z\n",
  )
  expect names_in(jobs) == ["jobs.a.wait", "env.B", "env.A", "run"]
  expect trial_in(jobs, "x.x.") == "jobs:\n- name: a\nenv:\n  []\n"
  expect trial_in(comparison_of("- A=1\n", "- B=1\n"), ".x") == "[]\n"
  expect trial_in(comparison_of("- - A=1\n- x\n", "- - B=1\n- x\n"), ".x") == "- []\n- x\n"
  expect trial_in(comparison_of("- a: 1\n", "- b: 1\n"), ".x") == "- \{}\n"
  expect trial_in(comparison_of("- a: 1\n", "- b: 1\n"), "x.") == "- b: 1\n  a: 1\n"
}

test "a comment that comes first in an item doesn't run into the text above" {
  (lead, start) = each(("  # c\n", "- # c\n"), ("# c\n", "-\n# c\n"), ("\r\n", "-\r\n\r\n"))
  expect trial_in(comparison_of("- |+\n  x\n- a: 1\n{lead}  id: b\n", "- |+\n  x\n- id: b\n"), "x.")
    == "- |+\n  x\n{start}  id: b\n"
}

test "a line of spaces that's part of an item's text stays with it" {
  text = each("- |\n  x\n   \n", "- >1-\n  x\n\n  \n")
  expect trial_in(comparison_of("{text}- b\n- c\n", "{text}- c\n"), "x") == "{text}- c\n"
  expect trial_in(comparison_of("- |\n  x\n  \n- b\n", "- |\n  x\n"), "x") == "- |\n  x\n"
}

test "an item whose text gains a line break has a warning" {
  expect comparison_of("- id: a\n  t: |\n    x", "- id: a\n  t: 1\n- b")
    .is_garbled(changes_of(".x"))
}

test "anchors in items are tied, and an order that puts an alias first has a warning" {
  moved = comparison_of(
    "- id: a\n  x: &v 1\n- id: b\n  x: *v\n",
    "- id: b\n  x: &v 1\n- id: a\n  x: *v\n",
  )
  expect moved.anchor_ties().map(tied => Set.of(tied)) == [Set<Size>.of([0, 1])]
  expect moved.lost_aliases(changes_of("..x")) == ["v"]
  expect comparison_of("- &v\n  id: a\n- id: b\n  x: *v\n", "- id: b\n").anchor_ties() == [[0, 1]]
}

test "a value in quotes or brackets isn't cut at a colon or a line break" {
  value =
    each(`"{\"a\": 1}"`, "'it''s: 1'", `&v {a: 1}`, `!Sub "a: 1"`, "'1\n- 1'", "\{a: 1,\nb: 1\n}")
  expect names_of("- {value}\n", "- {value.replace("1", "2")}\n") == ["item 1"]
  expect names_of("- id: a\n  l: [\n    1\n  ]\n  z: 1\n", "- id: a\n  l: [\n    2\n  ]\n  z: 2\n")
    == ["a.l", "a.z"]
}

test "a quote or a bracket that's never closed is blamed on its own item" {
  rest = each("- B=1\n", "- B=\"1\"\n- \"C=[1]\"\n")
  expect names_of("- a\n{rest}", "- {each(`"a`, "[a")}\n{rest}") == ["item 1"]
}

test "documents are named by their kind and name" {
  manifests = comparison_of(working_manifests, broken_manifests)
  expect manifests.format == :yaml
  expect names_of(working_manifests, broken_manifests)
    == ["Secret/db", "Pod/web.spec.containers.app.env.DB_HOST.value", "(order)", "(layout)"]
  expect trial_in(manifests, "x...") == "{service}---\n{secret}---\n{pod("a")}"
  expect trial_in(manifests, "..x.") == "{pod("a")}---\n{service}"
  expect names_of("kind: a\nname: b\n", "kind: c\nname: b\n---\n- d\n")
    == ["document 1.kind", "new document 2"]
}

test "a marker comes and goes with its document" {
  start = each("", "---\n", "# c\n%YAML 1.2\n--- # c\n")
  (one, two) = ("{start}{service}", "{start}{secret}---\n{service}")
  expect names_of(one, two) == ["Secret/db"] and names_of(two, one) == ["Secret/db"]
}

test "a document that's empty or only comments is layout, and isn't counted" {
  expect names_of("a: 1\n", "---\n# c\n---\na: 2\n...\n---\n") == ["a", "(layout)"]
  expect names_of("a: 1\n---\n---\nb: 1\n", "a: 1\n---\nb: 2\n") == ["document 2.b", "(layout)"]
  expect trial_in(comparison_of("# c", "a: 1\n---\nb: 1"), ".x.") == "# c\nb: 1"
}

test "an empty document doesn't come or go with the document below it" {
  longer = "{service}---\n# c\n---\n{secret}"
  expect trial_in(comparison_of(service, longer), "x.") == "{service}---\n{secret}"
  expect trial_in(comparison_of(secret, longer), "x.") == "{service}---\n{secret}"
  expect trial_in(comparison_of(longer, service), "x.") == "{service}---\n# c\n"
}

test "a trial may have no documents" {
  (end, trial) = each(("", ""), ("...\n", "---\n...\n"))
  expect trial_in(comparison_of("{service}{end}", "{secret}---\na: 1\n{end}"), "..x") == trial
}

test "a file that only ends a document can be compared" {
  expect names_of(each("...", "...\n"), "a: 1\n---\nb: 1\n")
    == ["new document 1", "new document 2", "(layout)"]
}

test "a document may begin on its marker's line, and needn't be a mapping" {
  odd = comparison_of("--- !t\na: 1\n--- [1]\n", "--- |\n x\n--- !t\na: 2\n---\nb: 1\n")
  expect names_in(odd) == ["document 1", "document 2", "new document 3"]
  expect trial_in(odd, "x.x") == "--- |\n x\n--- [1]\n---\nb: 1\n"
  expect trial_in(comparison_of("{service}--- !t\na: 1\n", "--- !t\na: 2\n"), "xx.")
    == " !t\na: 2\n"
}

test "files with other directives, or with prose between markers, are compared by lines" {
  start = each("%TAG ! tag:a,2000:\n---\n", "a: 1\n...\n%YAML 1.2\n---\n", "Some\nprose\n---\n")
  expect comparison_of("{start}a: 1\n", "{start}a: 2\n").format == :lines
  expect comparison_of("%YAML 1.1\n---\na: on\n", "%YAML 1.2\n---\na: on\n").format == :lines
}

test "a document whose text gains a line break has a warning" {
  expect comparison_of("a: |\n  x", "a: 1\n---\nb: 1\n").is_garbled(changes_of(".x"))
}

test "an anchor ties only the aliases in its own document" {
  anchored = comparison_of(
    "l:\n- &v 1\nuse: *v\n---\nm: &v 1\nuse: *v\n",
    "l:\n- 2\nuse: 2\n---\nm: 2\nuse: 2\n",
  )
  expect names_in(anchored)
    == ["document 1.l.item 1", "document 1.use", "document 2.m", "document 2.use"]
  expect anchored.anchor_ties() == [[0, 1], [2, 3]]
  expect trial_in(anchored, "xx..") == "l:\n- 2\nuse: 2\n---\nm: &v 1\nuse: *v\n"
  expect trial_in(anchored, "..xx") == "l:\n- &v 1\nuse: *v\n---\nm: 2\nuse: 2\n"
  expect anchored.lost_aliases(changes_of("..x.")) == ["v"]
}
