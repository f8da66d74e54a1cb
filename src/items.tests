// Lists and documents, from the two files to their differences and trials.
import ./comparison { Comparison }
import ./helpers { changes_of }
import ./phrases

fn compared(working: Str, broken: Str) -> Comparison {
  comparison.compare_in_any_format(working, broken)
}

fn names_of(working: Str, broken: Str) -> List<Text> {
  compared(working, broken).differences.map(difference => difference.name)
}

fn Comparison.rows(self) -> List<Text> {
  @differences.map(difference => "{difference.name} | {phrases.change_of(difference)}")
}

// Expects the trial to have no warning.
fn Comparison.trial(self, picture: Str) -> Text {
  changes = changes_of(picture)
  expect not @is_garbled(changes) and @lost_aliases(changes).is_empty()
  @file_with(changes).utf8_lossy()
}

test "JSON items are named by their keys, and compared inside" {
  working = `[{"id":"a","to":1},{"id":"b","to":1}]`
  broken = `[{"id":"n","to":5},{"id":"a","to":1},{"id":"b","to":2}]`
  routes = compared(`{"routes":` + working + "}", `{"routes":` + broken + "}")
  expect routes.rows() == [`routes.n | added: {"id":"n","to":5}`, "routes.b.to | 1 → 2"]
  expect routes.trial("x.") == `{"routes":[{"id":"n","to":5},{"id":"a","to":1},{"id":"b","to":1}]}`
  expect names_of(working, broken) == ["n", "b.to"]
}

test "items with no key are named by their places, and repeated keys are numbered" {
  expect compared(`{"args":["-x","1","-y","1"]}`, `{"args":["-x","2","-y","1","-v"]}`).rows()
    == [`args.item 2 | "1" → "2"`, `args.new item 5 | added: "-v"`]
  expect compared(`["a","b","c"]`, `["b","c","d"]`).rows()
    == [`item 1 | removed: "a"`, `new item 3 | added: "d"`]
  expect names_of(`["A=1","A=2",[1,2]]`, `["A=1","A=3",[1,3]]`) == ["A#2", "item 3.item 2"]
}

test "items are equal whatever the order of their settings" {
  expect names_of(`[{"x":0},{"a":1,"b":2}]`, `[{"b":2, "a":1}]`) == ["item 1", "(layout)"]
}

test "a JSON list keeps its spacing, whichever item comes first" {
  expect compared("[1, 2, 3]", "[3, 2]").trial(".x") == "[1, 3, 2]"
  expect compared("[1]", "[0, 1]").trial("x") == "[0, 1]"
  expect compared("[0, 1]", "[1]").trial("x") == "[1]"
  expect compared("[1]", "[0, \"A=1\"]").trial("x.") == "[0]"
  expect compared("[\n  \"A=1\"\n]\n", "[\n  \"B=1\"\n]\n").trial(".x") == "[]\n"
  expect compared("[ ]", "[1,2]").trial(".x") == "[2]"
}

test "an item that only one file has follows its paired item in either order" {
  moved = compared(`["a","R=1","b"]`, `["b","a","N=1"]`)
  expect moved.rows() == [`N | added: "N=1"`, `R | removed: "R=1"`, "(order) | a, b → b, a"]
  expect moved.trial("x..") == `["a","N=1","R=1","b"]`
  expect moved.trial("x.x") == `["b","a","N=1","R=1"]`
}

test "a list is one difference unless both files have it" {
  expect names_of(`{"a":[1]}`, `{"a":{"b":1},"s":{"l":[1,2]}}`) == ["a", "s.l"]
  expect names_of("[1]", `{"a":1}`) == ["(whole file)"]
}
