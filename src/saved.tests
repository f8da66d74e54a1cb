import ./helpers { changes_of, comparison_in, comparison_of, trial_of }

const working = "a=1\nb=1\nc=1\nd=1\n"
const broken = "a=2\nb=2\nc=2\nd=secret\n"

fn sample() -> Comparison { comparison_of(working, broken) }

fn read_back(text: Str) -> Hunt {
  hunted = decode(text)
  hunted.restore(comparison_in(:ini, working, broken, hunted.edition()))
}

type Position = Size where it < 4
type Action = answer(Verdict) | undo | ask_again(Position) | tie(Position, Position)

test "any hunt reads back as it was" (actions: List<Action>) {
  var current = Hunt.new(sample(), Groups.new(4))
  for action in actions {
    match action {
      :answer(verdict) => if current.step() is :ask(_) { current.answer(verdict) }
      :undo => current.undo()
      :ask_again(at) => if at < current.trials.size {
        current.ask_again(current.trials[at].changes) catch _ {}
      }
      :tie(a, b) => {
        var tied = current.groups
        tied.tie([a, b])
        current.regroup(tied)
      }
    }
  }

  restored = read_back(encode(current))
  expect restored.trials == current.trials and restored.repeat == current.repeat
  expect restored.groups.leaders == current.groups.leaders
}

fn one_answer() -> Text {
  var current = Hunt.new(sample(), Groups.new(4))
  current.answer(:failed)
  encode(current)
}

test "each edition is saved as it always has been" {
  (edition, fields) = each(
    (Edition.first, `"lists":"whole","rules":"original"`),
    (Edition.second, `"lists":"by_item","rules":"original"`),
    (Edition.third, `"lists":"by_item","rules":"revised"`),
    (Edition.mixed, `"lists":"whole","rules":"revised"`),
  )
  text = encode(Hunt.new(comparison_in(:ini, working, broken, edition), Groups.new(4)))
  expect text.contains(fields) and decode(text).edition() == edition
}

test "values aren't saved" { expect not one_answer().contains("secret") }

test "a hunt is refused for other files, or another way of comparing them" {
  hunted = decode(one_answer())
  hunted.check_files(working, broken)
  expect hunted.check_files(broken, working) fails :other_working
  expect hunted.check_files(working, broken + "\n") fails :other_broken
  by_lines = comparison_in(:lines, working, broken)
  expect hunted.restore(by_lines) fails :other_differences
  older = comparison_in(:ini, working, broken, each(Edition.first, Edition.second, Edition.mixed))
  expect hunted.restore(older) fails :other_differences
}

test "a damaged hunt is refused" {
  (good, bad) = each(
    (`"changes":[0,`, `"changes":[4,`),
    (`"leaders":[0,1,2,3]`, `"leaders":[0,1,2]`),
    (`"leaders":[0,1,2,3]`, `"leaders":[0,0,1,9]`),
    (`"trials"`, `"repeat":1,"trials"`),
    (`[0,1,2,3],"trials":[{"changes":[0,`, `[0,0,2,3],"repeat":0,"trials":[{"changes":[`),
    (`"trials"`, `"repeat_as":[4],"trials"`),
    (`"trials"`, `"repeat_as":[0],"trials"`),
    (`"trials"`, `"extra":1,"trials"`),
    (`"failed"`, `"maybe"`),
  )
  expect read_back(one_answer().replace(good, bad)) fails :damaged
}

// A round trip would still hold if a change to the layout stranded every hunt that's on a disk.
test "a hunt that the first release saved is resumed" {
  restored = read_back(
    `{"working_sha256":"","broken_sha256":"","format":"ini",`
      + `"differences":["a","b","c","d"],"leaders":[0,1,0,3],"repeat":1,"trials":[`
      + `{"changes":[0,1,2,3],"verdict":"failed"},{"changes":[],"verdict":"unclear"},`
      + `{"changes":[0,1],"verdict":"worked"}]}`
  )
  expect restored.groups.leaders == [0, 1, 0, 3] and restored.repeat == changes_of("....")
  expect restored.trials
    == [trial_of("xxxx", :failed), trial_of("....", :unclear), trial_of("xx..", :worked)]
}
