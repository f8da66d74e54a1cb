import ./groups { Groups }
import ./helpers { comparison_of }
import ./trials { Verdict }

// b and new are tied.
fn tied_hunt_after(verdicts: [Verdict]) -> Hunt {
  var tied = Groups.new(4)
  tied.tie([1, 2])
  var current = Hunt.new(comparison_of("a=1\nb=1\ngone=1\n", "a=2\nb=2\nnew=3\n"), tied)
  for verdict in verdicts { current.answer(verdict) }
  current
}

test "a full report has the result, its evidence, every trial and every difference" {
  var current = tied_hunt_after([:failed, :worked, :failed, :unclear, :worked])
  current.ask_again(current.trials[3].changes)
  current.answer(:worked)
  expect in_full(current) == """
    Minimal: it fails with 3 changes, and works with any one group removed.

      1  a    1 → 2
      2  b    1 → 2
      3  new  added: 3 (tied to 2)

      trial 3  fails  with just this set
      trial 5  works  without a
      trial 6  works  without b + new

    Every trial, with the numbers of its changes:
      trial 1  fails       1-4
      trial 2  works       none
      trial 3  fails       1-3
      trial 4  can't tell  1 (replaced by trial 6)
      trial 5  works       2-3
      trial 6  works       1

    Every difference:
      1  a     1 → 2
      2  b     1 → 2
      3  new   added: 3 (tied to 2)
      4  gone  removed: 1

    """
}

test "an unclear removal is named, and the word minimal isn't used" {
  text = summary(tied_hunt_after([:failed, :worked, :failed, :unclear, :worked]))
  expect text.starts_with("Unconfirmed") and not text.lower_ascii().contains("minimal")
  expect text.contains("trial 4  can't tell  without b + new")
}

test "a hunt with no result says why" {
  expect summary(tied_hunt_after([:unclear]))
    == "No result: the broken configuration wasn't seen to fail.\n\n  trial 1  can't tell  with every change\n"
  expect summary(tied_hunt_after([:failed, :failed]))
    == "No result: the working configuration fails too.\n\n  trial 2  fails  with no changes\n"
}

test "an unfinished hunt says how far it has got" {
  expect summary(tied_hunt_after([])) == "Unfinished: nothing has failed after 0 answers.\n"
  expect summary(tied_hunt_after([:failed, :worked, :failed]))
    == "Unfinished: 3 of 4 changes still under suspicion after 3 answers.\n"
}
