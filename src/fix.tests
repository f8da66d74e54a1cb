import ./groups { Groups }
import ./helpers { changes_of, comparison_of, hunt_after, picture_of, trial_of }
import ./trials { Verdict }

fn remaining_after(verdicts: [Verdict]) -> Text {
  picture_of(remaining_changes(hunt_after(4, verdicts).step()))
}

test "every change remains but those of a minimal or an unconfirmed result" {
  expect remaining_after([:failed, :worked, :worked, :failed, :failed]) == "xx.x"
  expect remaining_after([:failed, :worked, :failed, :unclear, :worked]) == "..xx"
}

test "there's no fix without a result" {
  expect remaining_after([]) fails :unfinished
  expect remaining_after([:failed, :worked, :failed]) fails :unfinished
  expect remaining_after([each(Verdict.worked, Verdict.unclear)]) fails :not_reproduced
  expect remaining_after([:failed, :failed]) fails :working_fails

  var current = hunt_after(1, [:failed, :worked])
  current.ask_again(changes_of("x"))
  expect remaining_changes(current.step()) fails :open_repeat
}

test "the answer that's given follows a repeat and an undo" {
  var current = hunt_after(2, [:failed, :worked])
  remaining = changes_of("x.")
  expect latest_answer(current, remaining) == "That file hasn't been tested."
  current.answer(:worked)
  current.ask_again(remaining)
  current.answer(:failed)
  expect latest_answer(current, remaining) == "Trial 4 had that file: fails."
  current.undo()
  expect latest_answer(current, remaining) == "Trial 3 had that file: works."
}

test "a later answer for the same bytes stands, even if its trial splits a group" {
  current = Hunt.new(comparison_of("x y\nx y\nx y\n", ""), Groups.tying(3, [[0, 1]]), [
    trial_of("..x", :worked),
    trial_of("x..", :unclear),
  ])
  expect latest_answer(current, changes_of("..x")) == "Trial 2 had that file: can't tell."
}
