import ./helpers { comparison_of, hunt_after, picture_of }

fn Hunt.picture(self) -> Text {
  match @step() {
    :ask(question) => picture_of(question.changes)
    :done(:minimal(found)) => "minimal {picture_of(found)}"
    :done(:unconfirmed(found)) => "unconfirmed {picture_of(found)}"
    :done(:not_reproduced) => "not reproduced"
    :done(:working_fails) => "working fails"
  }
}

fn tying(count: Size, a: Size, b: Size) -> Groups {
  var tied = Groups.new(count)
  tied.tie([a, b])
  tied
}

test "undo puts the same trial up again, and does nothing at the start" {
  var hunt = hunt_after(4, [:failed, :worked, :failed])
  expect hunt.picture() == "x..."
  hunt.undo()
  expect hunt.picture() == "xx.." and hunt.repeat is none
  for _ in 0..3 { hunt.undo() }
  expect hunt.picture() == "xxxx"
}

test "repeating an unclear removal can confirm a result, and undo reopens the repeat" {
  var hunt = hunt_after(2, [:failed, :worked, :unclear, :worked])
  expect hunt.picture() == "unconfirmed xx"
  hunt.ask_again(hunt.trials[2].changes)
  expect hunt.picture() == "x."
  hunt.answer(:worked)
  expect hunt.picture() == "minimal xx"
  hunt.undo()
  expect hunt.picture() == "x."
  hunt.cancel_repeat()
  expect hunt.picture() == "unconfirmed xx"
}

test "a failure that works when it's repeated reopens the hunt" {
  var hunt = hunt_after(2, [:failed, :worked, :failed])
  expect hunt.picture() == "minimal x."
  hunt.ask_again(hunt.trials[2].changes)
  hunt.answer(:worked)
  expect hunt.picture() == ".x"
}

test "a trial that splits a new group is never put up again" {
  var hunt = hunt_after(4, [:failed, :worked, :failed])
  hunt.ask_again(hunt.trials[2].changes)
  hunt.regroup(tying(4, 1, 2))
  expect hunt.picture() == "xxx." and hunt.trials.size == 3
  expect hunt.ask_again(hunt.trials[2].changes) fails :splits_group
  hunt.undo()
  expect hunt.picture() == "xxx."
}

test "an undo drops an open repeat, and puts up the trial that it took back" {
  var hunt = hunt_after(4, [:failed, :worked, :failed])
  hunt.ask_again(hunt.trials[0].changes)
  hunt.undo()
  expect hunt.picture() == "xx.." and hunt.repeat is none and hunt.trials.size == 2
}

test "a hunt of 300 equal lines takes over hundreds of answers, and asks for few" {
  compared = comparison_of("x y\n".repeat(300), "")
  var hunt = Hunt.new(compared, Groups.new(300))
  while hunt.step() is :ask(question) {
    hunt.answer(if groups.count_changes(question.changes) < 299 { :worked } else { :failed })
  }

  expect hunt.step() is :done(:minimal(found)) and groups.count_changes(found) == 299
  expect hunt.trials.size <= 30
}
