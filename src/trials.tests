import ./helpers { changes_of, trial_of }

test "the latest answer stands, even if it's unclear" {
  answered = [trial_of("x.", :worked), trial_of(".x", :failed), trial_of("x.", :unclear)]
  expect verdict_on(answered, changes_of("x.")) == :unclear
  expect verdict_on(answered, changes_of(".x")) == :failed
  expect verdict_on(answered, changes_of("xx")) is none
}

test "the smallest failure is the earliest of its size, and never an unclear trial" {
  answered = [
    trial_of("xxx", :failed),
    trial_of("x..", :unclear),
    trial_of(".xx", :failed),
    trial_of("xx.", :failed),
  ]
  expect smallest_failing(answered, Groups.new(3)) == changes_of(".xx")
  expect smallest_failing(answered[1..2], Groups.new(3)) is none
}

test "a failure that was taken back, or that splits a group, doesn't count" {
  var tied = Groups.new(3)
  tied.tie([0, 1])
  answered = [trial_of("xxx", :failed), trial_of("x..", :failed), trial_of("x..", :worked)]
  expect smallest_failing(answered, Groups.new(3)) == changes_of("xxx")
  expect smallest_failing(answered[..2], Groups.new(3)) == changes_of("x..")
  expect smallest_failing(answered[..2], tied) == changes_of("xxx")
}
