import ./groups { positions }
import ./helpers { changes_of, picture_of, trial_of }
import ./trials { Verdict }

// Answers every question with `judge`, and returns the outcome and the trials.
fn play(tied: Groups, judge: fn([Bool]) -> Verdict) -> (Outcome, List<Trial>) {
  var answered = List<Trial>()
  loop {
    match next_step(answered, tied) {
      :ask(question) =>
        answered.push(Trial { changes: question.changes, verdict: judge(question.changes) })
      :done(outcome) => return (outcome, answered)
    }
  }
}

fn fails_if(is_broken: Bool) -> Verdict {
  if is_broken { :failed } else { :worked }
}

test "both configurations are checked, and then the halves and their parts" {
  (outcome, answered) = play(Groups.new(4), changes => fails_if(changes[2]))
  expect answered.map(trial => picture_of(trial.changes))
    == ["xxxx", "....", "xx..", "..xx", "..x."]
  expect outcome == :minimal(changes_of("..x."))
}

test "one culprit among eighty takes at most 16 trials" {
  culprit = each(0..80)
  (outcome, answered) = play(Groups.new(80), changes => fails_if(changes[culprit]))
  expect outcome is :minimal(found) and positions(found) == [culprit]
  expect answered.size <= 16
}

test "two culprits among eighty, which only fail together, take at most 34 trials" {
  (first, second) = (each(0, 7, 22, 39), each(40, 41, 58, 79))
  (outcome, answered) =
    play(Groups.new(80), changes => fails_if(changes[first] and changes[second]))
  expect outcome is :minimal(found) and positions(found) == [first, second]
  expect answered.size <= 34
}

test "a removal is tried even if a larger trial worked" {
  // The last change hides the failure of the first, so "x.x" working says nothing about "x..".
  answered = [
    trial_of("xx.", :failed),
    trial_of("...", :worked),
    trial_of("x.x", :worked),
    trial_of(".x.", :worked),
  ]
  expect next_step(answered, Groups.new(3))
    == :ask(Question { changes: changes_of("x.."), purpose: :removal })
}

test "an unclear removal leaves the result unconfirmed" {
  (outcome, _) = play(Groups.new(4), changes => {
    if changes[0] != changes[3] { :unclear } else { fails_if(changes[0]) }
  })

  expect outcome == :unconfirmed(changes_of("x..x"))
}

test "one change isn't minimal unless the working configuration was seen to work" {
  (outcome, _) = play(Groups.new(1), changes => if changes[0] { :failed } else { :unclear })
  expect outcome == :unconfirmed(changes_of("x"))
}

test "the hunt stops if the broken one isn't seen to fail, or the working one fails" {
  expect play(Groups.new(3), _ => :worked).0 == :not_reproduced
  expect play(Groups.new(3), _ => :unclear).0 == :not_reproduced
  expect play(Groups.new(3), _ => :failed).0 == :working_fails
}

// Follows every answer to every question from here on, and returns the most trials that it took.
fn longest_hunt(answered: [Trial], tied: Groups) -> Size {
  :ask(question) = next_step(answered, tied) else return answered.size
  lengths = Verdict.all.map(
    verdict => longest_hunt(answered + [Trial { changes: question.changes, verdict }], tied)
  )
  lengths.max() else panic("there are three verdicts")
}

test "the longest hunt of a few differences, over every sequence of answers" {
  expect [1, 2, 3, 4].map(count => longest_hunt([], Groups.new(count))) == [2, 4, 8, 14]
}

// The proof that a hunt ends would allow 2^80 trials here.
test "a hunt of eighty in which no mixture fails takes at most four trials for each" {
  verdict = each(Verdict.worked, Verdict.unclear)
  (outcome, answered) = play(Groups.new(80), changes => {
    if not changes.has(false) { :failed } else if not changes.has(true) { :worked } else { verdict }
  })

  expect (outcome is :minimal(_)) == (verdict is :worked)
  expect answered.size <= 4 * 80
}

type Position = Size where it < 7

// The answers follow no pattern. This checks the outcome against the trials as pictures, without
// the code that the search uses to look them up.
test "whatever the answers are, the hunt ends and keeps its rules" (
  ties: List<(Position, Position)>,
  verdicts: List<Verdict>,
) {
  var tied = Groups.new(7)
  declared = ties.first_items(3)
  for (a, b) in declared { tied.tie([a, b]) }

  var script = verdicts + [Verdict.worked, Verdict.failed]
  (outcome, answered) = play(tied, _ => script.pop() else :unclear)
  seen = Map.of(answered, trial => (picture_of(trial.changes), trial.verdict))
  expect seen.size == answered.size
  for trial in answered {
    expect declared.all(((a, b)) => trial.changes[a] == trial.changes[b])
  }

  (:minimal(found) | :unconfirmed(found)) = outcome else panic("both checks passed")
  expect seen[picture_of(found)] == :failed
  removals = positions(found).map(removed => {
    seen[
      picture_of(List.filled_by(7, at => found[at] and tied.leaders[at] != tied.leaders[removed]))
    ]
  })

  expect not removals.has(:failed)
  expect (outcome is :minimal(_)) == not removals.has(:unclear)
}

test "skipping the splits that were settled doesn't change the search" (verdicts: List<Verdict>) {
  var answered: List<Trial> = [trial_of("xxxxxxx", :failed)], settled: Size = 0
  for verdict in [Verdict.worked] + verdicts {
    step = next_step(answered, Groups.new(7))
    expect next_step(answered, Groups.new(7), settled) == step
    :ask(question) = step else break
    answered.push(Trial { changes: question.changes, verdict })
    settled = if verdict is :failed { 0 } else { question.settled }
  }
}
