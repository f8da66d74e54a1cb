// The proof that a hunt ends. Nothing calls this module.
import ./hunt { Hunt }
import ./trials { Trial, Verdict, is_new }

// Gives these answers in turn, and returns how many the hunt took before it was over. However long
// the list is, that's at most one for each set of changes, and one for an open repeat.
pub fn answers_taken(take current: Hunt, verdicts: [Verdict]) -> Size {
  claim terminates
  claim result <= (1 << (old current).groups.leaders.size) + 1

  spec count = current.groups.leaders.size
  for taken, verdict in verdicts {
    // Each answer uses up a set of changes, or else the repeat.
    invariant current.groups.leaders.size == count
    invariant taken
        + untried(current.trials, [], count)
        + (if current.repeat is none { 0 } else { 1 })
      <= (1 << count) + 1

    :ask(question) = current.step() else return taken
    proof one_less_untried(current.trials, Trial { changes: question.changes, verdict }, [], count)
    current.answer(verdict)
  }

  verdicts.size
}

// Counts the sets of changes that have no answer, among those that are `start` and `more` items.
spec fn untried(answered: [Trial], start: [Bool], more: Int) -> Int {
  claim 0 <= result <= 1 << max(more, 0)

  if more <= 0 {
    return if is_new(answered, start) { 1 } else { 0 }
  }

  untried(answered, start + [false], more - 1) + untried(answered, start + [true], more - 1)
}

proof fn one_less_untried(answered: [Trial], trial: Trial, start: [Bool], more: Int) {
  require more >= 0 and start.size + more == trial.changes.size

  claim untried(answered + [trial], start, more)
    == untried(answered, start, more)
      - if start.is_prefix_of(trial.changes) and is_new(answered, trial.changes) { 1 } else { 0 }

  if more > 0 {
    one_less_untried(answered, trial, start + [false], more - 1)
    one_less_untried(answered, trial, start + [true], more - 1)
  }
}
