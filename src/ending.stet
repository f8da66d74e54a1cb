// The proof that a hunt ends. Nothing calls this module.
import ./hunt { Hunt }
import ./trials { Trial, Verdict, one_less_untried, untried }

// Gives these answers in turn, and returns how many the hunt took before it was over. However long
// the list is, that's at most one for each set of changes, and one for an open repeat.
pub fn answers_taken(take current: Hunt, verdicts: [Verdict]) -> Size {
  claim terminates
  claim result <= (1 << (old current).groups.leaders.size) + 1

  spec count = current.groups.leaders.size
  for taken, verdict in verdicts {
    // Each answer uses up a set of changes, or else the repeat.
    invariant current.groups.leaders.size == count
    invariant taken
        + untried(current.trials, [], count)
        + (if current.repeat is none { 0 } else { 1 })
      <= (1 << count) + 1

    :ask(question) = current.step() else return taken
    proof one_less_untried(current.trials, Trial { changes: question.changes, verdict }, [], count)
    current.answer(verdict)
  }

  verdicts.size
}
