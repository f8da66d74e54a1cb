// Answered trials, and what they show.
import ./groups { Changes, Groups, count_changes }

pub table Verdict | words: Str {
  worked          | "works"
  failed          | "fails"
  unclear         | "can't tell"
}

pub data Trial { changes: Changes, verdict: Verdict }

// Says that the last trial of exactly these changes had this verdict.
pub spec fn was_seen(trials: [Trial], changes: [Bool], verdict: Verdict) -> Bool {
  any at in 0..trials.size {
    trials[at].changes == changes
      and trials[at].verdict == verdict
      and every later in at + 1..trials.size { trials[later].changes != changes }
  }
}

pub spec fn is_new(trials: [Trial], changes: [Bool]) -> Bool {
  every trial in trials { trial.changes != changes }
}

// Returns the position of the trial whose answer stands for these changes. A repeat replaces the
// answers before it.
pub fn find_latest(trials: [Trial], changes: [Bool]) -> Size? {
  claim (result is none) == is_new(trials, changes)
  claim if result is some(at) {
    at < trials.size
      and trials[at].changes == changes
      and every later in at + 1..trials.size { trials[later].changes != changes }
  }

  trials.find_last_where(trial => trial.changes == changes)
}

pub fn verdict_on(trials: [Trial], changes: [Bool]) -> Verdict? {
  claim (result is none) == is_new(trials, changes)
  claim every verdict: Verdict { (result == verdict) == was_seen(trials, changes, verdict) }

  trials[try find_latest(trials, changes)].verdict
}

// Returns true if this trial can guide the search: it hasn't been replaced by a repeat, and it
// doesn't split a group that was tied after it.
pub fn is_standing(trials: [Trial], at: Size, groups: Groups) -> Bool {
  require at < trials.size

  find_latest(trials, trials[at].changes) == at and groups.allows(trials[at].changes)
}

pub spec fn is_standing_failure(trials: [Trial], at: Int, groups: Groups) -> Bool {
  0 <= at < trials.size
    and trials[at].verdict is :failed
    and groups.keeps_together(trials[at].changes)
    and every later in at + 1..trials.size { trials[later].changes != trials[at].changes }
}

// Returns the smallest set of whole groups that was seen to fail, and the earliest if there's a
// tie.
pub fn smallest_failing(trials: [Trial], groups: Groups) -> Changes? {
  claim if result is some(changes) {
    was_seen(trials, changes, :failed) and groups.keeps_together(changes)
  }

  // No failure is overlooked, and none is smaller.
  claim every at in 0..trials.size {
    not is_standing_failure(trials, at, groups)
      or (result is some(changes) and count_changes(changes) <= count_changes(trials[at].changes))
  }

  var smallest: Changes? = none
  for at, trial in trials {
    // No failure so far is smaller than the one in hand.
    invariant every earlier in 0..at {
      not is_standing_failure(trials, earlier, groups)
        or (smallest is some(changes)
          and count_changes(changes) <= count_changes(trials[earlier].changes))
    }

    // The one in hand is itself a failure that stands.
    invariant if smallest is some(changes) {
      was_seen(trials, changes, :failed) and groups.keeps_together(changes)
    }

    if trial.verdict is not :failed or not is_standing(trials, at, groups) { continue }
    if smallest is some(best) and count_changes(best) <= count_changes(trial.changes) { continue }
    smallest = trial.changes
  }

  smallest
}

// Counts the sets of changes that have no answer, among those that are `start` and `more` items.
pub spec fn untried(answered: [Trial], start: [Bool], more: Int) -> Int {
  claim 0 <= result <= 1 << max(more, 0)

  if more <= 0 {
    return if is_new(answered, start) { 1 } else { 0 }
  }

  untried(answered, start + [false], more - 1) + untried(answered, start + [true], more - 1)
}

pub proof fn one_less_untried(answered: [Trial], trial: Trial, start: [Bool], more: Int) {
  require more >= 0 and start.size + more == trial.changes.size

  claim untried(answered + [trial], start, more)
    == untried(answered, start, more)
      - if start.is_prefix_of(trial.changes) and is_new(answered, trial.changes) { 1 } else { 0 }

  if more > 0 {
    one_less_untried(answered, trial, start + [false], more - 1)
    one_less_untried(answered, trial, start + [true], more - 1)
  }
}
