// Delta debugging. The next step is worked out from the groups and the answers alone, so there's no
// position to save, and undoing an answer or tying two settings can't leave the search out of step.
import ./groups { Changes, Groups, count_changes }
import ./trials {
  Trial, is_new, is_standing, is_standing_failure, smallest_failing, verdict_on, was_seen,
}

// Why a trial is asked for. The suspects are the smallest set of changes that was seen to fail.
pub type Purpose =
  | check_broken
  | check_working
  | part        // one part of the suspects
  | complement  // the suspects without one part
  | removal     // the suspects without one group
  | repeat      // the user asked for it

// `settled` counts the splits of the suspects that come before this one, and need no trial.
pub data Question { changes: Changes, purpose: Purpose, settled: Size = 0 }

pub type Outcome =
  | minimal(Changes)
  | unconfirmed(Changes)  // It fails, but removing one of its groups wasn't seen to work.
  | not_reproduced        // No trial failed, not even the one with every change.
  | working_fails

pub type Step = ask(Question) | done(Outcome)

// Returns the changes to try, or those that the hunt has ended with.
pub fn Step.changes(self) -> Changes? {
  claim if self is :ask(question) { result == question.changes }
  claim if self is :done(:minimal(found) | :unconfirmed(found)) { result == found }

  match self {
    :ask(question) => question.changes
    :done(:minimal(found) | :unconfirmed(found)) => found
    :done(:not_reproduced | :working_fails) => none
  }
}

// To save time, `settled` may be that of the last question, if its answer left the same suspects.
pub fn next_step(trials: [Trial], groups: Groups, settled: Size = 0) -> Step {
  claim terminates
  claim if result is :ask(question) {
    groups.keeps_together(question.changes) and is_new(trials, question.changes)
  }

  claim if result is :done(:minimal(found)) {
    fails_whole(trials, groups, found) and each_removal_worked(trials, groups, found)
  }

  // The search doesn't give up while there's a removal to try, or deny a result that it has shown.
  claim if result is :done(:unconfirmed(found)) {
    fails_whole(trials, groups, found)
      and each_removal_was_tried(trials, groups, found)
      and not each_removal_worked(trials, groups, found)
  }

  // It ends without a result only if nothing failed, or if the working configuration did.
  claim if result is :done(:not_reproduced) {
    not trials.is_empty()
      and every at in 0..trials.size { not is_standing_failure(trials, at, groups) }
  }

  claim if result is :done(:working_fails) {
    any trial in trials { trial.verdict is :failed and not trial.changes.has(true) }
  }

  suspects = smallest_failing(trials, groups) else {
    everything = List.filled(groups.difference_count(), true)
    if verdict_on(trials, everything) is not none { return :done(:not_reproduced) }
    return :ask(Question { changes: everything, purpose: :check_broken })
  }

  if count_changes(suspects) == 0 { return :done(:working_fails) }

  nothing = List.filled(groups.difference_count(), false)
  if verdict_on(trials, nothing) is none {
    return :ask(Question { changes: nothing, purpose: :check_working })
  }

  if next_split(trials, groups, suspects, settled) is some(question) { return :ask(question) }
  confirm(trials, groups, suspects)
}

spec fn fails_whole(trials: [Trial], groups: Groups, changes: [Bool]) -> Bool {
  groups.keeps_together(changes) and was_seen(trials, changes, :failed)
}

spec fn each_removal_worked(trials: [Trial], groups: Groups, changes: [Bool]) -> Bool {
  every at in 0..changes.size {
    not changes[at] or was_seen(trials, without_group(changes, groups, groups.leaders[at]), :worked)
  }
}

spec fn each_removal_was_tried(trials: [Trial], groups: Groups, changes: [Bool]) -> Bool {
  every at in 0..changes.size {
    not changes[at] or not is_new(trials, without_group(changes, groups, groups.leaders[at]))
  }
}

pub fn without_group(changes: [Bool], groups: Groups, leader: Size) -> Changes {
  require changes.size == groups.leaders.size

  claim result.size == changes.size
  claim every at in 0..changes.size { result[at] == (changes[at] and groups.leaders[at] != leader) }

  List.filled_by(changes.size, at => changes[at] and groups.leaders[at] != leader)
}

// Asks for each removal that hasn't been answered, and then says what they show. Nothing is
// inferred here, since a change can hide another's effect.
fn confirm(trials: [Trial], groups: Groups, suspects: [Bool]) -> Step {
  proved require fails_whole(trials, groups, suspects)

  leaders = groups.leaders_in(suspects)
  for leader in leaders {
    changes = without_group(suspects, groups, leader)
    if verdict_on(trials, changes) is none { return :ask(Question { changes, purpose: :removal }) }
  }

  if leaders.all(leader => verdict_on(trials, without_group(suspects, groups, leader)) == :worked) {
    :done(:minimal(suspects))
  } else {
    :done(:unconfirmed(suspects))
  }
}

// Cuts the differences into 2, 4, 8 and more parts, and returns the first part of the suspects, or
// complement of one, that's worth a trial. The cuts don't move as the suspects shrink, so the
// coarse ones stay settled by the answers that they've had.
fn next_split(trials: [Trial], groups: Groups, suspects: [Bool], settled: Size) -> Question? {
  proved require groups.keeps_together(suspects)

  claim if result is some(question) {
    groups.keeps_together(question.changes) and is_new(trials, question.changes)
  }

  count = groups.difference_count()
  var part_count = 1, passed = 0
  while part_count < count {
    part_count *= 2
    part_of = groups.leaders.map(leader => leader * part_count / count)
    var parts = groups.leaders_in(suspects).map(leader => part_of[leader])
    parts.dedup()

    for purpose in [Purpose.part, Purpose.complement] {
      for chosen in parts {
        passed += 1
        if passed <= settled { continue }
        changes = List.filled_by(
          count,
          at => suspects[at] and (part_of[at] == chosen) == (purpose is :part),
        )
        if verdict_on(trials, changes) is none
            and not is_unpromising(trials, groups, suspects, changes) {
          return Question { changes, purpose, settled: passed - 1 }
        }
      }
    }
  }

  none
}

// A trial by hand is slow, so the splits pass over changes that all worked as part of a larger
// trial, and those that were unclear with only some cleared changes added.
fn is_unpromising(trials: [Trial], groups: Groups, suspects: [Bool], changes: [Bool]) -> Bool {
  for at, trial in trials {
    is_covered = match trial.verdict {
      :worked => every i, is_changed in changes { trial.changes[i] or not is_changed }
      :unclear => every i, is_changed in changes {
        is_changed == (trial.changes[i] and suspects[i])
      }
      :failed => false
    }

    if is_covered and is_standing(trials, at, groups) { return true }
  }

  false
}
