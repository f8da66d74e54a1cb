// A hunt: the differences, their groups, the answers so far, and a trial that the user has asked to
// repeat. Two sets of changes that make the same file are one trial.
import ./comparison { Comparison }
import ./groups { Changes, Groups }
import ./search { Question, Step, without_group }
import ./trials {
  Trial, Verdict, find_latest, is_new, one_less_untried, smallest_failing, untried, was_seen,
}

pub type Hunt {
  pub readonly comparison: Frozen<Comparison>,
  pub readonly groups: Groups,
  pub readonly trials: List<Trial> = [],
  // The digest of each trial's file.
  pub readonly digests: List<Text> = [],
  pub readonly repeat: Changes? = none,
}
  claim @groups.leaders.size == @comparison.differences.size
  claim every trial in @trials { trial.changes.size == @groups.leaders.size }
  claim @digests.size == @trials.size
  claim every at, trial in @trials { @comparison.makes(trial.changes, @digests[at]) }
  claim if @repeat is some(changes) { @groups.keeps_together(changes) and @was_tested(changes) }
  claim every method { @comparison == old @comparison }
  // Only the user's own request changes the groups.
  claim every method except [regroup] { @groups == old @groups }
  // Only the user's own request brings back a trial.
  claim every method except [ask_again, undo] { @repeat is none or @repeat == old @repeat }
  // Nothing else adds, alters or takes away an answer.
  claim every method except [answer, undo] { @trials == old @trials }

// `past` has the answers from an earlier run.
pub fn Hunt.new(take compared: Comparison, take tied: Groups, take past: List<Trial> = []) -> Hunt {
  require tied.leaders.size == compared.differences.size
  require every trial in past { trial.changes.size == tied.leaders.size }

  claim result.repeat is none and result.trials == old past and result.groups == old tied
  claim result.comparison.value == old compared

  digests = past.map(trial => compared.digest_with(trial.changes))
  Hunt { comparison: Frozen.of(compared), groups: tied, trials: past, digests }
}

// Says that some trial had the file that these changes make.
pub spec fn Hunt.was_tested(self, changes: [Bool]) -> Bool {
  any digest in @digests { @comparison.makes(changes, digest) }
}

// Says that the last trial of the file that these changes make had this verdict.
pub spec fn Hunt.saw(self, changes: [Bool], verdict: Verdict) -> Bool {
  opaque
  any at in 0..@trials.size {
    @comparison.makes(changes, @digests[at])
      and is_last(@digests, at, @digests[at])
      and @trials[at].verdict == verdict
  }
}

// Returns the position of the trial whose answer stands for the file that these changes make.
pub fn Hunt.find_tested(self, changes: [Bool]) -> Size? {
  find_last(@digests, @comparison.digest_with(changes))
}

// Returns the position of the latest trial of the same file as this one.
pub fn Hunt.latest_of(self, at: Size) -> Size {
  find_last(@digests, @digests[at]) else panic("a trial has its own file")
}

fn find_last(digests: [Text], digest: Str) -> Size? {
  claim (result is none) == every other in digests { other != digest }
  claim if result is some(at) { is_last(digests, at, digest) }

  digests.find_last_where(other => other == digest)
}

spec fn is_last(digests: [Text], at: Int, digest: [u8]) -> Bool {
  0 <= at < digests.size
    and digests[at] == digest
    and every later in at + 1..digests.size { digests[later] != digest }
}

// Returns the latest answer for the file that these changes make, whichever changes made it then.
fn Hunt.verdict_on(self, changes: [Bool]) -> Verdict? {
  claim (result is none) == not @was_tested(changes)
  claim if result is some(verdict) { @saw(changes, verdict) }

  @trials[try @find_tested(changes)].verdict
}

// The suspects are the smallest set of changes whose file was seen to fail.
pub data Progress { step: Step, suspects: Changes? }

// Runs the search until it ends, or asks about a file that hasn't been tested. The answers that it
// takes over on the way are never stored, so they follow any undo or repeat.
fn Hunt.search(self) -> Progress {
  claim terminates
  claim if result.step is :ask(question) {
    @groups.keeps_together(question.changes)
      and is_new(@trials, question.changes)
      and not @was_tested(question.changes)
  }

  claim if result.step is :done(:minimal(found) | :unconfirmed(found)) {
    @groups.keeps_together(found) and @saw(found, :failed)
  }

  claim if result.step is :done(:minimal(found)) {
    every at in 0..found.size {
      not found[at] or @saw(without_group(found, @groups, @groups.leaders[at]), :worked)
    }
  }

  claim if result.step is :done(:unconfirmed(found)) {
    (every at in 0..found.size {
      not found[at] or @was_tested(without_group(found, @groups, @groups.leaders[at]))
    })
      and any at in 0..found.size {
        found[at] and not @saw(without_group(found, @groups, @groups.leaders[at]), :worked)
      }
  }

  // It ends without a result only if no failure stands, or if the working file's does.
  claim if result.step is :done(:not_reproduced) {
    not @trials.is_empty() and every trial in @trials {
      not @groups.keeps_together(trial.changes) or not @saw(trial.changes, :failed)
    }
  }

  claim if result.step is :done(:working_fails) {
    @saw(List.filled(@groups.leaders.size, false), :failed)
  }

  var known = List.filled_by(@trials.size, at => Trial {
    changes: @trials[at].changes,
    verdict: @trials[@latest_of(at)].verdict,
  })

  var settled: Size = 0
  loop {
    invariant known.size >= @trials.size
    invariant every at, trial in @trials { known[at].changes == trial.changes }
    invariant every trial in known {
      trial.changes.size == @groups.leaders.size and @saw(trial.changes, trial.verdict)
    }

    decreases untried(known, [], @groups.leaders.size)

    step = search.next_step(known, @groups, settled)
    if step is :ask(question) and @verdict_on(question.changes) is some(verdict) {
      taken_over = Trial { changes: question.changes, verdict }
      proof one_less_untried(known, taken_over, [], @groups.leaders.size)
      known.push(taken_over)
      settled = if verdict is :failed { 0 } else { question.settled }
    } else {
      proof @agrees_with(known)
      return Progress { step, suspects: smallest_failing(known, @groups) }
    }
  }
}

// What the search is told of a set of changes is the only verdict that stands for its file.
proof fn Hunt.agrees_with(self, known: List<Trial>) {
  require every trial in known { @saw(trial.changes, trial.verdict) }

  claim every trial in known {
    was_seen(known, trial.changes, trial.verdict) and @was_tested(trial.changes)
  }

  claim every trial in known {
    every verdict: Verdict { not @saw(trial.changes, verdict) or verdict == trial.verdict }
  }

  prove every trial in known {
    find_latest(known, trial.changes) is some(at) and known[at].verdict == trial.verdict
  }
}

// An open repeat comes before whatever the search would do.
pub fn Hunt.progress(self) -> Progress {
  searched = @search()
  changes = @repeat else return searched
  Progress { ..searched, step: :ask(Question { changes, purpose: :repeat }) }
}

pub fn Hunt.step(self) -> Step {
  claim if result is :ask(question) {
    @groups.keeps_together(question.changes)
      and (is_new(@trials, question.changes) or @repeat == question.changes)
      and (not @was_tested(question.changes) or @repeat == question.changes)
  }

  // Nobody is asked about the same bytes twice, unless they asked to be.
  claim if result is :ask(question) and @repeat is none {
    every trial in @trials {
      @comparison.file_with(trial.changes) != @comparison.file_with(question.changes)
    }
  }

  claim if @repeat is none { result == @search().step }
  claim if @repeat is some(changes) { result is :ask(question) and question.changes == changes }

  @progress().step
}

// Says that this is `earlier` with one more answer, which is to the trial that it asked about.
pub spec fn Hunt.is_answer_to(self, earlier: Hunt, verdict: Verdict) -> Bool {
  earlier.step() is :ask(question)
    and @trials == earlier.trials + [Trial { changes: question.changes, verdict }]
    and @groups == earlier.groups
    and @repeat is none
}

// Records the verdict on the trial that `step` asks for. There has to be one.
pub fn Hunt.answer(edit self, verdict: Verdict) {
  claim @is_answer_to(old self, verdict)

  :ask(question) = @step() else panic("the hunt is over, so there's nothing to answer")
  @digests.push(@comparison.digest_with(question.changes))
  @trials.push(Trial { changes: question.changes, verdict })
  @repeat = none
}

// Takes back the last answer. If that was to a repeat, the repeat is open again.
pub fn Hunt.undo(edit self) {
  claim @trials == (old @trials).first_items(max((old @trials).size - 1, 0))
  claim @repeat
    == if (old @trials).last() is some(last)
        and @was_tested(last.changes)
        and @groups.keeps_together(last.changes) {
          some(last.changes)
        } else {
          none
        }

  last = @trials.pop() else return
  digest = @digests.remove(@trials.size)
  was_repeat = @digests.has(digest)
  @repeat = if was_repeat and @groups.allows(last.changes) { last.changes } else { none }
}

pub type Unrepeatable = splits_group | untested

// Makes these changes the next trial, if their file has been tested and they keep to the groups.
pub fn Hunt.ask_again(edit self, changes: [Bool]) {
  require changes.size == @groups.leaders.size

  claim succeeds == (@groups.keeps_together(changes) and @was_tested(changes))
  claim if succeeds { @repeat == changes } else { @repeat == old @repeat }

  if not @groups.allows(changes) { fail Unrepeatable.splits_group }
  if @find_tested(changes) is none { fail Unrepeatable.untested }
  @repeat = changes
}

pub fn Hunt.cancel_repeat(edit self) {
  claim @repeat is none

  @repeat = none
}

// Says that this is `earlier`, with perhaps more settings tied.
pub spec fn Hunt.carries_on(self, earlier: Hunt) -> Bool {
  @trials == earlier.trials
    and @groups.includes(earlier.groups)
    and @repeat
      == if earlier.repeat is some(changes) and @groups.keeps_together(changes) {
        some(changes)
      } else {
        none
      }
}

// Keeps every answer. Those that split one of the new groups no longer guide the search.
pub fn Hunt.regroup(edit self, take tied: Groups) {
  require tied.leaders.size == @groups.leaders.size

  claim @groups == old tied
  claim if (old @repeat) is some(changes) and @groups.keeps_together(changes) { @repeat == changes }

  if @repeat is some(changes) and not tied.allows(changes) { @repeat = none }
  @groups = tied
}

// An undo straight after an answer puts the hunt back just as it was.
pub fn undo_reverses_an_answer(earlier: Hunt, verdict: Verdict) -> Bool {
  require earlier.step() is :ask(_)

  claim result

  var later = copy earlier
  later.answer(verdict)
  later.undo()
  later == earlier
}

// An undo brings back no file but the one whose answer it took back.
pub fn step_after_undo(earlier: Hunt) -> Step {
  claim if result is :ask(question) {
    every tested in earlier.digests {
      not earlier.comparison.makes(question.changes, tested) or earlier.digests.last() == tested
    }
  }

  var later = copy earlier
  later.undo()
  later.step()
}
