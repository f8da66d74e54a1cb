// A hunt: the differences, their groups, the answers so far, and a trial that the user has asked to
// repeat.
import ./comparison { Comparison }
import ./groups { Changes, Groups }
import ./search { Question, Step }
import ./trials { Trial, Verdict, is_new, verdict_on }

pub type Hunt {
  pub readonly comparison: Frozen<Comparison>,
  pub readonly groups: Groups,
  pub readonly trials: List<Trial> = [],
  pub readonly repeat: Changes? = none,
}
  claim @groups.leaders.size == @comparison.differences.size
  claim every trial in @trials { trial.changes.size == @groups.leaders.size }
  claim if @repeat is some(changes) {
    @groups.keeps_together(changes) and not is_new(@trials, changes)
  }
  claim every method { @comparison == old @comparison }
  // Only the user's own request changes the groups.
  claim every method except [regroup] { @groups == old @groups }
  // Only the user's own request brings back a trial.
  claim every method except [ask_again, undo] { @repeat is none or @repeat == old @repeat }
  // Nothing else adds, alters or takes away an answer.
  claim every method except [answer, undo] { @trials == old @trials }

// `past` has the answers from an earlier run.
pub fn Hunt.new(take compared: Comparison, take tied: Groups, take past: List<Trial> = []) -> Hunt {
  require tied.leaders.size == compared.differences.size
  require every trial in past { trial.changes.size == tied.leaders.size }

  claim result.repeat is none and result.trials == old past and result.groups == old tied
  claim result.comparison.value == old compared

  Hunt { comparison: Frozen.of(compared), groups: tied, trials: past }
}

pub fn Hunt.step(self) -> Step {
  claim if result is :ask(question) {
    @groups.keeps_together(question.changes)
      and (is_new(@trials, question.changes) or @repeat == question.changes)
  }

  claim if @repeat is none { result == search.next_step(@trials, @groups) }
  claim if @repeat is some(changes) { result is :ask(question) and question.changes == changes }

  if @repeat is some(changes) { return :ask(Question { changes, purpose: :repeat }) }
  search.next_step(@trials, @groups)
}

// Says that this is `earlier` with one more answer, which is to the trial that it asked about.
pub spec fn Hunt.is_answer_to(self, earlier: Hunt, verdict: Verdict) -> Bool {
  earlier.step() is :ask(question)
    and @trials == earlier.trials + [Trial { changes: question.changes, verdict }]
    and @groups == earlier.groups
    and @repeat is none
}

// Records the verdict on the trial that `step` asks for. There has to be one.
pub fn Hunt.answer(edit self, verdict: Verdict) {
  claim @is_answer_to(old self, verdict)

  :ask(question) = @step() else panic("the hunt is over, so there's nothing to answer")
  @trials.push(Trial { changes: question.changes, verdict })
  @repeat = none
}

// Takes back the last answer. If that was to a repeat, the repeat is open again.
pub fn Hunt.undo(edit self) {
  claim @trials == (old @trials).first_items(max((old @trials).size - 1, 0))
  claim @repeat
    == if (old @trials).last() is some(last)
        and not is_new(@trials, last.changes)
        and @groups.keeps_together(last.changes) {
          some(last.changes)
        } else {
          none
        }

  // An undo brings back no trial but the one whose answer it took back.
  claim if @step() is :ask(question) {
    is_new(old @trials, question.changes)
      or ((old @trials).last() is some(last) and last.changes == question.changes)
  }

  last = @trials.pop() else return
  was_repeat = verdict_on(@trials, last.changes) is not none
  @repeat = if was_repeat and @groups.allows(last.changes) { last.changes } else { none }
}

pub data SplitsGroup {}

// Makes an earlier trial the next one, unless it would split settings that have since been tied.
pub fn Hunt.ask_again(edit self, at: Size) {
  require at < @trials.size

  claim succeeds == @groups.keeps_together(@trials[at].changes)
  claim @repeat == if succeeds { some(@trials[at].changes) } else { old @repeat }

  if not @groups.allows(@trials[at].changes) { fail SplitsGroup {} }
  @repeat = @trials[at].changes
}

pub fn Hunt.cancel_repeat(edit self) {
  claim @repeat is none

  @repeat = none
}

// Says that this is `earlier`, with perhaps more settings tied.
pub spec fn Hunt.carries_on(self, earlier: Hunt) -> Bool {
  @trials == earlier.trials
    and @groups.includes(earlier.groups)
    and @repeat
      == if earlier.repeat is some(changes) and @groups.keeps_together(changes) {
        some(changes)
      } else {
        none
      }
}

// Keeps every answer. Those that split one of the new groups no longer guide the search.
pub fn Hunt.regroup(edit self, take tied: Groups) {
  require tied.leaders.size == @groups.leaders.size

  claim @groups == old tied
  claim if (old @repeat) is some(changes) and @groups.keeps_together(changes) { @repeat == changes }

  if @repeat is some(changes) and not tied.allows(changes) { @repeat = none }
  @groups = tied
}

// An undo straight after an answer puts the hunt back just as it was.
pub fn undo_reverses_an_answer(earlier: Hunt, verdict: Verdict) -> Bool {
  require earlier.step() is :ask(_)

  claim result

  var later = copy earlier
  later.answer(verdict)
  later.undo()
  later == earlier
}
