// A hunt together with its files. Every change to a hunt goes through here, so that it's saved
// before it's shown, and the trial file follows it.
import ./comparison { Comparison }
import ./copies { Found, is_safe_elsewhere, make_way }
import ./evidence { Evidence }
import ./groups { Changes }
import ./hunt { Hunt, Progress }
import ./places { Cause, Places, with_cause }
import ./search { Step }
import ./storage { read_if_there, save_hunt, was_read, write_configuration }
import ./trials { Verdict }

pub type Desk {
  pub readonly places: Places,
  pub readonly hunt: Hunt,
  // These three follow from the hunt, and are kept because the screen needs them at every key.
  pub readonly step: Step,
  pub readonly suspects: Changes?,
  pub readonly cited: Frozen<List<Evidence>>,
  // Whether the step's changes were put in the trial file. Someone may have edited it since.
  pub readonly is_written: Bool = false,
  // Whether the file for the step's changes doesn't read back as those changes.
  pub readonly is_garbled: Bool,
  // The aliases in that file that have no anchor above them.
  pub readonly lost_aliases: List<Text>,
}
  claim @step == @hunt.step()
  claim @suspects == @hunt.progress().suspects
  claim @cited.value == evidence.behind(@hunt, @step)
  // Every trial has been checked, and so has the result.
  claim @is_garbled == is_garbled(@hunt.comparison.value, @step)
  claim @lost_aliases == lost_aliases(@hunt.comparison.value, @step)
  claim every method {
    @hunt.comparison == old @hunt.comparison and @places == old @places
  }
  claim every method except [move_to, answer] { @hunt == old @hunt }
  // A trial counts as written only once it has been.
  claim every method {
    not @is_written or (old @is_written and @hunt == old @hunt) or @was_put_up()
  }

// Says that the trial file was found to hold the step's changes, or has been given them.
spec fn Desk.was_put_up(self) -> Bool {
  @step.changes() is some(changes)
    and (was_read(@places.trial_file, @hunt.comparison.file_with(changes))
      or write_configuration(
        @places,
        @places.trial_file,
        @hunt.comparison.file_with(changes),
      ) returned _)
}

pub type Trouble =
  | not_saved(Cause)    // Nothing has changed.
  | not_written(Cause)  // The hunt has moved on, and the trial file hasn't.

// This touches no file.
pub fn Desk.new(take places: Places, take current: Hunt) -> Desk {
  claim result.hunt == old current and result.places == old places and not result.is_written

  Progress { step, suspects } = current.progress()
  Desk {
    places,
    is_garbled: is_garbled(current.comparison.value, step),
    lost_aliases: lost_aliases(current.comparison.value, step),
    suspects,
    cited: Frozen.of(evidence.behind(current, step)),
    step,
    hunt: current,
  }
}

fn is_garbled(compared: Comparison, step: Step) -> Bool {
  step.changes() is some(changes) and compared.is_garbled(changes)
}

fn lost_aliases(compared: Comparison, step: Step) -> List<Text> {
  if step.changes() is some(changes) { compared.lost_aliases(changes) } else { [] }
}

// A trial that splits a group can't come up as it was. But a result may rest on its answer, and
// then the set that took that answer over stands in for it.
pub fn Desk.changes_to_repeat(self, trial: Size) -> Changes {
  require trial < @hunt.trials.size

  claim if @hunt.groups.keeps_together(@hunt.trials[trial].changes) {
    result == @hunt.trials[trial].changes
  }

  claim @hunt.comparison.digest_with(result) == @hunt.digests[trial]

  own = @hunt.trials[trial].changes
  if @hunt.groups.allows(own) { return own }
  for item in @cited.value {
    if @hunt.comparison.digest_with(item.changes) == @hunt.digests[trial] { return item.changes }
  }

  own
}

// Saves `next`, makes it the hunt, and writes its trial.
pub fn Desk.move_to(edit self, take next: Hunt) -> Found {
  proved require next.comparison == @hunt.comparison

  // The hunt doesn't move on, and nor does the trial file, until the move is on the disk.
  claim @hunt == if save_hunt(@places, old next) returned _ { old next } else { old @hunt }
  claim identical(@hunt, old next) or identical(@hunt, old @hunt)
  claim (fails :not_saved(_)) == save_hunt failed _
  claim if succeeds { save_hunt returned _ and @hunt == old next }
  claim before Desk.replace_trial_file(_, _) { save_hunt returned _ }
  claim if succeeds { @is_written == (@step.changes() is not none) }

  with_cause(() => save_hunt(@places, next)) catch cause { fail Trouble.not_saved(cause) }

  previous = @step.changes()
  self = Desk.new(@places, next)
  @put_up_trial(previous)
}

pub fn Desk.answer(edit self, verdict: Verdict) -> Found {
  require @step is :ask(_) and @is_written

  claim @hunt == old @hunt or save_hunt(current: @hunt) returned _
  claim succeeds == Desk.move_to returned _
  claim if fails :not_saved(_) {
    @hunt == old @hunt
  } else {
    @hunt.is_answer_to(old @hunt, verdict)
  }

  var next = @hunt
  next.answer(verdict)
  @move_to(next)
}

pub fn Desk.write_again(edit self) -> Found { @put_up_trial(none) }

fn Desk.put_up_trial(edit self, previous: Changes?) -> Found {
  with_cause(() => @replace_trial_file(previous)) catch cause { fail Trouble.not_written(cause) }
}

// Returns true if the trial file is exactly what the step calls for.
pub fn Desk.is_trial_file_intact(self) -> Bool {
  claim if succeeds {
    result
      == (@step.changes() is some(changes)
        and was_read(@places.trial_file, @hunt.comparison.file_with(changes)))
  }

  changes = @step.changes() else return false
  read_if_there(@places.trial_file) == @hunt.comparison.file_with(changes)
}

// `previous` is the trial that was up before, which may have had no answer.
fn Desk.replace_trial_file(edit self, previous: Changes?) -> Found {
  claim if succeeds and @step.changes() is not none { @is_written and @was_put_up() }

  // A run that has lost its folder writes nothing.
  claim before write_configuration(at, _, _) { at.was_found_locked() }
  claim before copies.keep_copy(at, _) { at.was_found_locked() }

  // No write reaches a configuration, the saved hunt or a kept copy, however the links have
  // changed.
  claim before write_configuration(at, to, _) {
    to == at.trial_file and Places.check_trial_file(at) returned _ and at.was_found_overwritable(to)
  }

  // Nothing that the trial file held is lost.
  claim before write_configuration(_, _, _) {
    last read_if_there((old self).places.trial_file) returned existing and match existing {
      some(contents) => is_safe_elsewhere((old self).places, (old self).hunt, contents, previous)
      none => true
    }
  }

  changes = @step.changes() else return :same
  wanted = @hunt.comparison.file_with(changes)
  @places.check_folder()
  found = make_way(@places, @hunt, @places.trial_file, wanted, previous)
  if found is not :same { write_configuration(@places, @places.trial_file, wanted) }
  @is_written = true
  found
}
