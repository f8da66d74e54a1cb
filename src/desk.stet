// A hunt together with its files. Every change to a hunt goes through here, so that it's saved
// before it's shown, and the trial file follows it.
import io
import ./comparison { Comparison }
import ./hunt { Hunt }
import ./saved { SavedHunt }
import ./search { Step }
import ./trials { Trial, Verdict }

pub data Places {
  trial_file: Path,
  folder: Path,
  // Whether a trial file that has to be created is for its owner alone.
  is_private: Bool = false,
}

pub fn Places.hunt_file(self) -> Path { "{@folder}/hunt.json" }

// Returns none if no hunt has been saved there.
pub fn Places.load(self) -> SavedHunt? { saved.decode(try read_if_there(@hunt_file())) }

fn read_if_there(path: Path) -> List<u8>? {
  io.read(path) catch io.Error { reason: :missing, .. } { return none }
}

pub type Desk {
  pub readonly places: Places,
  pub readonly comparison: Frozen<Comparison>,
  pub readonly hunt: Hunt,
  // The hunt's step, which is kept because the screen needs it at every key.
  pub readonly step: Step,
  // Whether the step's changes were put in the trial file. Someone may have edited it since.
  pub readonly is_written: Bool = false,
}
  claim @step == @hunt.step()
  claim every method except [move_to, answer] { @hunt == old @hunt }

pub type Trouble =
  | not_saved(io.Error)    // Nothing has changed.
  | not_written(io.Error)  // The hunt has moved on, and the trial file hasn't.

// What a write found in the trial file. If this hunt couldn't make that again, it's `kept` in a
// file of that name in the hunt's folder.
pub type Found = same | replaced | kept(Text)

// This touches no file.
pub fn Desk.new(take places: Places, take compared: Comparison, take current: Hunt) -> Desk {
  require current.groups.difference_count() == compared.differences.size

  Desk { places, comparison: Frozen.of(compared), step: current.step(), hunt: current }
}

// Saves `next`, makes it the hunt, and writes its trial.
pub fn Desk.move_to(edit self, take next: Hunt) -> Found {
  // The hunt doesn't move on, and nor does the trial file, until the move is on the disk.
  claim @hunt == old @hunt or save_hunt(current: @hunt) returned _
  claim if succeeds { @hunt == old next }
  claim before Desk.replace_trial_file(_, _) { save_hunt returned _ }

  save_hunt(@places, @comparison.value, next) catch e { fail Trouble.not_saved(e) }
  previous = @step.changes().map(changes => @comparison.file_with(changes))
  self = Desk { ..self, step: next.step(), hunt: next, is_written: false }
  @replace_trial_file(previous) catch e { fail Trouble.not_written(e) }
}

fn save_hunt(places: Places, compared: Comparison, current: Hunt) {
  claim if succeeds { io.save returned _ }

  io.save(places.hunt_file(), saved.encode(compared, current))
}

pub fn Desk.answer(edit self, verdict: Verdict) -> Found {
  require @step is :ask(_) and @is_written

  claim @hunt == old @hunt or save_hunt(current: @hunt) returned _
  claim if succeeds {
    (old @step) is :ask(question)
      and @hunt.trials == (old @hunt).trials + [Trial { changes: question.changes, verdict }]
  }

  var next = @hunt
  next.answer(verdict)
  @move_to(next)
}

pub fn Desk.write_again(edit self) -> Found {
  @replace_trial_file(none) catch e { fail Trouble.not_written(e) }
}

// Returns true if the trial file is exactly what the step calls for.
pub fn Desk.is_trial_file_intact(self) -> Bool {
  changes = @step.changes() else return false
  read_if_there(@places.trial_file) == @comparison.file_with(changes)
}

// `previous` is the trial that was up before, which may have had no answer.
fn Desk.replace_trial_file(edit self, previous: List<u8>?) -> Found {
  wanted = @comparison.file_with(@step.changes() else return :same)
  existing = read_if_there(@places.trial_file)
  var found: Found = if existing == wanted { :same } else { :replaced }
  if existing is some(contents)
      and found is :replaced
      and existing != previous
      and not @can_rebuild(contents) {
    name = "replaced-{comparison.digest(contents)[..12]}"
    io.save_private("{@places.folder}/{name}", contents)
    found = :kept(name)
  }

  if existing is none and @places.is_private {
    io.save_private(@places.trial_file, wanted)
  } else if found is not :same {
    io.save(@places.trial_file, wanted)
  }

  @is_written = true
  found
}

fn Desk.can_rebuild(self, contents: [u8]) -> Bool {
  digest = comparison.digest(contents)
  digest == @comparison.working_digest
    or digest == @comparison.broken_digest
    or @hunt.trials.any(trial => @comparison.file_with(trial.changes) == contents)
}
