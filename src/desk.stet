// A hunt together with its files. Every change to a hunt goes through here, so that it's saved
// before it's shown, and the trial file follows it.
import file_details
import io
import ./comparison { Comparison }
import ./evidence { Evidence }
import ./groups { Changes }
import ./hunt { Hunt, Progress }
import ./saved { SavedHunt }
import ./search { Step }
import ./trials { Verdict }

pub data Places {
  working: Path,
  broken: Path,
  trial_file: Path,
  folder: Path,
  // Whether a trial file or a fixed file that has to be created is for its owner alone.
  is_private: Bool = false,
  // The folder that this run has locked. Another may since have taken its name.
  locked: FolderId? = none,
}

pub data FolderId { device: Int, inode: Int }

// The lock keeps the folder open, so no other can be given its id for as long as that lasts.
pub fn Places.lock(edit self) -> io.Lock {
  lock = io.lock("{@folder}/", 0s)
  details = file_details.metadata_of(lock.file)
  @locked = FolderId { device: details.device, inode: details.inode }
  lock
}

// Why a file couldn't be saved or checked. Only a lost folder isn't worth another try.
pub type Cause = lost_folder | other(Text)

pub Cause is Shown {
  fn text(self) -> Text {
    match self {
      :lost_folder => "the hunt's folder has been removed, moved or replaced"
      :other(reason) => reason
    }
  }
}

// Turns any failure of the work into a Cause.
pub fn with_cause<T>(work: fn() -> T fails Cause | Unfit | io.Error) -> T {
  work() catch e {
    fail if e is Cause(cause) { cause } else { Cause.other("{e}") }
  }
}

// Says that the folder's name was found to lead to the folder that's locked.
pub spec fn Places.was_found_locked(self) -> Bool {
  any io.stat(path) returned found {
    path == @folder
      and found is some(now)
      and @locked == FolderId { device: now.device, inode: now.inode }
  }
}

// Once the name leads elsewhere, another run may have a hunt there, and may own the trial file.
pub fn Places.check_folder(self) {
  claim if succeeds { @was_found_locked() }

  now = io.stat(@folder) else fail Cause.lost_folder
  if @locked != (FolderId { device: now.device, inode: now.inode }) { fail Cause.lost_folder }
}

pub fn Places.hunt_file(self) -> Path { "{@folder}/hunt.json" }

// In the hunt's folder, this begins the name of each copy of what the trial file held.
const copy_prefix = "replaced-"

fn Places.copy_file(self, name: Str) -> Path { "{@folder}/{name}" }

// Says that this file was found not to be any of the kept copies.
spec fn Places.was_no_copy(self, file: Path) -> Bool {
  (any io.list_names(listed) returned names {
    listed == @folder and every name in names {
      not name.starts_with(copy_prefix) or io.is_same_file(file, @copy_file(name)) returned false
    }
  })
    or any io.list_names(listed) failed problem { listed == @folder and problem.reason is :missing }
}

fn Places.is_kept_copy(self, file: Path) -> Bool {
  claim if succeeds and not result { @was_no_copy(file) }

  // A new hunt has no folder yet.
  names = io.list_names(@folder) catch io.Error { reason: :missing, .. } { return false }
  for at, name in names {
    invariant every done in names[..at] {
      not done.starts_with(copy_prefix) or io.is_same_file(file, @copy_file(done)) returned false
    }

    if name.starts_with(copy_prefix) and io.is_same_file(file, @copy_file(name)) { return true }
  }

  false
}

// The two files that the user names to be overwritten.
pub type Output = trial | fix

pub type Unfit = needed(Output) | kept_copy(Output) | not_ordinary | in_use

pub Unfit is Shown {
  fn text(self) -> Text {
    match self {
      :needed(:trial) => "TRIAL is overwritten, so it can't be WORKING, BROKEN or hunt.json"
      :needed(:fix) => "FILE is overwritten, so it can't be WORKING, BROKEN or hunt.json"
      :kept_copy(:trial) => "TRIAL is overwritten, so it can't be a copy that the hunt has kept"
      :kept_copy(:fix) => "FILE is overwritten, so it can't be a copy that was kept of TRIAL"
      :not_ordinary => "TRIAL has to be an ordinary file"
      :in_use => "FILE can't be TRIAL while the hunt is open"
    }
  }
}

// Says that this file was found not to be a configuration, the saved hunt or a kept copy.
pub spec fn Places.was_found_overwritable(self, file: Path) -> Bool {
  @was_no_copy(file) and every other in [@working, @broken, @hunt_file()] {
    io.is_same_file(file, other) returned false
  }
}

// Fails if the file, wherever it leads just now, is one that the hunt must never overwrite.
pub fn Places.check_overwritable(self, file: Path, output: Output) {
  claim if succeeds { @was_found_overwritable(file) }

  for other in [@working, @broken, @hunt_file()] {
    if io.is_same_file(file, other) { fail Unfit.needed(output) }
  }

  if @is_kept_copy(file) { fail Unfit.kept_copy(output) }
}

// Fails unless the trial file is safe to read and overwrite.
pub fn Places.check_trial_file(self) {
  claim if succeeds { @was_found_overwritable(@trial_file) }

  // Reading a pipe or a device, to keep what it holds, might never end.
  if io.stat(@trial_file) is some(existing) and existing.kind is not :file {
    fail Unfit.not_ordinary
  }

  @check_overwritable(@trial_file, :trial)

  // The saved hunt may not exist yet, and `is_within` compares paths even then.
  if io.is_within(@trial_file, @hunt_file()) { fail Unfit.needed(:trial) }
}

// `is_within` compares the paths even if the trial file is missing, or is just being replaced.
fn Places.is_trial_file(self, file: Path) -> Bool {
  io.is_same_file(file, @trial_file) or io.is_within(file, @trial_file)
}

// Returns none if no hunt has been saved there.
pub fn Places.load(self) -> SavedHunt? {
  claim if succeeds {
    any read_if_there(path) returned found {
      path == @hunt_file() and match found {
        some(bytes) => result == saved.decode(bytes)
        none => result is none
      }
    }
  }

  saved.decode(try read_if_there(@hunt_file()))
}

// A file that can't be read isn't taken for a missing one, which would then be overwritten.
fn read_if_there(path: Path) -> List<u8>? {
  claim if succeeds {
    match result {
      some(contents) => any io.read(from, _) returned bytes { from == path and bytes == contents }
      none => any io.read(from, _) failed problem { from == path and problem.reason is :missing }
    }
  }

  io.read(path) catch io.Error { reason: :missing, .. } { return none }
}

spec fn was_read(path: Path, contents: [u8]) -> Bool {
  any read_if_there(from) returned found {
    from == path and found is some(bytes) and bytes == contents
  }
}

pub type Desk {
  pub readonly places: Places,
  pub readonly hunt: Hunt,
  // These three follow from the hunt, and are kept because the screen needs them at every key.
  pub readonly step: Step,
  pub readonly suspects: Changes?,
  pub readonly cited: Frozen<List<Evidence>>,
  // Whether the step's changes were put in the trial file. Someone may have edited it since.
  pub readonly is_written: Bool = false,
  // Whether the file for the step's changes doesn't read back as those changes.
  pub readonly is_garbled: Bool,
  // The aliases in that file that have no anchor above them.
  pub readonly lost_aliases: List<Text>,
}
  claim @step == @hunt.step()
  claim @suspects == @hunt.progress().suspects
  claim @cited.value == evidence.behind(@hunt, @step)
  // Every trial has been checked, and so has the result.
  claim @is_garbled == is_garbled(@hunt.comparison.value, @step)
  claim @lost_aliases == lost_aliases(@hunt.comparison.value, @step)
  claim every method {
    @hunt.comparison == old @hunt.comparison and @places == old @places
  }
  claim every method except [move_to, answer] { @hunt == old @hunt }
  // A trial counts as written only once it has been.
  claim every method {
    not @is_written or (old @is_written and @hunt == old @hunt) or @was_put_up()
  }

// Says that the trial file was found to hold the step's changes, or has been given them.
spec fn Desk.was_put_up(self) -> Bool {
  @step.changes() is some(changes)
    and (was_read(@places.trial_file, @hunt.comparison.file_with(changes))
      or write_configuration(
        @places,
        @places.trial_file,
        @hunt.comparison.file_with(changes),
      ) returned _)
}

pub type Trouble =
  | not_saved(Cause)    // Nothing has changed.
  | not_written(Cause)  // The hunt has moved on, and the trial file hasn't.

// What a write found in the trial file. If this hunt couldn't make that again, it's `kept` in a
// file of that name in the hunt's folder.
pub type Found = same | replaced | kept(Text)

// This touches no file.
pub fn Desk.new(take places: Places, take current: Hunt) -> Desk {
  claim result.hunt == old current and result.places == old places and not result.is_written

  Progress { step, suspects } = current.progress()
  Desk {
    places,
    is_garbled: is_garbled(current.comparison.value, step),
    lost_aliases: lost_aliases(current.comparison.value, step),
    suspects,
    cited: Frozen.of(evidence.behind(current, step)),
    step,
    hunt: current,
  }
}

fn is_garbled(compared: Comparison, step: Step) -> Bool {
  step.changes() is some(changes) and compared.is_garbled(changes)
}

fn lost_aliases(compared: Comparison, step: Step) -> List<Text> {
  if step.changes() is some(changes) { compared.lost_aliases(changes) } else { [] }
}

// A trial that splits a group can't come up as it was. But a result may rest on its answer, and
// then the set that took that answer over stands in for it.
pub fn Desk.changes_to_repeat(self, trial: Size) -> Changes {
  require trial < @hunt.trials.size

  claim if @hunt.groups.keeps_together(@hunt.trials[trial].changes) {
    result == @hunt.trials[trial].changes
  }

  claim @hunt.comparison.digest_with(result) == @hunt.digests[trial]

  own = @hunt.trials[trial].changes
  if @hunt.groups.allows(own) { return own }
  for item in @cited.value {
    if @hunt.comparison.digest_with(item.changes) == @hunt.digests[trial] { return item.changes }
  }

  own
}

// Saves `next`, makes it the hunt, and writes its trial.
pub fn Desk.move_to(edit self, take next: Hunt) -> Found {
  proved require next.comparison == @hunt.comparison

  // The hunt doesn't move on, and nor does the trial file, until the move is on the disk.
  claim @hunt == if save_hunt(@places, old next) returned _ { old next } else { old @hunt }
  claim identical(@hunt, old next) or identical(@hunt, old @hunt)
  claim (fails :not_saved(_)) == save_hunt failed _
  claim if succeeds { save_hunt returned _ and @hunt == old next }
  claim before Desk.replace_trial_file(_, _) { save_hunt returned _ }
  claim if succeeds { @is_written == (@step.changes() is not none) }

  with_cause(() => save_hunt(@places, next)) catch cause { fail Trouble.not_saved(cause) }

  previous = @step.changes()
  self = Desk.new(@places, next)
  @put_up_trial(previous)
}

fn save_hunt(places: Places, current: Hunt) {
  claim succeeds == io.save returned _
  claim before io.save(_, _, _) { places.was_found_locked() }
  claim before io.save(path, bytes, is_durable) {
    is_durable and path == places.hunt_file() and bytes == saved.encode(current)
  }

  places.check_folder()
  io.save(places.hunt_file(), saved.encode(current))
}

pub fn Desk.answer(edit self, verdict: Verdict) -> Found {
  require @step is :ask(_) and @is_written

  claim @hunt == old @hunt or save_hunt(current: @hunt) returned _
  claim succeeds == Desk.move_to returned _
  claim if fails :not_saved(_) {
    @hunt == old @hunt
  } else {
    @hunt.is_answer_to(old @hunt, verdict)
  }

  var next = @hunt
  next.answer(verdict)
  @move_to(next)
}

pub fn Desk.write_again(edit self) -> Found { @put_up_trial(none) }

fn Desk.put_up_trial(edit self, previous: Changes?) -> Found {
  with_cause(() => @replace_trial_file(previous)) catch cause { fail Trouble.not_written(cause) }
}

// Returns true if the trial file is exactly what the step calls for.
pub fn Desk.is_trial_file_intact(self) -> Bool {
  claim if succeeds {
    result
      == (@step.changes() is some(changes)
        and was_read(@places.trial_file, @hunt.comparison.file_with(changes)))
  }

  changes = @step.changes() else return false
  read_if_there(@places.trial_file) == @hunt.comparison.file_with(changes)
}

// `previous` is the trial that was up before, which may have had no answer.
fn Desk.replace_trial_file(edit self, previous: Changes?) -> Found {
  claim if succeeds and @step.changes() is not none { @is_written and @was_put_up() }

  // A run that has lost its folder writes nothing.
  claim before write_configuration(at, _, _) { at.was_found_locked() }
  claim before keep_copy(at, _) { at.was_found_locked() }

  // No write reaches a configuration, the saved hunt or a kept copy, however the links have
  // changed.
  claim before write_configuration(at, to, _) {
    to == at.trial_file and Places.check_trial_file(at) returned _ and at.was_found_overwritable(to)
  }

  claim before write_configuration(_, _, _) {
    last read_if_there((old self).places.trial_file) returned existing and match existing {
      some(contents) => is_safe_elsewhere((old self).places, (old self).hunt, contents, previous)
      none => true
    }
  }

  changes = @step.changes() else return :same
  wanted = @hunt.comparison.file_with(changes)
  @places.check_folder()
  found = make_way(@places, @hunt, @places.trial_file, wanted, previous)
  if found is not :same { write_configuration(@places, @places.trial_file, wanted) }
  @is_written = true
  found
}

// Gives `file` the configuration that has the remaining changes, in place of what it held. If it's
// the trial file and that had to be kept, this returns the copy's name in the hunt's folder.
pub fn Desk.write_fix(self, file: Path, remaining: [Bool]) -> Text? {
  claim if succeeds {
    write_configuration(@places, file, @hunt.comparison.file_with(remaining)) returned _
  }

  // No write reaches a configuration, the saved hunt or a kept copy.
  claim before write_configuration(_, to, _) { @places.was_found_overwritable(to) }

  // Nothing that the trial file held is lost.
  claim before write_configuration(_, to, written) {
    io.is_same_file(to, @places.trial_file) returned false
      or (last read_if_there(to) returned existing and match existing {
        some(contents) => contents == written or is_safe_elsewhere(@places, @hunt, contents, none)
        none => true
      })
  }

  wanted = @hunt.comparison.file_with(remaining)
  @places.check_overwritable(file, :fix)
  if not @places.is_trial_file(file) {
    write_configuration(@places, file, wanted)
    return none
  }

  // An open hunt's screen says what the trial file holds.
  _lock = io.lock("{@places.folder}/", 0s) catch io.Error { reason: :busy, .. } {
    fail Unfit.in_use
  }

  found = make_way(@places, @hunt, file, wanted, none)
  write_configuration(@places, file, wanted)
  if found is :kept(name) { name } else { none }
}

// Gets the trial file ready to be given `wanted`, by checking it and keeping what would be lost.
// `file` is the name that will be written. `previous` is a trial that may have had no answer.
pub fn make_way(
  places: Places,
  current: Hunt,
  file: Path,
  wanted: [u8],
  previous: Changes?,
) -> Found {
  places.check_trial_file()
  contents = read_if_there(file) else return :replaced
  if contents == wanted { return :same }
  if can_rebuild(current, contents, previous)
      and not is_last_copy(places, current.comparison.value, contents) {
    return :replaced
  }

  :kept(keep_copy(places, contents))
}

// Says that a copy of these contents has been saved, or else that they're one of the hunt's own
// files, and not a configuration that's gone from its place.
pub spec fn is_safe_elsewhere(
  places: Places,
  current: Hunt,
  contents: [u8],
  previous: Changes?,
) -> Bool {
  keep_copy(contents: contents) returned _
    or (can_rebuild(current, contents, previous)
      and has_original(places, current.comparison.value, contents))
}

// Says that if this is one of the configurations, it has been read from that one's own file.
spec fn has_original(places: Places, compared: Comparison, contents: [u8]) -> Bool {
  digest = comparison.digest(contents)
  (digest != compared.working_digest or was_found(places.working, contents))
    and (digest != compared.broken_digest or was_found(places.broken, contents))
}

spec fn was_found(path: Path, contents: [u8]) -> Bool {
  any io.read(from, _) returned bytes { from == path and bytes == contents }
}

// Returns true for a configuration that's no longer in its own file, as after `mv WORKING TRIAL`.
fn is_last_copy(places: Places, compared: Comparison, contents: [u8]) -> Bool {
  claim result or has_original(places, compared, contents)

  digest = comparison.digest(contents)
  (digest == compared.working_digest and not file_holds(places.working, contents))
    or (digest == compared.broken_digest and not file_holds(places.broken, contents))
}

// A file that can't be read is no help, and nor is a pipe, which has been read once already.
fn file_holds(path: Path, contents: [u8]) -> Bool {
  claim if result { was_found(path, contents) }

  (io.stat(path)?.kind is some(:file) and io.read(path) == contents) catch _ { false }
}

fn can_rebuild(current: Hunt, contents: [u8], previous: Changes?) -> Bool {
  claim if result {
    [current.comparison.working_digest, current.comparison.broken_digest].has(
      comparison.digest(contents)
    )
      or (previous is some(changes) and current.comparison.file_with(changes) == contents)
      or any trial in current.trials { current.comparison.file_with(trial.changes) == contents }
  }

  if previous is some(changes) and current.comparison.file_with(changes) == contents { return true }
  digest = comparison.digest(contents)
  digest == current.comparison.working_digest
    or digest == current.comparison.broken_digest
    or current.trials.any(trial => current.comparison.file_with(trial.changes) == contents)
}

// Returns the copy's name in the hunt's folder.
fn keep_copy(places: Places, contents: [u8]) -> Text {
  claim if succeeds { io.save_private(_, contents) returned _ }

  name = "{copy_prefix}{comparison.digest(contents)[..12]}"
  io.save_private(places.copy_file(name), contents)
  name
}

// Writes a trial or a fix. A file that's there already keeps its permissions.
fn write_configuration(places: Places, file: Path, contents: [u8]) {
  claim if succeeds {
    io.save(file, contents) returned _ or io.save_private(file, contents) returned _
  }

  is_new = io.stat(file) is none
  if is_new and places.is_private {
    io.save_private(file, contents)
  } else {
    io.save(file, contents)
  }
}
