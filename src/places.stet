// Where a run's files are, and the checks that come before any of them is overwritten.
import file_details
import io

pub data Places {
  working: Path,
  broken: Path,
  trial_file: Path,
  folder: Path,
  // Whether a trial file or a fixed file that has to be created is for its owner alone.
  is_private: Bool = false,
  // The folder that this run has locked. Another may since have taken its name.
  locked: FolderId? = none,
}

pub fn Places.hunt_file(self) -> Path { "{@folder}/hunt.json" }

// In the hunt's folder, this begins the name of each copy of what the trial file held.
pub const copy_prefix = "replaced-"

pub fn Places.copy_file(self, name: Str) -> Path { "{@folder}/{name}" }

// `is_within` compares the paths even if the trial file is missing, or is just being replaced.
pub fn Places.is_trial_file(self, file: Path) -> Bool {
  io.is_same_file(file, @trial_file) or io.is_within(file, @trial_file)
}

pub data FolderId { device: Int, inode: Int }

// The lock keeps the folder open, so no other can be given its id for as long as that lasts.
pub fn Places.lock(edit self) -> io.Lock {
  lock = io.lock("{@folder}/", 0s)
  details = file_details.metadata_of(lock.file)
  @locked = FolderId { device: details.device, inode: details.inode }
  lock
}

// Why a file couldn't be saved or checked. Only a lost folder isn't worth another try.
pub type Cause = lost_folder | other(Text)

pub Cause is Shown {
  fn text(self) -> Text {
    match self {
      :lost_folder => "the hunt's folder has been removed, moved or replaced"
      :other(reason) => reason
    }
  }
}

// Turns any failure of the work into a Cause.
pub fn with_cause<T>(work: fn() -> T fails Cause | Unfit | io.Error) -> T {
  work() catch e {
    fail if e is Cause(cause) { cause } else { Cause.other("{e}") }
  }
}

// Says that the folder's name was found to lead to the folder that's locked.
pub spec fn Places.was_found_locked(self) -> Bool {
  any io.stat(path) returned found {
    path == @folder
      and found is some(now)
      and @locked == FolderId { device: now.device, inode: now.inode }
  }
}

// Once the name leads elsewhere, another run may have a hunt there, and may own the trial file.
pub fn Places.check_folder(self) {
  claim if succeeds { @was_found_locked() }

  now = io.stat(@folder) else fail Cause.lost_folder
  if @locked != (FolderId { device: now.device, inode: now.inode }) { fail Cause.lost_folder }
}

// The two files that the user names to be overwritten.
pub type Output = trial | fix

pub type Unfit = needed(Output) | kept_copy(Output) | not_ordinary | in_use

pub Unfit is Shown {
  fn text(self) -> Text {
    match self {
      :needed(:trial) => "TRIAL is overwritten, so it can't be WORKING, BROKEN or hunt.json"
      :needed(:fix) => "FILE is overwritten, so it can't be WORKING, BROKEN or hunt.json"
      :kept_copy(:trial) => "TRIAL is overwritten, so it can't be a copy that the hunt has kept"
      :kept_copy(:fix) => "FILE is overwritten, so it can't be a copy that was kept of TRIAL"
      :not_ordinary => "TRIAL has to be an ordinary file"
      :in_use => "FILE can't be TRIAL while the hunt is open"
    }
  }
}

// Says that this file was found not to be a configuration, the saved hunt or a kept copy.
pub spec fn Places.was_found_overwritable(self, file: Path) -> Bool {
  @was_no_copy(file) and every other in [@working, @broken, @hunt_file()] {
    io.is_same_file(file, other) returned false
  }
}

// Fails if the file, wherever it leads just now, is one that the hunt must never overwrite.
pub fn Places.check_overwritable(self, file: Path, output: Output) {
  claim if succeeds { @was_found_overwritable(file) }

  for other in [@working, @broken, @hunt_file()] {
    if io.is_same_file(file, other) { fail Unfit.needed(output) }
  }

  if @is_kept_copy(file) { fail Unfit.kept_copy(output) }
}

// Fails unless the trial file is safe to read and overwrite.
pub fn Places.check_trial_file(self) {
  claim if succeeds { @was_found_overwritable(@trial_file) }

  // Reading a pipe or a device, to keep what it holds, might never end.
  if io.stat(@trial_file) is some(existing) and existing.kind is not :file {
    fail Unfit.not_ordinary
  }

  @check_overwritable(@trial_file, :trial)

  // The saved hunt may not exist yet, and `is_within` compares paths even then.
  if io.is_within(@trial_file, @hunt_file()) { fail Unfit.needed(:trial) }
}

// Says that this file was found not to be any of the kept copies.
spec fn Places.was_no_copy(self, file: Path) -> Bool {
  (any io.list_names(listed) returned names {
    listed == @folder and every name in names {
      not name.starts_with(copy_prefix) or io.is_same_file(file, @copy_file(name)) returned false
    }
  })
    or any io.list_names(listed) failed problem { listed == @folder and problem.reason is :missing }
}

fn Places.is_kept_copy(self, file: Path) -> Bool {
  claim if succeeds and not result { @was_no_copy(file) }

  // A new hunt has no folder yet.
  names = io.list_names(@folder) catch io.Error { reason: :missing, .. } { return false }
  for at, name in names {
    invariant every done in names[..at] {
      not done.starts_with(copy_prefix) or io.is_same_file(file, @copy_file(done)) returned false
    }

    if name.starts_with(copy_prefix) and io.is_same_file(file, @copy_file(name)) { return true }
  }

  false
}
