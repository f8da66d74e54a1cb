// Writes the file that --fix names.
import io
import ./copies { is_safe_elsewhere, make_way }
import ./hunt { Hunt }
import ./places { Places, Unfit }
import ./storage { read_if_there, write_configuration }

// Gives `file` the configuration that has the remaining changes, in place of what it held. If it's
// the trial file and that had to be kept, this returns the copy's name in the hunt's folder.
pub fn write_fix(places: Places, current: Hunt, file: Path, remaining: [Bool]) -> Text? {
  claim if succeeds {
    write_configuration(places, file, current.comparison.file_with(remaining)) returned _
  }

  // No write reaches a configuration, the saved hunt or a kept copy.
  claim before write_configuration(_, to, _) { places.was_found_overwritable(to) }

  // Nothing that the trial file held is lost.
  claim before write_configuration(_, to, written) {
    io.is_same_file(to, places.trial_file) returned false
      or (last read_if_there(to) returned existing and match existing {
        some(contents) => contents == written or is_safe_elsewhere(places, current, contents, none)
        none => true
      })
  }

  wanted = current.comparison.file_with(remaining)
  places.check_overwritable(file, :fix)
  if not places.is_trial_file(file) {
    write_configuration(places, file, wanted)
    return none
  }

  // An open hunt's screen says what the trial file holds.
  _lock = io.lock("{places.folder}/", 0s) catch io.Error { reason: :busy, .. } { fail Unfit.in_use }

  found = make_way(places, current, file, wanted, none)
  write_configuration(places, file, wanted)
  if found is :kept(name) { name } else { none }
}
