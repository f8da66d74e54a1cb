// Keeps a copy of whatever would be lost when the trial file is overwritten.
import io
import ./comparison { Comparison }
import ./groups { Changes }
import ./hunt { Hunt }
import ./places { Places, copy_prefix }
import ./storage { read_if_there }

// What a write found in the trial file. If this hunt couldn't make that again, it's `kept` in a
// file of that name in the hunt's folder.
pub type Found = same | replaced | kept(Text)

// Gets the trial file ready to be given `wanted`, by checking it and keeping what would be lost.
// `file` is the name that will be written. `previous` is a trial that may have had no answer.
pub fn make_way(
  places: Places,
  current: Hunt,
  file: Path,
  wanted: [u8],
  previous: Changes?,
) -> Found {
  places.check_trial_file()
  contents = read_if_there(file) else return :replaced
  if contents == wanted { return :same }
  if can_rebuild(current, contents, previous)
      and not is_last_copy(places, current.comparison.value, contents) {
    return :replaced
  }

  :kept(keep_copy(places, contents))
}

// Says that a copy of these contents has been saved, or else that they're one of the hunt's own
// files, and not a configuration that's gone from its place.
pub spec fn is_safe_elsewhere(
  places: Places,
  current: Hunt,
  contents: [u8],
  previous: Changes?,
) -> Bool {
  keep_copy(contents: contents) returned _
    or (can_rebuild(current, contents, previous)
      and has_original(places, current.comparison.value, contents))
}

fn can_rebuild(current: Hunt, contents: [u8], previous: Changes?) -> Bool {
  claim if result {
    [current.comparison.working_digest, current.comparison.broken_digest].has(
      comparison.digest(contents)
    )
      or (previous is some(changes) and current.comparison.file_with(changes) == contents)
      or any trial in current.trials { current.comparison.file_with(trial.changes) == contents }
  }

  if previous is some(changes) and current.comparison.file_with(changes) == contents { return true }
  digest = comparison.digest(contents)
  digest == current.comparison.working_digest
    or digest == current.comparison.broken_digest
    or current.trials.any(trial => current.comparison.file_with(trial.changes) == contents)
}

// Says that if this is one of the configurations, it has been read from that one's own file.
spec fn has_original(places: Places, compared: Comparison, contents: [u8]) -> Bool {
  digest = comparison.digest(contents)
  (digest != compared.working_digest or was_found(places.working, contents))
    and (digest != compared.broken_digest or was_found(places.broken, contents))
}

spec fn was_found(path: Path, contents: [u8]) -> Bool {
  any io.read(from, _) returned bytes { from == path and bytes == contents }
}

// Returns true for a configuration that's no longer in its own file, as after `mv WORKING TRIAL`.
fn is_last_copy(places: Places, compared: Comparison, contents: [u8]) -> Bool {
  claim result or has_original(places, compared, contents)

  digest = comparison.digest(contents)
  (digest == compared.working_digest and not file_holds(places.working, contents))
    or (digest == compared.broken_digest and not file_holds(places.broken, contents))
}

// A file that can't be read is no help, and nor is a pipe, which has been read once already.
fn file_holds(path: Path, contents: [u8]) -> Bool {
  claim if result { was_found(path, contents) }

  (io.stat(path)?.kind is some(:file) and io.read(path) == contents) catch _ { false }
}

// Returns the copy's name in the hunt's folder.
fn keep_copy(places: Places, contents: [u8]) -> Text {
  claim if succeeds { io.save_private(_, contents) returned _ }

  name = "{copy_prefix}{comparison.digest(contents)[..12]}"
  io.save_private(places.copy_file(name), contents)
  name
}
