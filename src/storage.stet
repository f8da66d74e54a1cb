// Reads and writes the saved hunt, the trial file and the fixed file.
import io
import ./hunt { Hunt }
import ./places { Places }
import ./saved { SavedHunt }

// Returns none if no hunt has been saved there.
pub fn load_hunt(places: Places) -> SavedHunt? {
  claim if succeeds {
    any read_if_there(path) returned found {
      path == places.hunt_file() and match found {
        some(bytes) => result == saved.decode(bytes)
        none => result is none
      }
    }
  }

  saved.decode(try read_if_there(places.hunt_file()))
}

pub fn save_hunt(places: Places, current: Hunt) {
  claim succeeds == io.save returned _
  claim before io.save(_, _, _) { places.was_found_locked() }
  claim before io.save(path, bytes, is_durable) {
    is_durable and path == places.hunt_file() and bytes == saved.encode(current)
  }

  places.check_folder()
  io.save(places.hunt_file(), saved.encode(current))
}

// A file that can't be read isn't taken for a missing one, which would then be overwritten.
pub fn read_if_there(path: Path) -> List<u8>? {
  claim if succeeds {
    match result {
      some(contents) => any io.read(from, _) returned bytes { from == path and bytes == contents }
      none => any io.read(from, _) failed problem { from == path and problem.reason is :missing }
    }
  }

  io.read(path) catch io.Error { reason: :missing, .. } { return none }
}

pub spec fn was_read(path: Path, contents: [u8]) -> Bool {
  any read_if_there(from) returned found {
    from == path and found is some(bytes) and bytes == contents
  }
}

// Writes a trial or a fix. A file that's there already keeps its permissions.
pub fn write_configuration(places: Places, file: Path, contents: [u8]) {
  claim if succeeds {
    io.save(file, contents) returned _ or io.save_private(file, contents) returned _
  }

  is_new = io.stat(file) is none
  if is_new and places.is_private {
    io.save_private(file, contents)
  } else {
    io.save(file, contents)
  }
}
