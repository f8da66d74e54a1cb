import io
import ./comparison { Comparison }
import ./edition { Edition }
import ./formats { Format }
import ./groups { Changes, Groups }
import ./hunt { Hunt }
import ./outline { Block }
import ./places { Places }
import ./trials { Trial, Verdict }

// Reads a picture such as "x..x", where each x is a difference that's changed.
pub fn changes_of(picture: Str) -> Changes { picture.bytes.map(mark => mark == 'x') }

pub fn picture_of(changes: [Bool]) -> Text {
  changes.map(is_changed => if is_changed { "x" } else { "." }).join("")
}

pub fn trial_of(picture: Str, verdict: Verdict) -> Trial {
  Trial { changes: changes_of(picture), verdict }
}

// Compares the files as a new hunt does.
pub fn comparison_of(working: [u8], broken: [u8]) -> Comparison {
  comparison.compare_in_any_format(working, broken, Edition.latest())
}

pub fn comparison_in(
  format: Format,
  working: [u8],
  broken: [u8],
  edition: Edition = Edition.latest(),
) -> Comparison {
  comparison.compare(format, working, broken, edition) else panic("they aren't {format}")
}

pub fn names_in(compared: Comparison) -> List<Text> {
  compared.differences.map(difference => difference.name)
}

pub fn names_of(working: Str, broken: Str) -> List<Text> {
  names_in(comparison_of(working, broken))
}

// Returns the file for a picture of changes, and expects it to have no warning.
pub fn trial_in(compared: Comparison, picture: Str) -> Text {
  changes = changes_of(picture)
  expect not compared.is_garbled(changes) and compared.lost_aliases(changes).is_empty()
  compared.file_with(changes).utf8_lossy()
}

// Returns a hunt in which each set of changes makes a file of its own.
pub fn hunt_after(count: Size, verdicts: [Verdict]) -> Hunt {
  compared = comparison_of(
    List.filled_by(count, at => "k{at}=1\n").join(""),
    List.filled_by(count, at => "k{at}=2\n").join(""),
  )

  var current = Hunt.new(compared, Groups.new(count))
  for verdict in verdicts { current.answer(verdict) }
  current
}

// Lists an outline's settings as name=value, with those of a section in braces after its name.
pub fn sketch(block: Block) -> Text {
  block.entries
    .map(entry => {
      if entry.block is some(inner) {
        "{entry.name}\{{sketch(inner)}}"
      } else {
        "{entry.name}={entry.value.utf8_lossy()}"
      }
    })
    .join(" ")
}

pub const working_environment = "web:\n  environment:\n  - A=1\n  - B=1\n  - C=1\n"
pub const broken_environment = "web:\n  environment:\n  - A=2\n  - C=1\n  - D=1\n"

pub const service = "kind: Service\nmetadata:\n  name: web\n"
pub const secret = "kind: Secret\nmetadata:\n  name: db\n"

pub fn pod(host: Str) -> Text {
  "kind: Pod\nmetadata:\n  name: web\nspec:\n  containers:\n  - name: app\n    env:\n"
    + "    - name: DB_HOST\n      value: {host}\n"
}

pub const working_manifests = "{service}---\n{pod("a")}"
pub const broken_manifests = "{pod("b")}---\n{service}---\n{secret}---\n"

// Makes the hunt's folder, and returns the places of a run that has locked it.
pub fn locked_places(is_private: Bool = false) -> Places {
  io.make_folders("hunt")
  var places = Places {
    working: "good",
    broken: "bad",
    trial_file: "trial",
    folder: "hunt",
    is_private,
  }

  _lock = places.lock()
  places
}
