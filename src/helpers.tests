import ./comparison { Comparison }
import ./groups { Changes }
import ./outline { Block }
import ./trials { Trial, Verdict }

// Reads a picture such as "x..x", where each x is a difference that's changed.
pub fn changes_of(picture: Str) -> Changes { picture.bytes.map(mark => mark == 'x') }

pub fn picture_of(changes: [Bool]) -> Text {
  changes.map(is_changed => if is_changed { "x" } else { "." }).join("")
}

pub fn trial_of(picture: Str, verdict: Verdict) -> Trial {
  Trial { changes: changes_of(picture), verdict }
}

// Returns a comparison in which each set of changes makes a file of its own.
pub fn distinct_settings(count: Size) -> Comparison {
  comparison.compare_in_any_format(
    List.filled_by(count, at => "k{at}=1\n").join(""),
    List.filled_by(count, at => "k{at}=2\n").join(""),
  )
}

// Lists an outline's settings as name=value, with those of a section in braces after its name.
pub fn sketch(block: Block) -> Text {
  block.entries
    .map(entry => {
      if entry.block is some(inner) {
        "{entry.name}\{{sketch(inner)}}"
      } else {
        "{entry.name}={entry.value.utf8_lossy()}"
      }
    })
    .join(" ")
}
