import ./groups { Changes }
import ./trials { Trial, Verdict }

// Reads a picture such as "x..x", where each x is a difference that's changed.
pub fn changes_of(picture: Str) -> Changes { picture.bytes.map(mark => mark == 'x') }

pub fn picture_of(changes: [Bool]) -> Text {
  changes.map(is_changed => if is_changed { "x" } else { "." }).join("")
}

pub fn trial_of(picture: Str, verdict: Verdict) -> Trial {
  Trial { changes: changes_of(picture), verdict }
}
