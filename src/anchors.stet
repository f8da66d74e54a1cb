// Finds the YAML aliases that a trial has left without an anchor.
import ./formats { Format }
import ./yaml_scanner { marks_in }

// Returns the names of the aliases that have no anchor above them, once each.
pub fn lost_aliases(file: [u8]) -> List<Text> {
  var anchored = Set<Text>(), lost = Set<Text>()
  for mark in marks_in(file) {
    match mark {
      :anchor(name) => anchored.add(name)
      :alias(name) => if not anchored.has(name) { lost.add(name) }
      :new_document => anchored.clear()
    }
  }

  lost.keys()
}

// YAML may be compared in another format, as it is with `--format lines`. But there a star
// shows nothing without an anchor, since it may begin a pattern such as *.log.
pub fn may_have_aliases(format: Format, working: [u8], broken: [u8]) -> Bool {
  if format is :yaml { return working.has('*') or broken.has('*') }
  found = Set.of(marks_in(working) + marks_in(broken))
  found.any(mark => mark is :anchor(name) and found.has(:alias(name)))
}
