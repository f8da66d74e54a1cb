// Ties the settings that the command line declares inseparable.
import ./comparison { Comparison }
import ./groups { Groups }

pub data UnknownSetting { pattern: Text }

// `declaration` has patterns with commas between them. One that names no setting in either file is
// refused, since a typing mistake would let the hunt separate what it shouldn't.
pub fn tie(edit tied: Groups, compared: Comparison, declaration: Str) {
  require tied.difference_count() == compared.differences.size

  var first: Size? = none
  for written in declaration.split(',') {
    pattern = written.trim()
    var is_known = compared.unchanged.any(name => matches(pattern, name))
    for at, difference in compared.differences {
      if not matches(pattern, difference.name) { continue }
      is_known = true
      if first is some(leader) { tied.tie(leader, at) } else { first = at }
    }

    if not is_known { fail UnknownSetting { pattern } }
  }
}

// A pattern is a setting's name, a section's name, or the start of a name and a star.
fn matches(pattern: Str, name: Str) -> Bool {
  if pattern.strip_suffix("*") is some(start) { return name.starts_with(start) }
  rest = name.strip_prefix(pattern) else return false
  rest.is_empty() or (not pattern.is_empty() and rest[0] is '.' | '#')
}
