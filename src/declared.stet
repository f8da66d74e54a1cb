// Ties the settings that the command line declares inseparable.
import ./comparison { Comparison }
import ./differences { Difference }
import ./formats { Format }
import ./groups { Groups }

pub data UnknownSetting { pattern: Text, format: Format }

pub fn tie_all(edit tied: Groups, compared: Comparison, declarations: [Text]) {
  require tied.difference_count() == compared.differences.size

  claim tied.includes(old tied)
  claim if declarations.is_empty() { succeeds and tied == old tied }
  claim if succeeds {
    every declaration in declarations { is_kept(declaration, compared, tied) }
  }

  // A group that no declaration names is left as it was.
  claim every x in 0..tied.leaders.size {
    every y in 0..tied.leaders.size {
      not tied.are_tied(x, y) or (old tied).are_tied(x, y) or any declaration in declarations {
        any at in 0..tied.leaders.size {
          names(declaration, compared, at) and (old tied).are_tied(x, at)
        }
      }
    }
  }

  for declaration in declarations { tie(edit tied, compared, declaration) }
}

// `declaration` has patterns with commas between them. One that names no setting in either file is
// refused, since a typing mistake would let the hunt separate what it shouldn't.
fn tie(edit tied: Groups, compared: Comparison, declaration: Str) {
  require tied.difference_count() == compared.differences.size

  claim succeeds == every written in declaration.parts(',') { is_known(written.trim(), compared) }
  claim if fails { tied == old tied }

  // What's declared is tied, and so is all that was tied before.
  claim if succeeds { is_kept(declaration, compared, tied) }
  claim tied.includes(old tied)

  // A group that has none of the named settings is left as it was.
  claim every x in 0..tied.leaders.size {
    every y in 0..tied.leaders.size {
      not tied.are_tied(x, y) or (old tied).are_tied(x, y) or any at in 0..tied.leaders.size {
        names(declaration, compared, at) and (old tied).are_tied(x, at)
      }
    }
  }

  tied.tie(differences_named(compared, declaration))
}

// Says that all the differences that a declaration names are in one group.
pub spec fn is_kept(declaration: [u8], compared: Comparison, tied: Groups) -> Bool {
  every a in 0..compared.differences.size {
    every b in 0..compared.differences.size {
      if names(declaration, compared, a) and names(declaration, compared, b) { tied.are_tied(a, b) }
    }
  }
}

spec fn names(declaration: [u8], compared: Comparison, at: Int) -> Bool {
  0 <= at < compared.differences.size and any written in declaration.parts(',') {
    refers_to(written.trim(), compared.differences[at])
  }
}

spec fn is_known(pattern: [u8], compared: Comparison) -> Bool {
  (any difference in compared.differences { refers_to(pattern, difference) })
    or any name in compared.unchanged { covers(pattern, name) }
}

spec fn refers_to(pattern: [u8], difference: Difference) -> Bool {
  covers(pattern, difference.name) or any name in difference.other_names { covers(pattern, name) }
}

// A pattern is a setting's name, a section's name, or the start of a name and a star.
spec fn covers(pattern: [u8], name: [u8]) -> Bool {
  if pattern.last() == '*' { return pattern[..pattern.size - 1].is_prefix_of(name) }
  pattern == name
    or (pattern.size > 0
      and ((pattern + ".").is_prefix_of(name) or (pattern + "#").is_prefix_of(name)))
}

fn differences_named(compared: Comparison, declaration: Str) -> List<Size> {
  claim succeeds == every written in declaration.parts(',') { is_known(written.trim(), compared) }
  claim if succeeds {
    every at in result { names(declaration, compared, at) }
  }

  claim if succeeds {
    every at in 0..compared.differences.size {
      if names(declaration, compared, at) { result.has(at) }
    }
  }

  patterns = declaration.split(',').list()
  for written in patterns {
    pattern = written.trim()
    if not compared.differences.any(difference => matches_difference(pattern, difference))
        and not compared.unchanged.any(name => matches(pattern, name)) {
      fail UnknownSetting { pattern, format: compared.format }
    }
  }

  groups.positions(
    compared.differences.map(
      difference => patterns.any(written => matches_difference(written.trim(), difference))
    )
  )
}

fn matches_difference(pattern: Str, difference: Difference) -> Bool {
  claim result == refers_to(pattern, difference)

  matches(pattern, difference.name) or difference.other_names.any(name => matches(pattern, name))
}

fn matches(pattern: Str, name: Str) -> Bool {
  claim result == covers(pattern, name)

  if pattern.strip_suffix("*") is some(start) { return name.starts_with(start) }
  rest = name.strip_prefix(pattern) else return false
  rest.is_empty() or (not pattern.is_empty() and rest[0] is '.' | '#')
}
