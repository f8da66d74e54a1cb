// Matches the entries of a block in the working configuration with those in the broken one.
import ./outline { Entry }

// An entry's position in each block that has it.
pub type Match = both(working: Size, broken: Size) | removed(working: Size) | added(broken: Size)

// In both orders, the entries that are open-ended come after the rest, as they do in each file.
pub data Matching {
  // In the working block's order. An added entry follows the one that it follows in its own file.
  matches: List<Match>,
  // Positions in `matches`, in the broken block's order, with the removed entries placed likewise.
  broken_order: List<Size>,
}

pub fn match_entries(working: [Entry], broken: [Entry]) -> Matching {
  // A name may be repeated. Equal entries are paired first, so that removing one of several doesn't
  // look like a change to all those after it.
  var in_broken = List<Size?>.filled(working.size, none)
  var in_working = List<Size?>.filled(broken.size, none)
  for compares_values in [true, false] {
    var unpaired = Map<(Text, Bool, List<u8>), List<Size>>()
    for at, entry in reverse broken {
      if in_working[at] is none {
        unpaired.get_or_insert(key_of(entry, compares_values), []).push(at)
      }
    }

    for at, entry in working {
      if in_broken[at] is not none { continue }
      edit candidates = unpaired.get(key_of(entry, compares_values)) else continue
      partner = candidates.pop() else continue
      (in_broken[at], in_working[partner]) = (partner, at)
    }
  }

  of_working = List<Match>.filled_by(working.size, at => {
    if in_broken[at] is some(partner) { :both(at, partner) } else { :removed(at) }
  })

  of_broken = List<Match>.filled_by(broken.size, at => {
    if in_working[at] is some(partner) { :both(partner, at) } else { :added(at) }
  })

  matches =
    interleave(of_working, of_broken).sorted_by(found => found.is_open_ended(working, broken))
  var position_of = Map<Match, Size>()
  for at, found in matches { position_of[found] = at }
  Matching {
    matches,
    broken_order: interleave(of_broken, of_working)
      .sorted_by(found => found.is_open_ended(working, broken))
      .map(found => position_of[found]),
  }
}

fn Match.is_open_ended(self, working: [Entry], broken: [Entry]) -> Bool {
  match self {
    :both(at, _) | :removed(at) => working[at].is_open_ended
    :added(at) => broken[at].is_open_ended
  }
}

fn key_of(entry: Entry, compares_values: Bool) -> (Text, Bool, List<u8>) {
  (entry.name, entry.is_open_ended, if compares_values { entry.label + entry.value } else { [] })
}

// Returns `base`, with each entry that only `other` has placed after the last shared one before it.
fn interleave(base: [Match], other: [Match]) -> List<Match> {
  var merged = List<Match>(), followers = Map<Match, List<Match>>(), anchor: Match? = none
  for found in other {
    if found is :both(_, _) {
      anchor = found
    } else if anchor is some(shared) {
      followers.get_or_insert(shared, []).push(found)
    } else {
      merged.push(found)
    }
  }

  for found in base {
    merged.push(found)
    if followers.get(found) is some(after) { merged.extend(after) }
  }

  merged
}
