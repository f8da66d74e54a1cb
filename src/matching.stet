// Matches the entries of a block in the working configuration with those in the broken one.
import ./items { Identity }
import ./outline { Entry }
import ./pairs { Pairs }

// An entry's position in each block that has it.
pub type Match = both(working: Size, broken: Size) | removed(working: Size) | added(broken: Size)

// In both orders, the entries that are open-ended come after the rest, as they do in each file.
pub data Matching {
  // In the working block's order. An added entry follows the one that it follows in its own file.
  matches: List<Match>,
  // Positions in `matches`, in the broken block's order, with the removed entries placed likewise.
  broken_order: List<Size>,
}

pub fn match_entries(working: [Entry], broken: [Entry]) -> Matching {
  (of_working, of_broken) =
    matches_in_each(pair_by_name(working, broken, at => working[at].name, at => broken[at].name))
  Matching.of_orders(
    interleave(of_working, of_broken).sorted_by(found => found.is_open_ended(working, broken)),
    interleave(of_broken, of_working).sorted_by(found => found.is_open_ended(working, broken)),
  )
}

// `ours` identifies the working items, and `theirs` the broken ones.
pub fn match_items(
  working: [Entry],
  broken: [Entry],
  ours: [Identity],
  theirs: [Identity],
) -> Matching {
  var paired = pair_by_name(working, broken, at => ours[at].key(), at => theirs[at].key())
  items.pair_keyless(edit paired, ours, theirs)
  (of_working, of_broken) = matches_in_each(paired)

  // Added items come before removed ones in both orders, which so differ only as the paired ones
  // do.
  shared = of_broken.filter(found => found is :both(_, _))
  Matching.of_orders(
    interleave(of_working, of_broken),
    interleave(interleave(shared, of_working), of_broken),
  )
}

// A name may be repeated. Equal entries are paired first, so that removing one of several doesn't
// look like a change to all those after it.
fn pair_by_name(
  working: [Entry],
  broken: [Entry],
  working_name: fn(Size) -> Text?,
  broken_name: fn(Size) -> Text?,
) -> Pairs {
  var paired = Pairs.new(working.size, broken.size)
  for compares_values in [true, false] {
    paired.pair_off<EntryKey>(
      at => key_of(try working_name(at), working[at], compares_values),
      at => key_of(try broken_name(at), broken[at], compares_values),
    )
  }

  paired
}

// Returns the match of each working entry, and of each broken one.
fn matches_in_each(paired: Pairs) -> (List<Match>, List<Match>) {
  of_working = List<Match>.filled_by(paired.in_broken.size, at => {
    if paired.in_broken[at] is some(partner) { :both(at, partner) } else { :removed(at) }
  })

  of_broken = List<Match>.filled_by(paired.in_working.size, at => {
    if paired.in_working[at] is some(partner) { :both(partner, at) } else { :added(at) }
  })

  (of_working, of_broken)
}

fn Matching.of_orders(take matches: List<Match>, in_broken_order: [Match]) -> Matching {
  var position_of = Map<Match, Size>()
  for at, found in matches { position_of[found] = at }
  Matching { matches, broken_order: in_broken_order.map(found => position_of[found]) }
}

fn Match.is_open_ended(self, working: [Entry], broken: [Entry]) -> Bool {
  match self {
    :both(at, _) | :removed(at) => working[at].is_open_ended
    :added(at) => broken[at].is_open_ended
  }
}

type EntryKey = (Text, Bool, List<u8>)

fn key_of(take name: Text, entry: Entry, compares_values: Bool) -> EntryKey {
  (name, entry.is_open_ended, if compares_values { entry.label + entry.value } else { [] })
}

// Returns `base`, with each entry that only `other` has placed after the last shared one before it.
fn interleave(base: [Match], other: [Match]) -> List<Match> {
  var merged = List<Match>(), followers = Map<Match, List<Match>>(), anchor: Match? = none
  for found in other {
    if found is :both(_, _) {
      anchor = found
    } else if anchor is some(shared) {
      followers.get_or_insert(shared, []).push(found)
    } else {
      merged.push(found)
    }
  }

  for found in base {
    merged.push(found)
    if followers.get(found) is some(after) { merged.extend(after) }
  }

  merged
}
