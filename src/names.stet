// The names by which the screen, the report and --together know each entry, as in "db.pool.size".
import ./items { Identity }
import ./outline { Entry, Kind }
import ./template { Side }

pub const whole_file = "(whole file)"

pub fn full_name(path: Str, name: Str) -> Text {
  if path.is_empty() { name } else { "{path}.{name}" }
}

// The second entry with a name is called "name#2", and so on. One with no key is named by its
// place.
pub fn full_names(path: Str, entries: [Identity], kind: Kind, side: Side) -> List<Text> {
  noun = if side is :working { "{kind.noun}" } else { "new {kind.noun}" }
  var counts = Map<Text, Int>(), names = List<Text>()
  for at, entry in entries {
    name = entry.key() else "{noun} {at + 1}"
    counts.increment(name)
    names.push(full_name(path, if counts[name] > 1 { "{name}#{counts[name]}" } else { name }))
  }

  names
}

pub fn names_inside(path: Str, entry: Entry, side: Side) -> List<Text> {
  block = entry.block else return []
  var found = List<Text>()
  for at, name in full_names(path, items.identify(block), block.kind, side) {
    found.push(name)
    found.append(names_inside(name, block.entries[at], side))
  }

  found
}

pub fn other_names_of(name: Str, inner: [Text]) -> List<Text> {
  var found = Set.of(inner)
  for other in inner { found.add(without_numbers(other)) }
  if name.has('#') { found.add(without_numbers(name)) }
  found.keys()
}

// Turns "server#2.host" into "server.host".
fn without_numbers(name: Str) -> Text {
  parts = name.split('.').map(part => {
    (start, number) = part.cut_last('#')
    if number?.to_u64() is none { part } else { start }
  })

  parts.join(".")
}
