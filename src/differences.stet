// One way in which the two configurations differ, as the user is shown it.

pub type Edit =
  | changed(working: Text, broken: Text)
  | added(Text)
  | removed(Text)
  | layout  // all the comments, spacing, line endings and order of settings that differ, as one

// `name` has the sections that the setting is in, as in "db.pool.size".
pub data Difference {
  name: Text,
  change: Edit,
  // What else a user may call it: its name with no numbers, and the name of any setting inside it.
  other_names: List<Text> = [],
}

// Makes one difference of the parts of a stretch. It shows all that each file has in it.
pub fn Difference.of_stretch(parts: [Difference]) -> Difference {
  if parts is [only] { return only }
  working = parts.filter_map(part => {
    if part.change is :changed(value, _) | :removed(value) { "{part.name}: {value}" } else { none }
  })

  broken = parts.filter_map(part => {
    if part.change is :changed(_, value) | :added(value) { "{part.name}: {value}" } else { none }
  })

  Difference {
    name: "{parts[0].name} to {parts[parts.size - 1].name}",
    change: :changed(working.join("; "), broken.join("; ")),
    other_names: parts.flat_map(part => [part.name] + part.other_names),
  }
}
