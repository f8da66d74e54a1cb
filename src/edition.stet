// A saved answer has only the positions of its changes. So a hunt keeps the way of reading files
// that it began with, and its answers go on standing for the same bytes.

// - `compares_items`: Lists and documents are compared item by item. Otherwise a list is one
//   setting, and a file with several documents isn't read as YAML.
// - `has_whole_names`: An INI name may have colons, and anything in quotes. Otherwise it ends at
//   its first `=` or colon, and a section's ends at its first `]`.
// - `takes_out_endings`: Line endings belong to the layout. Otherwise an added or removed line
//   keeps its own.
pub table Edition | compares_items: Bool | has_whole_names: Bool | takes_out_endings: Bool {
  first           | false                | false                 | false
  second          | true                 | false                 | false
  third           | true                 | true                  | true
  // No version has saved this one, but an edited hunt.json can ask for it.
  mixed           | false                | true                  | true
}

pub fn Edition.latest() -> Edition { :third }
