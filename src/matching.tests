// Each word is an entry: a letter for its name, and then its value.
fn entries_of(words: Str) -> List<Entry> {
  words.words()
    .map(word => Entry { name: word[..1], value: word[1..].bytes, lead: [], text: [], trail: [] })
}

fn matching_of(working: Str, broken: Str) -> Matching {
  match_entries(entries_of(working), entries_of(broken))
}

test "entries are matched by name, wherever they are" {
  expect matching_of("a1 b1 c1", "x1 c2 y1 a1") == Matching {
    matches: [:added(0), :both(0, 3), :removed(1), :both(2, 1), :added(2)],
    broken_order: [0, 3, 4, 1, 2],
  }
}

test "among entries with one name, equal ones are matched first, and the rest in order" {
  expect matching_of("a1 a2 a3", "a2 a3").matches == [:removed(0), :both(1, 0), :both(2, 1)]
  expect matching_of("a1 a2 a3", "a8 a2 a9").matches == [:both(0, 0), :both(1, 1), :both(2, 2)]
}
