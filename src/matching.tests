// Each word is an entry: a letter for its name, and then its value.
fn entries_of(words: Str) -> List<Entry> {
  words.words()
    .map(word => Entry { name: word[..1], value: word[1..].bytes, wording: outline.Wording {} })
}

fn matching_of(working: Str, broken: Str) -> Matching {
  match_entries(entries_of(working), entries_of(broken))
}

test "entries are matched by name, wherever they are" {
  expect matching_of("a1 b1 c1", "x1 c2 y1 a1") == Matching {
    matches: [:added(0), :both(0, 3), :removed(1), :both(2, 1), :added(2)],
    broken_order: [0, 3, 4, 1, 2],
  }
}

test "among entries with one name, equal ones are matched first, and the rest in order" {
  expect matching_of("a1 a2 a3", "a2 a3").matches == [:removed(0), :both(1, 0), :both(2, 1)]
  expect matching_of("a1 a2 a3", "a8 a2 a9").matches == [:both(0, 0), :both(1, 1), :both(2, 2)]
}

// Each word is an item's value.
fn list_of(words: Str) -> outline.Block {
  outline.Block {
    kind: :json_items,
    entries: words.words()
      .map(word => Entry { name: "", value: word.bytes, wording: outline.Wording {} }),
  }
}

fn item_matching(working: Str, broken: Str) -> Matching {
  (ours, theirs) = (list_of(working), list_of(broken))
  match_items(ours.entries, theirs.entries, items.identify(ours), items.identify(theirs))
}

test "an item's key is its name, or else its id, or what precedes its first equals sign" {
  (item, key) = each(
    (`{"id":1,"name":"a"}`, "a"),
    (`{"id":1.5,"name":null}`, "1.5"),
    (`{"name":["a"],"id":true}`, "none"),
    ("A=1=2", "A"),
    (`"--é_2.x="`, "--é_2.x"),
    ("a/b=1", "none"),
    ("=1", "none"),
    ("A", "none"),
  )
  expect (items.identify(list_of(item))[0].key() else "none") == key
}

test "items pair by key, and never with an item that has another key or none" {
  expect item_matching("A=1 B=1", "x A=2 C=1").matches
    == [:added(0), :both(0, 1), :added(2), :removed(1)]
  expect item_matching("A=1 A=2", "A=2").matches == [:removed(0), :both(1, 0)]
}

test "equal items pair so as to keep the most in order, and even if they've moved" {
  expect item_matching("x a x", "a x").matches == [:removed(0), :both(1, 0), :both(2, 1)]
  expect item_matching("x A=1 x", "A=2 x").matches == [:removed(0), :both(1, 0), :both(2, 1)]
  expect item_matching("a b c", "c a b")
    == Matching { matches: [:both(0, 1), :both(1, 2), :both(2, 0)], broken_order: [2, 0, 1] }
}

test "the other items pair off in order, if they follow the same paired item or none" {
  expect item_matching("p a q r b", "x b y a K=1 z").matches
    == [:both(0, 0), :both(1, 3), :added(4), :both(2, 5), :removed(3), :both(4, 1), :added(2)]
}

test "both orders have every item of each list once, and keep that list's own order" (
  working: List<u8>,
  broken: List<u8>,
) {
  words = ["a", "b", "c", "A=1", "A=2", "B=1"]
  Matching { matches, broken_order } = item_matching(
    working.map(choice => words[choice % words.size]).join(" "),
    broken.map(choice => words[choice % words.size]).join(" "),
  )
  expect broken_order.sorted() == List<Size>.filled_by(matches.size, at => at)
  expect matches.filter_map(found => if found is :both(at, _) | :removed(at) { at } else { none })
    == List<Size>.filled_by(working.size, at => at)
  expect broken_order.filter_map(position => if matches[position] is :both(_, at) | :added(at) {
    at
  } else {
    none
  }) == List<Size>.filled_by(broken.size, at => at)
}
