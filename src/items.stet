// Tells apart the items of a list, which have no names of their own, and pairs them. A file's
// documents are items too.
import unicode
import ./meaning { Meaning }
import ./outline { Block, Entry }
import ./pairs { Pairs }
import ./subsequence

pub type Identity = keyed(Text) | keyless(Meaning)

pub fn Identity.key(self) -> Text? {
  if self is :keyed(key) { key } else { none }
}

// A setting's key is its name.
pub fn identify(block: Block) -> List<Identity> {
  if block.kind is :settings {
    return block.entries.map(entry => Identity.keyed(entry.name))
  }

  block.entries.map(item => {
    value = meaning_of(item)
    found = if block.kind is :documents { document_key(value) } else { item_key(value) }
    if found is some(key) { Identity.keyed(key) } else { :keyless(value) }
  })
}

fn meaning_of(entry: Entry) -> Meaning {
  block = entry.block else return meaning.read(entry.value) else :other(entry.value)
  value: Meaning = if block.kind is :settings {
    meaning.mapping_of(block.entries.map(inner => (copy inner.name, meaning_of(inner))))
  } else {
    :list(block.entries.map(inner => meaning_of(inner)))
  }

  properties = block.shape.trim()
  if properties.is_empty() { value } else { :marked(properties, value) }
}

fn item_key(item: Meaning) -> Text? {
  text = item.word() else return item.field("name")?.word() else item.field("id")?.word()
  (key, some(_)) = text.cut('=') else return none
  is_name = key.char_list()
    .all(char => unicode.is_letter(char) or unicode.is_digit(char) or char is '_' | '-' | '.')
  if is_name and not key.is_empty() { key } else { none }
}

fn document_key(document: Meaning) -> Text? {
  kind = try document.field("kind")?.word()
  name = try document.field("metadata")?.field("name")?.word()
  "{kind}/{name}"
}

// Pairs the items that have no key, once those with keys have been paired.
pub fn pair_keyless(edit paired: Pairs, working: [Identity], broken: [Identity]) {
  // Items may pair if they have the same symbol. One with a key shares it with just its partner.
  var symbols = Map<Meaning, Size>()
  first_free = working.size + broken.size
  ours =
    List<Size>.filled_by(working.size, at => working[at].symbol(edit symbols, first_free) else at)
  theirs = List<Size>.filled_by(broken.size, at => {
    broken[at].symbol(edit symbols, first_free) else paired.in_working[at] else (working.size + at)
  })

  if symbols.is_empty() { return }
  for (at, partner) in subsequence.longest_common(ours, theirs, first_free + symbols.size) {
    if working[at] is :keyless(_) { paired.pair(at, partner) }
  }

  // Equal items pair even if they've moved.
  paired.pair_off<Size>(at => ours[at], at => theirs[at])

  working_places = places(working, at => paired.in_broken[at].map(_ => at))
  broken_places = places(broken, at => paired.in_working[at])
  paired.pair_off<Place>(at => working_places[at], at => broken_places[at])
}

fn Identity.symbol(self, edit symbols: Map<Meaning, Size>, first_free: Size) -> Size? {
  :keyless(value) = self else return none
  symbols.get_or_insert(value, first_free + symbols.size)
}

// A paired item is known by its position in the working list.
type Place = at_start | after(Size)

// For each item with no key, returns the paired item that it follows.
fn places(list: [Identity], paired_as: fn(Size) -> Size?) -> List<Place?> {
  var place = Place.at_start
  List.filled_by(list.size, at => {
    if paired_as(at) is some(item) { place = :after(item) }
    if list[at] is :keyless(_) { some(place) } else { none }
  })
}
