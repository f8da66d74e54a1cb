// How a setting, a section or an item is recognized in a line that was read as part of a value.
// The setting `port = 80` has the sign name("port"), and the item `- name: web` has key("web") and
// opener(yaml_items). A value that has taken in either line has the same signs inside it.
import ./formats { Format }
import ./meaning
import ./outline { Entry, Kind }

pub type Sign =
  | name(Text)      // of a setting, or of an INI section in its brackets
  | key(List<u8>)   // of an item
  | line(List<u8>)  // with which an item that has no key begins
  | opener(Kind)    // the dash or the marker of any item or document

// Returns the signs by which an entry is known.
pub fn of_entry(format: Format, among: Kind, key: Text?, first_line: [u8]) -> List<Sign> {
  opener = Sign.opener(among)
  match (among, key) {
    (:settings, _) => if format.name_in(first_line) is some(name) { [:name(name)] } else { [] }
    (:documents, some(known)) => known.split('/').map(part => key_sign(part)) + [opener]
    (:documents, none) => [opener]
    (_, some(known)) => [key_sign(known), opener]
    (_, none) => [:line(bare(first_line)), opener]
  }
}

// Returns the signs in the text of an entry that's compared as one value. Its first line can't
// begin another entry, but may show which item it's in.
pub fn inside(format: Format, text: [u8]) -> List<Sign> {
  is_block_of_text = text.cut('\n').0.words().last()?.first() is some('|' | '>')
  var found = List<Sign>()
  for number, line in outline.split_lines(text) {
    if number > 0 and format.name_in(line.text) is some(name) { found.push(:name(name)) }
    first_word = line.text.words().first() else continue
    if number > 0 and not is_block_of_text {
      if first_word == "-" { found.push(:opener(:yaml_items)) }
      if first_word == "---" { found.push(:opener(:documents)) }
    }

    words = bare(line.text)
    for field in words.split_in(field_ends) {
      if field.cut('=') is (key, some(_)) { found.push(:key(key)) }
      if field.cut(':') is ("name" | "id" | "kind", some(key)) { found.push(:key(key)) }
    }

    if number > 0 or first_word == "-" { found.push(:line(words)) }
  }

  found
}

// Returns the texts of the values in an entry that take several lines, or that can't be read.
pub fn loose_values(entry: Entry) -> List<List<u8>> {
  if entry.block is some(block) { return block.entries.flat_map(inner => loose_values(inner)) }
  if entry.value.has('\n') or meaning.read(entry.value) is none { [entry.wording.text] } else { [] }
}

const field_ends = ascii_set(",\{}#")

fn key_sign(key: [u8]) -> Sign { :key(bare(key).split_in(field_ends)[0]) }

// Leaves out what a typo may have disturbed: the dashes of items, the spaces and the quotes.
fn bare(line: [u8]) -> List<u8> {
  var rest = line.trim_start()
  while rest.strip_prefix("- ") is some(after) { rest = after.trim_start() }
  rest.filter(byte => not byte.is_space() and byte is not '"' | '\'')
}
