// A configuration cut into named entries, whatever its format. Every byte of the file is kept.

// A setting, or a section of them.
pub data Entry {
  name: Text,
  // The words that introduce it, as in `export A=`, `'on':` or `[[s]]`, with the spaces left out.
  label: List<u8> = [],
  // What's compared and shown. Two entries with one name, label and value differ only in layout.
  value: List<u8>,
  wording: Wording,
  // Whether a setting that came after it would be read as part of it, as after an INI header.
  is_open_ended: Bool = false,
  // For a section, its text and trail again, cut into the entries inside.
  block: Block? = none,
}

// How an entry is written. In the file it's `lead`, `text` and `trail`, in that order.
pub data Wording {
  // The comments and blank space before it.
  lead: List<u8> = [],
  text: List<u8> = [],
  // Its line ending, or the space after it.
  trail: List<u8> = [],
  // Whether the lead is only a guess. A lone JSON item doesn't show what would come between two.
  is_lead_guessed: Bool = false,
  // Whether it would be read as more of an earlier setting if it were indented further than that.
  is_at_margin: Bool = false,
  // Whether it's a document that begins on the line of its `---`.
  follows_marker: Bool = false,
  // For a document, those that come before its lead and are empty or only comments.
  empty_documents: List<u8> = [],
}

// What a block's entries are. Only settings have names. The lead of a JSON item or of a document
// only separates it from the one before, so whichever comes first goes without.
pub table Kind | noun: Str {
  settings     | "setting"
  json_items   | "item"
  yaml_items   | "item"
  documents    | "document"
}

pub data Block {
  kind: Kind = :settings,
  opening: List<u8> = [],
  entries: List<Entry> = [],
  closing: List<u8> = [],
  // What has to stand in for the entries if a trial has none of them.
  filler: List<u8> = [],
  // The entries of two blocks can be mixed only if this is the same in both. In YAML it's the
  // margin, and then any anchor or tag.
  shape: List<u8> = [],
  // For a YAML item, the column of a dash that was taken out of its first entry.
  dash: Size? = none,
}

pub fn Block.mixes_with(self, other: Block) -> Bool {
  @kind == other.kind and @shape == other.shape
}

pub data Line { text: [u8], ending: [u8] }

pub fn split_lines(source: [u8]) -> List<Line> {
  var lines = List<Line>(), rest = source
  while not rest.is_empty() {
    feed = rest.find('\n') else {
      lines.push(Line { text: rest, ending: rest[..0] })
      break
    }

    end = if rest[..feed].ends_with("\r") { feed - 1 } else { feed }
    lines.push(Line { text: rest[..end], ending: rest[end..feed + 1] })
    rest = rest[feed + 1..]
  }

  lines
}

pub fn join_lines(lines: [Line]) -> List<u8> {
  var joined = List<u8>()
  for line in lines {
    joined.extend(line.text)
    joined.extend(line.ending)
  }

  joined
}

pub fn indent_of(text: [u8]) -> Size { text.size - text.trim_start().size }

pub fn without_spaces(text: [u8]) -> List<u8> { text.filter(byte => not byte.is_space()) }

// Any byte that isn't ASCII may be part of a letter.
pub fn is_in_word(byte: u8) -> Bool { byte.is_letter() or byte.is_digit() or byte >= 0x80 }

pub fn Line.indent(self) -> Size { indent_of(@text) }

// `marks` has the characters that begin a comment.
pub fn Line.is_comment(self, marks: Str) -> Bool {
  @text.trim_start().first() is some(first) and marks.bytes.has(first)
}

// Makes an entry of the lines in `body`. Its value is all that follows `value_start` in them.
pub fn entry_of_lines(take name: Text, lead: [Line], body: [Line], value_start: Size) -> Entry {
  require not body.is_empty() and value_start <= body[0].text.size

  last = body[body.size - 1]
  text = concat([join_lines(body[..body.size - 1]), last.text])
  Entry {
    name,
    label: without_spaces(text[..value_start]),
    value: text[value_start..].replace("\r\n", "\n"),
    wording: Wording { lead: join_lines(lead), text, trail: last.ending },
  }
}

// Returns the position of the first line from `start` on that isn't blank or a comment, or the
// number of lines.
pub fn skip_comments(lines: [Line], start: Size, marks: Str) -> Size {
  for at in start..lines.size {
    if not lines[at].text.trim().is_empty() and not lines[at].is_comment(marks) { return at }
  }

  lines.size
}

// Returns the text from its first line that isn't blank or a # comment.
pub fn below_comments(text: [u8]) -> [u8] {
  var rest = text
  while rest.cut('\n') is (line, some(below)) and line.trim().first() is none | some('#') {
    rest = below
  }

  rest
}

test "lines keep their endings" {
  source = "a\r\n\nb".bytes
  expect split_lines(source).map(line => line.text.utf8_lossy()) == ["a", "", "b"]
  expect join_lines(split_lines(source)) == source
}
