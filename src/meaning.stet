// What a JSON or YAML value says, whatever its comments, spacing, quotes and order of settings.
import json

pub type Meaning =
  | text(Text)
  | number(Text)
  | other(List<u8>)  // null, true, false, an alias, or what couldn't be read
  | list(List<Meaning>)
  | mapping(List<(Text, Meaning)>)  // sorted by name
  | marked(List<u8>, Meaning)       // an anchor or a tag, and the value that it's on

pub fn mapping_of(fields: [(Text, Meaning)]) -> Meaning {
  :mapping(fields.sorted_by(field => field.0[..]))
}

// Returns none unless this is text or a number.
pub fn Meaning.word(self) -> Text? {
  match self {
    :text(word) | :number(word) => word
    :marked(_, value) => value.word()
    else => none
  }
}

pub fn Meaning.field(self, name: Str) -> Meaning? {
  match self {
    :mapping(fields) => fields.last_where(field => field.0 == name)?.1
    :marked(_, value) => value.field(name)
    else => none
  }
}

// Returns none unless `source` is one scalar, or one list or mapping in brackets.
pub fn read(source: [u8]) -> Meaning? {
  var reader = Reader { rest: source }
  value = try reader.read_value(0, is_enclosed: false)
  if reader.peek() is none { value } else { none }
}

// A value that's nested deeper isn't read, so that a file can't exhaust the stack.
const max_depth = 100

const word_end = ascii_set(" \t\r\n,[]\{}")

data Reader { rest: [u8] }

// Skips spaces and comments, and returns the byte after them.
fn Reader.peek(edit self) -> u8? {
  loop {
    @rest = @rest.trim_start()
    if not @rest.starts_with("#") { return @rest.first() }
    @rest = @rest[@rest.find_or_end('\n')..]
  }
}

fn Reader.accept(edit self, wanted: u8) -> Bool {
  if @peek() != wanted { return false }
  @rest = @rest[1..]
  true
}

fn Reader.advance(edit self, size: Size) -> List<u8> {
  passed = copy @rest[..size]
  @rest = @rest[size..]
  passed
}

fn Reader.read_value(edit self, depth: Size, is_enclosed: Bool) -> Meaning? {
  if depth > max_depth { return none }
  match @peek() {
    some('&' | '!') => {
      mark = @advance(@rest.find_in(word_end) else @rest.size)
      :marked(mark, try @read_value(depth + 1, is_enclosed))
    }
    some('[') => :list((try @read_members(']', depth)).map(((first, second)) => {
      if second is some(value) { mapping_of([(first.name(), value)]) } else { first }
    }))
    some('{') => mapping_of(
      (try @read_members('}', depth)).map(((key, value)) => (key.name(), value else :other([])))
    )
    some('"' | '\'') => :text(try @read_quoted())
    some('|' | '>') if not is_enclosed => :text(block_text(@advance(@rest.size)))
    else => @read_plain(is_enclosed)
  }
}

fn Meaning.name(self) -> Text {
  if self is :other(word) { word.utf8_lossy() } else { @word() else "{self}" }
}

// Returns what's before and after each member's colon, if it has one.
fn Reader.read_members(edit self, closer: u8, depth: Size) -> List<(Meaning, Meaning?)>? {
  @rest = @rest[1..]
  var members = List<(Meaning, Meaning?)>()
  while not @accept(closer) {
    first = try @read_value(depth + 1, is_enclosed: true)
    second = if @accept(':') { some(try @read_value(depth + 1, is_enclosed: true)) } else { none }
    members.push((first, second))
    if not @accept(',') and @peek() != closer { return none }
  }

  members
}

// Text with an escape that JSON lacks is left as it's written.
fn Reader.read_quoted(edit self) -> Text? {
  quote = @rest[0]
  escape = if quote == '"' { "\\" } else { "''" }
  var end = 1
  while (try @rest.get(end)) != quote or @rest[end..].starts_with(escape) {
    end += if @rest[end..].starts_with(escape) { 2 } else { 1 }
  }

  quoted = folded(@advance(end + 1))
  inside = quoted[1..quoted.size - 1]
  if quote == '"' { json.unquote(quoted) else inside } else { inside.replace("''", "'") }
}

fn Reader.read_plain(edit self, is_enclosed: Bool) -> Meaning {
  var end = 0
  while end < @rest.size and not ends_plain(@rest[end..], is_enclosed) { end += 1 }

  word = folded(@advance(end))
  if word.lower_ascii() is "" | "~" | "null" | "true" | "false" or word.starts_with("*") {
    :other(word.bytes)
  } else if word.to_float() is none {
    :text(word)
  } else {
    :number(word)
  }
}

fn ends_plain(rest: [u8], is_enclosed: Bool) -> Bool {
  match rest {
    [',' | '[' | ']' | '{' | '}', ..] => is_enclosed
    [':'] => true
    [':', next, ..] => next.is_space()
    [first, '#', ..] => first.is_space()
    else => false
  }
}

// Outside a block, a line break in text is a space, and a blank line is a line break.
fn folded(text: [u8]) -> Text {
  if not text.trim().has('\n') { return text.trim().utf8_lossy() }
  lines = text.trim().split('\n').map(line => line.trim())
  lines.split_where(line => line.is_empty()).map(run => run.join(" ")).join("\n").utf8_lossy()
}

fn block_text(block: [u8]) -> Text {
  (first_line, some(body)) = block.cut('\n') else return ""
  header = first_line.cut(' ').0
  lines = body.split('\n').list()
  margin = lines.filter_map(line => first_column(line)).first() else 0

  // Only a comment can be further out than the first line.
  end = lines.find_where(line => first_column(line) is some(at) and at < margin) else lines.size
  var whole = lines[..end].map(line => line[min(margin, line.size)..]).join("\n")
  if end < lines.size { whole.push('\n') }

  size = whole.find_last_where(byte => byte != '\n').map(last => last + 1) else 0
  text = if header.starts_with(">") { folded(whole[..size]) } else { whole[..size].utf8_lossy() }
  breaks = whole.size - size
  text + "\n".repeat(
    if header.has('-') { 0 } else if header.has('+') { breaks } else { min(breaks, 1) }
  )
}

fn first_column(line: [u8]) -> Size? { line.find_where(byte => byte != ' ') }
