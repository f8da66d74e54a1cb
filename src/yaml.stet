// Reads a YAML document that's a mapping or a list. Each mapping or list with dashes inside it is a
// section, and any other value, such as a list in brackets or a block of text, is one setting.
import ./edition { Edition }
import ./meaning
import ./outline { Block, Entry, Line, entry_of_lines, join_lines, skip_comments }

pub const comment_marks = "#"

// A section that's nested deeper is one setting, so that a file can't exhaust the stack.
const max_depth = 100

// Reads a file as the hunts that take lists whole always have. It has to be one mapping.
pub fn read_with_whole_lists(source: [u8], edition: Edition) -> Block? {
  lines = outline.split_lines(source)
  first = skip_comments(lines, 0, comment_marks)
  has_marker = lines.get(first) is some(line) and line.text.trim_end() == "---"
  read_block(lines, if has_marker { first + 1 } else { first }, [], 0, edition)
}

// The lines before `from` open the block. Returns none if the rest aren't a mapping or a list.
pub fn read_block(
  lines: [Line],
  from: Size,
  properties: [u8],
  depth: Size,
  edition: Edition,
) -> Block? {
  if depth > max_depth { return none }

  first = skip_comments(lines, from, comment_marks)
  indent = (try lines.get(first)).indent()

  // An anchor or a tag may have a line of its own.
  if edition.compares_items
      and properties.is_empty()
      and properties_in(lines[first].text) is some(own)
      and not own.ends_with(":") {
    return read_block(lines, first + 1, own, depth, edition)
  }

  is_list = edition.compares_items and is_item(lines[first].text.trim())
  var entries = List<Entry>(), at = first
  loop {
    start = skip_comments(lines, at, comment_marks)
    if start == lines.size { break }
    if lines[start].indent() != indent { return none }

    end = start + line_count_of_entry(lines[start..], edition)
    (lead, body) = (lines[at..start], lines[start..end])
    entry = if is_list {
      read_item(lead, body, depth, edition)
    } else {
      read_setting(lead, body, depth, edition)
    }

    entries.push(try entry)
    at = end
  }

  // Each item of these has to have exactly one key.
  if is_list and properties.words().any(word => word is "!!omap" | "!!pairs") {
    for edit entry in entries { entry.block = none }
  }

  // Dashes may be level with their key, but brackets may not.
  margin = lines[first].text[..indent]
  is_level = depth > 0 and first > 0 and lines[0].indent() == indent
  empty = if not is_list { `{}` } else if is_level { "  []" } else { "[]" }
  Block {
    kind: if is_list { :yaml_items } else { :settings },
    opening: join_lines(lines[..first]),
    entries,
    closing: join_lines(lines[at..]),
    // A key with nothing below it would be null, and so would an item or a document.
    filler: concat([margin, empty, lines[0].ending]),
    shape: concat([margin, properties]),
  }
}

fn read_setting(lead: [Line], body: [Line], depth: Size, edition: Edition) -> Entry? {
  if edition.compares_items and is_only_a_value(body[0].text.trim()) { return none }
  (name, value_start) = try split_key(body[0].text)
  read_entry(name, lead, body, value_start, depth, edition)
}

// Returns true for a line such as `"a\": b"` or `&v {a: b}`, in which `split_key` would find a key.
fn is_only_a_value(text: [u8]) -> Bool {
  text[0] is '"' | '\'' | '&' | '!' and meaning.read(text) is not none
}

fn read_item(lead: [Line], body: [Line], depth: Size, edition: Edition) -> Entry? {
  line = body[0].text
  if not is_item(line.trim()) { return none }

  dash = body[0].indent()
  value_start = line.size - line[dash + 1..].trim_start().size
  var item = read_entry("", lead, body, value_start, depth, edition)

  // A block that begins beside the dash is read as if that were a space, so that any of its entries
  // can come first.
  if properties_in(line[value_start..]) is none {
    undashed = concat([line[..dash], " ", line[dash + 1..]])
    lines = [Line { text: undashed, ending: body[0].ending }] + body[1..]
    item.block = read_block(lines, 0, [], depth + 1, edition)
    if edit item.block is some(block) { block.dash = dash }
  }

  // Its margin isn't in the value then, and yet says which lines are inside which.
  if item.block is some(block) { item.label.extend(block.shape) }
  item
}

fn read_entry(
  take name: Text,
  lead: [Line],
  body: [Line],
  value_start: Size,
  depth: Size,
  edition: Edition,
) -> Entry {
  entry = entry_of(name, lead, body, value_start)
  properties = properties_in(body[0].text[value_start..]) else return entry
  Entry { ..entry, block: read_block(body, 1, properties, depth + 1, edition) }
}

// Makes an entry of these lines, without looking for a block inside it.
pub fn entry_of(take name: Text, lead: [Line], body: [Line], value_start: Size) -> Entry {
  var entry = entry_of_lines(name, lead, body, value_start)

  // This line break is part of the value, so it mustn't come and go with the layout.
  if final_text(body) is some(text)
      and not text.header.has('-')
      and not entry.wording.trail.is_empty() {
    entry.value.push('\n')
    entry.wording.text.append(replace(edit entry.wording.trail, []))
  }

  entry
}

// Only an anchor, a tag or a comment can come between a key or a dash and the block below it.
// Returns none if the rest of that line has anything else.
pub fn properties_in(rest: [u8]) -> [u8]? {
  properties = rest.cut('#').0.trim()
  if properties.words().all(word => word[0] is '&' | '!') { properties } else { none }
}

// An entry takes the lines below it that are indented further, and a setting takes the items of a
// list, which needn't be. It takes the blank lines after those only if they may be part of its
// value.
fn line_count_of_entry(lines: [Line], edition: Edition) -> Size {
  indent = lines[0].indent()
  takes_items = not is_item(lines[0].text.trim())
  var count = 1
  for at in 1..lines.size {
    text = lines[at].text.trim()
    if text.is_empty() { continue }
    if lines[at].indent() > indent
        or (takes_items and lines[at].indent() == indent and is_item(text)) {
      count = at + 1
    } else if not text.starts_with("#") {
      break
    }
  }

  text = final_text(lines[..count]) else return count
  for at in count..lines.size {
    if not lines[at].text.trim().is_empty() { break }

    // Spaces that reach past the margin are text.
    has_text =
      edition.compares_items and text.margin is some(margin) and lines[at].text.size > margin
    if has_text or text.header.has('+') { count = at + 1 }
  }

  count
}

// The header is a word such as `|`, `>-` or `|2+`. With a minus the text has no final line break,
// and with a plus it has the blank lines after it too.
data TextBlock { header: [u8], margin: Int? }

// Returns the block of text that these lines end in, if they do.
fn final_text(lines: [Line]) -> TextBlock? {
  if not lines.any(line => line.text.has('|') or line.text.has('>')) { return none }

  var header: [u8]? = none, indent = 0, margin: Int? = none
  for line in lines {
    if line.text.trim().is_empty() { continue }
    if header is not none and line.indent() > indent {
      margin = margin else line.indent()
      continue
    }

    (header, margin) = (line.text.cut_bytes(" #").0.words().last(), none)
    if header is some(word) and not is_text_header(word) { header = none }
    if owner_column(line) is some(column) { indent = column }
  }

  word = try header
  stated = word.filter_map(byte => byte.to_digit(10)).first()
  TextBlock { header: word, margin: stated.map(extra => indent + extra) else margin }
}

// Returns the column of the key or the dash that the end of this line belongs to, if it has one.
fn owner_column(line: Line) -> Int? {
  var rest = line.text.trim_start(), dash: Int? = none
  while is_item(rest) {
    dash = line.text.size - rest.size
    rest = rest[1..].trim_start()
  }

  if not rest.is_empty() and split_key(rest) is not none {
    line.text.size - rest.size
  } else {
    dash
  }
}

fn is_text_header(word: [u8]) -> Bool {
  word[0] is '|' | '>'
    and word[1..].all(byte => byte is '+' | '-' | '1'..='9')
    and not (word.has('+') and word.has('-'))
}

fn is_item(text: [u8]) -> Bool { text == "-" or text.starts_with("- ") }

pub fn name_in(line: [u8]) -> Text? {
  if line.trim().is_empty() { none } else { split_key(line)?.0 }
}

// Returns the key, and where its value starts.
fn split_key(line: [u8]) -> (Text, Size)? {
  text = line.trim_start()
  quote_end = if text[0] is '"' | '\'' { 2 + try text[1..].find(text[0]) } else { 0 }
  colon = quote_end + try concat([text[quote_end..], " "]).find_bytes(": ")
  key = text[..colon].trim()
  if text[0] == '#' or text[quote_end..colon].contains(" #") { return none }
  if quote_end == 0
      and (key.is_empty() or is_item(key) or key[0] is '[' | '{' | '?' or key.has('=')) {
    return none
  }

  name = if quote_end > 0 { text[1..quote_end - 1] } else { key }
  (name.utf8_lossy(), line.size - text[colon + 1..].trim_start().size)
}
