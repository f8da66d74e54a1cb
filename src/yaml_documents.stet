// Cuts a YAML file into its documents. The markers between them are their leads.
import ./edition { Edition }
import ./meaning
import ./outline { Block, Entry, Line, join_lines, skip_comments }
import ./yaml { comment_marks }
import ./yaml_scanner { logical_lines, marker_of }

const marker = "---"

// The documents are a level of their own only if either file has several.
pub fn read_both(working: [u8], broken: [u8], edition: Edition) -> (Block, Block)? {
  (ours, theirs) = (try read_all(working, edition), try read_all(broken, edition))
  if version_of(ours) != version_of(theirs) { return none }
  if ours.entries.size > 1 or theirs.entries.size > 1 { return (ours, theirs) }
  (try only_document(ours), try only_document(theirs))
}

pub fn read_single(source: [u8], edition: Edition) -> Block? {
  only_document(try read_all(source, edition))
}

fn only_document(take file: Block) -> Block? {
  if file.entries.size != 1 { return none }
  var block = try file.entries.remove(0).block
  block.opening = file.opening + block.opening
  block.closing.extend(file.closing)
  block
}

// A version says how to read the values, so it can't be left to the layout.
fn version_of(file: Block) -> List<u8>? {
  copy (try outline.split_lines(file.opening).first_where(line => is_version(line))).text
}

fn is_version(line: Line) -> Bool { line.text.starts_with("%YAML ") }

pub fn read_all(source: [u8], edition: Edition) -> Block? {
  lines = logical_lines(source)
  var file = Block { kind: :documents }, at = 0
  for (start, end) in find_documents(lines) {
    file.entries.push(try read_document(lines[at..start], lines[start..end], edition))
    at = end
  }

  // Whichever document comes first takes over the first one's marker, or its lack of one.
  if file.entries.is_empty() {
    at = lines.find_where(line => marker_of(line) == :end) else lines.size
    file.opening = join_lines(lines[..at])
  } else {
    edit first = file.entries[0].wording
    file.opening = replace(edit first.empty_documents, []) + replace(edit first.lead, marker.bytes)
  }

  file.closing = join_lines(lines[at..])

  // A trial that lost every document, and only ended one, wouldn't load.
  if not file.entries.is_empty() and file.opening.is_empty() and file.closing.starts_with("...") {
    file.filler = marker.bytes
  }

  file
}

// Returns the lines that each document starts and ends at. It starts after its marker, unless some
// of it is on that line.
fn find_documents(lines: [Line]) -> List<(Size, Size)> {
  first = skip_comments(lines, 0, comment_marks)
  var start = if lines.get(first) is some(line) and is_version(line) { first + 1 } else { 0 }
  var found = List<(Size, Size)>()
  for end in first..=lines.size {
    if end < lines.size and marker_of(lines[end]) is none { continue }
    if skip_comments(lines, start, comment_marks) < end { found.push((start, end)) }
    start = if end < lines.size and has_more_than_marker(lines[end]) { end } else { end + 1 }
  }

  found
}

fn has_more_than_marker(line: Line) -> Bool {
  line.text[marker.size..].trim().first() is some(first) and first != '#'
}

fn read_document(lead: [Line], lines: [Line], edition: Edition) -> Entry? {
  // A directive would have to move with the document below it.
  if lines.any(line => is_version(line) or line.text.starts_with("%TAG ")) { return none }
  if marker_of(lines[0]) == :end { return none }

  follows_marker = marker_of(lines[0]) == :start
  var body = copy lines
  if follows_marker { body[0].text = lines[0].text[marker.size..] }

  first = skip_comments(body, 0, comment_marks)
  may_be_block = not follows_marker or yaml.properties_in(body[0].text) is not none
  block = if may_be_block { yaml.read_block(body, first, [], 0, edition) } else { none }
  if block is none and not is_one_value(body[first..]) { return none }

  var document = yaml.entry_of("", [], body, 0)
  document.value = outline.below_comments(document.value)
  document.block = block

  edit wording = document.wording
  wording.follows_marker = follows_marker
  (wording.empty_documents, wording.lead) =
    split_lead(concat([join_lines(lead), if follows_marker { marker } else { "" }]))

  // Text that ends a line is written without its trail.
  if wording.text.ends_with("\n") { wording.text.append(replace(edit wording.trail, [])) }
  document
}

// Returns the empty documents that come above a document, and its own markers.
fn split_lead(lead: [u8]) -> (List<u8>, List<u8>) {
  lines = outline.split_lines(lead)
  own = lines.find_last_where(line => marker_of(line) == :start) else 0
  if not lines[..own].any(line => marker_of(line) == :start) { return ([], lead) }
  (join_lines(lines[..own]), join_lines(lines[own..]))
}

// Several lines of bare text would be YAML too, but more likely the file isn't.
fn is_one_value(lines: [Line]) -> Bool {
  is_bare = lines[0].text.trim()[0] is not '[' | '{' | '"' | '\'' | '|' | '>' | '&' | '!'
  if is_bare and skip_comments(lines, 1, comment_marks) < lines.size { return false }
  meaning.read(join_lines(lines)) is not none
}
