// Follows YAML text line by line, keeping track of quotes, brackets and comments. That finds the
// markers between documents, the lines that one value joins, and the anchors and aliases.
import ./outline { Line }

// An alias can't refer to an anchor on the other side of a `new_document`.
pub type Mark = anchor(Text) | alias(Text) | new_document

// A & or a * is a mark only where a key or a value begins. `source` is a whole file, or begins with
// a setting's key.
pub fn marks_in(source: [u8]) -> List<Mark> {
  if not source.has('&') and not source.has('*') { return [] }

  var scanner = Scanner {}, marks = List<Mark>()
  for line in outline.split_lines(source) { scanner.read_line(line, edit marks) }
  marks
}

pub type Marker = start | end

// Returns none unless the line starts or ends a document.
pub fn marker_of(line: Line) -> Marker? {
  if line.text.get(3) is some(next) and not next.is_space() { return none }
  if line.text.starts_with("---") { return :start }
  if line.text.starts_with("...") { :end } else { none }
}

// Returns the lines, taking as one those that a value in quotes or brackets runs over, since their
// indentation means nothing. A value that doesn't end where a line does is left in pieces, because
// a missing quote may be just what the hunt is looking for.
pub fn logical_lines(source: [u8]) -> List<Line> {
  lines = outline.split_lines(source)
  if source.find_in(openers) is none { return lines }

  var scanner = Scanner {}, marks = List<Mark>(), joined = List<Line>(), at = 0

  // The line and the byte at which the current logical line began.
  var first = 0, start = 0
  for line in lines {
    if not scanner.is_enclosed() or marker_of(line) is not none {
      (first, start) = (joined.size, at)
    }

    scanner.read_line(line, edit marks)
    if scanner.is_enclosed() or scanner.scalar is not none {
      joined.push(line)
    } else {
      joined.truncate(first)
      joined.push(Line { text: source[start..at + line.text.size], ending: line.ending })
    }

    at += line.text.size + line.ending.size
  }

  joined
}

// The ways to write text. Each may go on for several lines.
type Scalar = plain | single_quoted | double_quoted | block

data Scanner {
  // The text that the scanner is in the middle of.
  scalar: Scalar? = none,
  open_brackets: Size = 0,
  // The column of the key or the dash that the current value belongs to.
  owner: Int = -1,
}

const blank = ascii_set(" \t")
const punctuation = ascii_set(",[]\{}")
const word_end = ascii_set(" \t,[]\{}")
const openers = ascii_set("'\"[\{")

fn Scanner.is_enclosed(self) -> Bool {
  @open_brackets > 0 or @scalar is some(:single_quoted | :double_quoted)
}

fn Scanner.read_line(edit self, line: Line, edit marks: List<Mark>) {
  if marker_of(line) is not none {
    marks.push(:new_document)
    self = Scanner {}
    @read(line.text, "---".size, edit marks)
  } else if not line.text.trim().is_empty() {
    @begin(line)
    @read(line.text, line.indent(), edit marks)
  }
}

// Outside quotes and brackets, text goes on only in lines that are further in than its owner.
fn Scanner.begin(edit self, line: Line) {
  if @scalar is some(:plain | :block) and @open_brackets == 0 and line.indent() <= @owner {
    @scalar = none
  }
}

fn Scanner.read(edit self, line: [u8], from: Size, edit marks: List<Mark>) {
  // `start` is where the current key or value began, with any anchor or tag.
  var at = from, start = from
  while at < line.size and @scalar != :block {
    rest = line[at..]
    if @scalar is some(:single_quoted | :double_quoted) {
      at += @read_quoted(rest)
    } else if rest[0] == '#' and (at == 0 or blank.has(line[at - 1])) {
      return
    } else if @is_indicator(rest) {
      if @open_brackets == 0 { @owner = start }
      @scalar = none
      at = line.skip(at + 1, blank)
      start = at
    } else if @scalar is none and rest[0] is '&' | '*' | '!' {
      at += read_property(rest, edit marks)
    } else {
      @read_unquoted(rest[0])
      at += 1
    }
  }
}

// Returns how many bytes it read. A doubled single quote just ends the text and begins it again.
fn Scanner.read_quoted(edit self, rest: [u8]) -> Size {
  if @scalar == :double_quoted and rest[0] == '\\' { return 2 }
  if rest[0] == (if @scalar == :double_quoted { '"' } else { '\'' }) { @scalar = none }
  1
}

// Returns true at a colon, a dash or a question mark that introduces a key or a value.
fn Scanner.is_indicator(self, rest: [u8]) -> Bool {
  stands_alone = rest.size == 1 or blank.has(rest[1])
  match rest[0] {
    ':' => stands_alone or (@open_brackets > 0 and @scalar is none)
    '-' | '?' => stands_alone and @scalar is none
    else => false
  }
}

fn Scanner.read_unquoted(edit self, byte: u8) {
  if @open_brackets > 0 and punctuation.has(byte) { @scalar = none }
  if @scalar is not none or blank.has(byte) { return }

  match byte {
    '[' | '{' => @open_brackets += 1
    ']' | '}' if @open_brackets > 0 => @open_brackets -= 1
    ',' if @open_brackets > 0 => {}
    '\'' => @scalar = :single_quoted
    '"' => @scalar = :double_quoted
    '|' | '>' if @open_brackets == 0 => @scalar = :block
    else => @scalar = :plain
  }
}

// Reads an anchor, an alias or a tag, and returns its size.
fn read_property(rest: [u8], edit marks: List<Mark>) -> Size {
  if rest.starts_with("!<") { return rest.find_or_end('>') + 1 }

  // A colon after an alias makes a key of it.
  word = rest[1..rest.find_in(word_end) else rest.size]
  name = word.strip_suffix(":") else word
  if rest[0] == '&' and not name.is_empty() { marks.push(:anchor(name.utf8_lossy())) }
  if rest[0] == '*' and not name.is_empty() { marks.push(:alias(name.utf8_lossy())) }
  1 + name.size
}
