// Reads files of `name = value` lines, with or without [sections]: INI, .env, .properties and TOML.
import ./edition { Edition }
import ./outline { Block, Entry, Line, Wording, entry_of_lines, join_lines, skip_comments }

const comment_marks = "#;"
const separators = ascii_set("=:")

// Returns none if a line isn't a setting, a section's header or a comment. The settings before the
// first header go in a section with no name, so that a trial can't put them below another.
pub fn read(source: [u8], edition: Edition) -> Block? {
  lines = outline.split_lines(source)
  first = skip_comments(lines, 0, comment_marks)
  var at = first
  unnamed = Block {
    opening: join_lines(lines[..first]),
    entries: try read_settings(lines, edit at, edition),
  }

  var sections: List<Entry> = [
    Entry {
      name: "",
      value: [],
      wording: Wording { text: join_lines(lines[..at]) },
      block: unnamed,
    },
  ]

  sections.append(try read_sections(lines, edit at, "", edition))
  Block { entries: sections, closing: join_lines(lines[at..]) }
}

// Reads sections for as long as their names begin with `prefix`, and leaves `at` after the last.
fn read_sections(lines: [Line], edit at: Size, prefix: Str, edition: Edition) -> List<Entry>? {
  var sections = List<Entry>()
  loop {
    header = skip_comments(lines, at, comment_marks)
    if header == lines.size { return sections }

    (path, label) = try split_header(lines[header].text, edition)
    name = path.strip_prefix(prefix) else return sections
    lead = lines[at..header]
    at = header + 1
    var block = Block {
      opening: join_lines(lines[header..at]),
      entries: try read_settings(lines, edit at, edition),
    }

    // In TOML, [a.b] belongs to the [[a]] above it, which is one item of a list.
    if label.starts_with("[[") {
      block.entries.append(try read_sections(lines, edit at, "{path}.", edition))
    }

    sections.push(Entry {
      ..entry_of_lines(name, lead, lines[header..at], 0),
      label,
      block,
      is_open_ended: true,
    })
  }
}

// Reads up to the next header, and leaves `at` after the last setting.
fn read_settings(lines: [Line], edit at: Size, edition: Edition) -> List<Entry>? {
  var settings = List<Entry>(), margin = Int.max_value()
  loop {
    start = skip_comments(lines, at, comment_marks)
    if start == lines.size or is_header(lines[start].text) { return settings }

    (name, value_start) = try split_setting(lines[start].text, edition)
    end = start + try line_count_of_setting(lines[start..], value_start)
    margin = min(margin, lines[start].indent())
    var setting = entry_of_lines(name, lines[at..start], lines[start..end], value_start)
    setting.wording.is_at_margin = lines[start].indent() == margin
    settings.push(setting)
    at = end
  }
}

// A section's name keeps its brackets, so that it's never a setting's.
// Stretches are found by these names, which are only compared with each other. They're read whole
// in a hunt of any edition, since one that's cut at a colon would match unrelated settings.
pub fn name_in(line: [u8]) -> Text? {
  if is_header(line) {
    "[{(try split_header(line, :third)).0}]"
  } else {
    split_setting(line, :third)?.0
  }
}

pub fn is_header(line: [u8]) -> Bool { line.trim_start().starts_with("[") }

// Returns the section's name, and its label, which is all of the line but a comment.
fn split_header(line: [u8], edition: Edition) -> (Text, List<u8>)? {
  text = line.trim()
  bracket = try if edition.has_whole_names {
    find_unquoted(text, at => text[at] == ']')
  } else {
    text.find(']')
  }

  (opened, rest) = (text[..bracket], text[bracket + 1..])
  name = opened.trim_chars(ascii_set("[")).trim()
  if name.is_empty() { return none }
  end = rest.find_where(byte => comment_marks.bytes.has(byte)) else rest.size
  (name.utf8_lossy(), outline.without_spaces(concat([opened, "]", rest[..end]])))
}

// Returns the setting's name, and where its value starts. A word alone is a setting with no value.
fn split_setting(line: [u8], edition: Edition) -> (Text, Size)? {
  // These begin an item or a document in YAML, and settings mustn't be matched across them.
  if line.words().first() is some("-" | "---" | "...") { return none }

  separator = find_separator(line, edition) else {
    is_word = line.trim().all(byte => byte.is_letter() or byte.is_digit() or "_-.".bytes.has(byte))
    return if is_word { (line.trim().utf8_lossy(), line.size) } else { none }
  }

  written = line[..separator].trim()
  name = (written.strip_prefix("export ") else written).trim()

  // What follows a colon may really be a value, and so says nothing about the file's format.
  if name.is_empty() or name.cut(':').0.any(byte => "\{}<>".bytes.has(byte)) { return none }
  (name.utf8_lossy(), line.size - line[separator + 1..].trim_start().size)
}

// A name ends at the first `=`, or at an earlier colon that's followed by a space, a tab or `=`.
// With no `=`, it ends at the first colon.
fn find_separator(line: [u8], edition: Edition) -> Size? {
  if not edition.has_whole_names { return line.find_in(separators) }
  if line.find_last('=') is some(last) {
    end = find_unquoted(line, at => line[at..] is ['=', ..] | [':', ' ' | '\t' | '=', ..])
    if end is some(at) and at <= last { return at }
  }

  find_unquoted(line, at => line[at] == ':')
}

// An apostrophe in a word isn't a quote, and nor is one that's never closed.
fn find_unquoted(line: [u8], is_wanted: fn(Size) -> Bool) -> Size? {
  var at = 0
  while at < line.size {
    if is_wanted(at) { return at }
    is_quote = line[at] is '"' | '\'' and (at == 0 or not outline.is_in_word(line[at - 1]))
    at += if is_quote { quoted_size(line[at..]) else 1 } else { 1 }
  }

  none
}

fn quoted_size(text: [u8]) -> Size? {
  var at = 1
  while (try text.get(at)) != text[0] {
    at += if text[0] == '"' and text[at] == '\\' { 2 } else { 1 }
  }

  at + 1
}

// A value goes on until its opening quote or bracket is closed, after a backslash, and on lines
// that are indented further. Returns none if it's never closed.
fn line_count_of_setting(lines: [Line], value_start: Size) -> Size? {
  indent = lines[0].indent()
  var count = try line_count_of_enclosed(lines, value_start)

  // A value that hangs below its name goes on past blank lines and comments, as it does for YAML
  // and for Python. After any other, a gap more likely comes before an unevenly indented setting.
  var is_hanging = may_hang(lines[0].text, value_start)
  while lines.get(count) is some(next) {
    if is_hanging {
      after_gap = skip_comments(lines, count, comment_marks)
      is_hanging = lines.get(after_gap) is some(line) and line.indent() > indent
      if is_hanging { count = after_gap + 1 }
      continue
    }

    if next.text.trim().is_empty() or is_header(next.text) { break }
    if not lines[count - 1].text.ends_with("\\") {
      if next.indent() <= indent { break }
      is_hanging = not next.is_comment(comment_marks)
    }

    count += 1
  }

  count
}

// Returns true for a line such as `deps =`, or one that could be YAML.
fn may_hang(line: [u8], value_start: Size) -> Bool {
  label = line[..value_start].trim_end()
  label.ends_with(":") or (label.ends_with("=") and value_start == line.size)
}

const quotes: List<Text> = [`"""`, "'''", `"`, "'"]

fn line_count_of_enclosed(lines: [Line], value_start: Size) -> Size? {
  value = lines[0].text[value_start..]
  if value.first() is not some('[' | '{' | '"' | '\'') { return 1 }

  var depth = 0, open_quote = ""
  for number, line in lines {
    var rest = if number == 0 { value } else { line.text }
    while rest.first() is some(byte) {
      var used = 1
      if not open_quote.is_empty() {
        if byte == '\\' and open_quote.starts_with(`"`) {
          used = min(2, rest.size)
        } else if rest.starts_with(open_quote) {
          used = replace(edit open_quote, "").size
        }
      } else if quotes.first_where(quote => rest.starts_with(quote)) is some(quote) {
        (open_quote, used) = (quote, quote.size)
      } else {
        match byte {
          '[' | '{' => depth += 1
          ']' | '}' => depth -= 1
          '#' => used = rest.size
          else => {}
        }
      }

      if depth == 0 and open_quote.is_empty() { return number + 1 }
      rest = rest[used..]
    }
  }

  none
}
