// Reads a JSON object. Each object inside it is a section, and any other value, even a list, is one
// setting.
import json
import ./outline { Block, Entry }

const space = ascii_set(" \t\r\n")

pub fn read(source: [u8]) -> Block? {
  // The functions below rely on this check of the syntax and the depth.
  _ = json.parse_with(source, json.Options { allow_duplicates: true }) catch _ { return none }
  brace = source.skip(0, space)
  if source[brace] != '{' { return none }
  read_object(source, brace)
}

// `source` is all of the block: what comes before the brace, the object, and any space after it.
fn read_object(source: [u8], brace: Size) -> Block {
  var entries = List<Entry>(), at = brace + 1
  loop {
    start = source.skip(at, space)
    if source[start] == '}' { break }

    name_end = string_end(source, start)
    value_start = source.skip(source.skip(name_end, space) + 1, space)
    (value, value_end) = read_value(source, value_start)
    next = source.skip(value_end, space)

    // The space before the closing brace stays with the brace, whichever member comes last.
    end = if source[next] == ',' { next } else { value_end }
    entries.push(Entry {
      name: json.unquote(source[start..name_end].utf8_lossy()) else panic("a name is a string"),
      value,
      lead: source[at..start],
      text: source[start..value_end],
      trail: source[value_end..end],
      block: if source[value_start] == '{' {
        read_object(source[start..end], value_start - start)
      } else {
        none
      },
    })

    at = if source[next] == ',' { next + 1 } else { value_end }
  }

  Block { opening: source[..brace + 1], entries, closing: source[at..] }
}

// Returns the value without the space between its parts, and where it ends.
fn read_value(source: [u8], start: Size) -> (List<u8>, Size) {
  var compact = List<u8>(), at = start, depth = 0
  loop {
    byte = source[at]
    if depth == 0 and (byte is ',' | '}' or space.has(byte)) { return (compact, at) }
    if byte is '[' | '{' { depth += 1 }
    if byte is ']' | '}' { depth -= 1 }

    next = if byte == '"' { string_end(source, at) } else { at + 1 }
    if not space.has(byte) { compact.extend(source[at..next]) }
    at = next
  }
}

fn string_end(source: [u8], quote: Size) -> Size {
  var at = quote + 1
  while source[at] != '"' {
    at += if source[at] == '\\' { 2 } else { 1 }
  }

  at + 1
}
