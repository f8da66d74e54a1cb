// Reads a JSON object or list. Each one inside it is a section, and any other value is one setting.
import json
import ./edition { Edition }
import ./outline { Block, Entry, Wording }

const space = ascii_set(" \t\r\n")

pub fn read(source: [u8], edition: Edition) -> Block? {
  // The functions below rely on this check of the syntax and the depth.
  _ = json.parse_with(source, json.Options { allow_duplicates: true }) catch _ { return none }
  read_block(source, source.skip(0, space), edition)
}

// `source` is all of the block: what comes before the value, the value, and any space after it.
fn read_block(source: [u8], value_start: Size, edition: Edition) -> Block? {
  match source[value_start] {
    '{' => read_members(source, value_start, edition)
    '[' if edition.compares_items => as_list(read_members(source, value_start, edition))
    else => none
  }
}

fn read_members(source: [u8], bracket: Size, edition: Edition) -> Block {
  var entries = List<Entry>(), at = bracket + 1
  loop {
    start = source.skip(at, space)
    if source[start] is '}' | ']' { break }

    (name, value_start) = if source[bracket] == '{' {
      read_name(source, start)
    } else {
      ("", start)
    }

    (value, value_end) = read_value(source, value_start)
    next = source.skip(value_end, space)

    // The space before the closing bracket stays with the bracket, whichever member comes last.
    end = if source[next] == ',' { next } else { value_end }
    entries.push(Entry {
      name,
      value,
      wording: Wording {
        lead: source[at..start],
        text: source[start..value_end],
        trail: source[value_end..end],
      },
      block: read_block(source[start..end], value_start - start, edition),
    })

    at = if source[next] == ',' { next + 1 } else { value_end }
  }

  Block { opening: source[..bracket + 1], entries, closing: source[at..] }
}

// The space after the opening bracket stays with the bracket too, whichever item comes first.
fn as_list(take block: Block) -> Block {
  block.kind = :json_items
  if block.entries.is_empty() {
    bracket = block.closing.split_off(block.closing.skip(0, space))
    block.filler = replace(edit block.closing, bracket)
  } else {
    block.opening.extend(block.entries[0].wording.lead)
    if block.entries.size > 1 {
      block.entries[0].wording.lead = block.entries[1].wording.lead
    } else {
      block.entries[0].wording.is_lead_guessed = true
    }
  }

  block
}

// Returns a member's name, and where its value starts.
fn read_name(source: [u8], start: Size) -> (Text, Size) {
  end = string_end(source, start)
  name = json.unquote(source[start..end].utf8_lossy()) else panic("a name is a string")
  (name, source.skip(source.skip(end, space) + 1, space))
}

// Returns the value without the space between its parts, and where it ends.
fn read_value(source: [u8], start: Size) -> (List<u8>, Size) {
  var compact = List<u8>(), at = start, depth = 0
  loop {
    byte = source[at]
    if depth == 0 and (byte is ',' | '}' | ']' or space.has(byte)) { return (compact, at) }
    if byte is '[' | '{' { depth += 1 }
    if byte is ']' | '}' { depth -= 1 }

    next = if byte == '"' { string_end(source, at) } else { at + 1 }
    if not space.has(byte) { compact.extend(source[at..next]) }
    at = next
  }
}

fn string_end(source: [u8], quote: Size) -> Size {
  var at = quote + 1
  while source[at] != '"' {
    at += if source[at] == '\\' { 2 } else { 1 }
  }

  at + 1
}
