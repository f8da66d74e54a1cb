// Reads any two files as lines. A line has no name of its own, so a diff says which ones
// correspond, and those are given the same name.
import diff
import ./outline { Block, Line, entry_of_lines }

// With no other file to match them to, the lines have no names.
pub fn read(source: [u8]) -> Block { block_of(outline.split_lines(source), _ => "") }

pub fn read_both(working: [u8], broken: [u8]) -> (Block, Block) {
  working_lines = outline.split_lines(working)
  broken_lines = outline.split_lines(broken)
  origins = find_origins(working_lines, broken_lines)
  (
    block_of(working_lines, at => "line {at + 1}"),
    block_of(broken_lines, at => {
      if origins[at] is some(origin) { "line {origin + 1}" } else { "new line {at + 1}" }
    }),
  )
}

fn block_of(lines: [Line], name_of: fn(Size) -> Text) -> Block {
  Block {
    entries: List.filled_by(
      lines.size,
      at => entry_of_lines(name_of(at), [], lines[at..at + 1], 0),
    ),
  }
}

// For each broken line, returns the working line that it's a copy or an edit of.
fn find_origins(working: [Line], broken: [Line]) -> List<Size?> {
  var origins = List<Size?>.filled(broken.size, none)
  changes = diff.items(working.map(line => copy line.text), broken.map(line => copy line.text))
  for change in changes {
    if change is :same(before, after) { origins[after] = before }
  }

  for hunk in changes.split_where(change => change is :same(_, _)) {
    removed =
      hunk.filter_map(change => if change is :removed(at) { (at, working[at].text) } else { none })
    added =
      hunk.filter_map(change => if change is :added(at) { (at, broken[at].text) } else { none })
    for (i, j) in diff.pair_lines(removed, added, line => line.1) {
      origins[added[j].0] = removed[i].0
    }
  }

  origins
}
