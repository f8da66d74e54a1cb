// Both configurations merged into one tree, from which any trial file can be written.
import ./formats { Separator }
import ./outline { Block, Entry, Kind, Wording, below_comments, indent_of }

pub type Side = working | broken

// A node as one of the files has it.
pub data Version {
  // For a section, `text` is what comes before its children, and `trail` what comes after them.
  wording: Wording,
  // What comes between those two if no child does.
  filler: List<u8> = [],
  // The column of a dash that goes on whichever line comes first.
  dash: Size? = none,
  // For a difference, the values in it that may have taken in other entries.
  loose_values: List<List<u8>> = [],
}

// `whole` is the wording of the entry that has this block. A file's own block has no entry.
pub fn Version.of_section(block: Block, whole: Wording = Wording {}) -> Version {
  Version {
    wording: Wording { ..whole, text: block.opening, trail: block.closing },
    filler: block.filler,
    dash: block.dash,
  }
}

pub type Versions = both(working: Version, broken: Version) | only(Side, Version)

pub data Node {
  versions: Versions,
  is_section: Bool = false,
  kind: Kind = :settings,
  // Its name, or an item's key.
  key: Text? = none,
  // The difference that chooses this setting's text, or whether it's there at all. A section has
  // none, and nor does a setting with one value in both files.
  difference: Size? = none,
  children: List<Node> = [],
  // Positions in `children`, in the order of the broken file.
  broken_order: List<Size> = [],
  // For a list, the difference that chooses that order.
  reordering: Size? = none,
}

pub fn Node.is_in(self, side: Side) -> Bool { not (@versions is :only(owner, _) and owner != side) }

// Returns the first line of it in that file that has a letter or a digit, and isn't a comment.
pub fn Node.first_line(self, side: Side) -> List<u8>? {
  if not @is_in(side) { return none }
  for written in @wording(side).text.split('\n') {
    line = written.trim()
    if line.first() is not some('#' | ';') and line.any(byte => outline.is_in_word(byte)) {
      return line
    }
  }

  for at in 0..@children.size {
    child = @children[if side is :working { at } else { @broken_order[at] }]
    if child.first_line(side) is some(line) { return line }
  }

  none
}

// Returns its own differences and all those inside it, in order.
pub fn Node.differences(self) -> List<Size> {
  var found = @children.flat_map(child => child.differences())
  if (@difference else @reordering) is some(own) { found.push(own) }
  found
}

pub fn Node.renumber(edit self, numbers: [Size]) {
  @difference = @difference.map(at => numbers[at])
  @reordering = @reordering.map(at => numbers[at])
  for edit child in @children { child.renumber(numbers) }
}

// Both orders have the positions that the children are in now.
pub fn Node.rearrange(edit self, working_order: [Size], broken_order: [Size]) {
  var moved_to = copy working_order
  for to, from in working_order { moved_to[from] = to }
  if not working_order.is_sorted() { @children = working_order.map(at => @children[at]) }
  @broken_order = broken_order.map(at => moved_to[at])
}

// `layout` is the file whose comments, spacing and order of settings are used.
pub data Choice { changes: [Bool], layout: Side, separator: Separator }

fn Choice.side_of(self, difference: Size) -> Side {
  if @changes[difference] { :broken } else { :working }
}

// A section that only one file has is there for as long as any of its settings is.
fn Node.is_present(self, choice: Choice) -> Bool {
  :only(side, _) = @versions else return true
  if @difference is some(difference) { return choice.side_of(difference) == side }
  @has_children(choice)
}

fn Node.has_children(self, choice: Choice) -> Bool {
  @children.any(child => child.is_present(choice))
}

pub fn Node.version(self, side: Side) -> read Version {
  match @versions {
    :both(working, broken) => if side is :working { working } else { broken }
    :only(_, version) => version
  }
}

pub fn Node.wording(self, side: Side) -> read Wording { @version(side).wording }

// A lead that's a guess in the working file gives way to the broken file's.
fn Node.lead(self, layout: Side) -> [u8] {
  @wording(if @wording(layout).is_lead_guessed { :broken } else { layout }).lead
}

fn Node.order(self, choice: Choice) -> Side {
  if @kind is :settings { return choice.layout }
  if @reordering is some(difference) { choice.side_of(difference) } else { :working }
}

fn Node.child(self, at: Size, choice: Choice) -> read Node {
  @children[if @order(choice) is :working { at } else { @broken_order[at] }]
}

// Returns the wording that its text comes from.
fn Node.chosen(self, choice: Choice) -> read Wording {
  @wording(if @difference is some(difference) { choice.side_of(difference) } else { choice.layout })
}

fn Node.text(self, choice: Choice) -> [u8] { @chosen(choice).text }

// Writes all but its lead. The first `excess` bytes of its text are indentation that's left out.
pub fn Node.write(self, choice: Choice, edit out: List<u8>, excess: Size = 0) {
  if @kind is :documents { return @write_documents(choice, edit out) }

  layout = @version(choice.layout)
  text = @text(choice)
  if @kind is :json_items and not @has_children(choice) {
    return out.append(concat([text.trim_end(), layout.filler, layout.wording.trail.trim_start()]))
  }

  start = out.size
  out.extend(text[excess..])

  var is_first = true, margin = Int.max_value()
  for at in 0..@children.size {
    child = @child(at, choice)
    if not child.is_present(choice) { continue }
    match choice.separator {
      :line_break => end_line(edit out)
      :comma => if not is_first { out.push(',') }
    }

    if not (is_first and @kind is :json_items) { out.extend(child.lead(choice.layout)) }

    // The two files may be indented differently.
    if child.wording(choice.layout).is_at_margin {
      indent = indent_of(child.text(choice))
      margin = min(margin, indent)
      child.write(choice, edit out, excess: indent - margin)
    } else {
      child.write(choice, edit out)
    }

    is_first = false
  }

  if is_first { out.extend(layout.filler) }
  if choice.separator is :line_break
      and not @children.is_empty()
      and not layout.wording.trail.is_empty() {
    end_line(edit out)
  }

  // A setting's text may have its own line ending.
  if @is_section or not text.ends_with("\n") { out.extend(layout.wording.trail) }
  if layout.dash is some(column) { put_dash(edit out, start, column) }
}

fn Node.write_documents(self, choice: Choice, edit out: List<u8>) {
  layout = @version(choice.layout)
  out.extend(layout.wording.text)

  var is_first = true
  for at in 0..@children.size {
    document = @child(at, choice)
    wording = document.wording(choice.layout)

    // Empty documents come and go with the layout, and not with the document below them.
    is_foreign = document.versions is :only(side, _) and side != choice.layout
    if not is_first and not is_foreign { add_lines(edit out, wording.empty_documents) }
    if not document.is_present(choice) { continue }
    if not is_first { add_lines(edit out, wording.lead) }

    is_at_marker = out == "---" or out.ends_with("\n---")
    if not (is_at_marker and document.chosen(choice).follows_marker) { end_line(edit out) }
    document.write(choice, edit out)
    is_first = false
  }

  if is_first { out.extend(layout.filler) }
  add_lines(edit out, layout.wording.trail)
}

fn add_lines(edit out: List<u8>, lines: [u8]) {
  if lines.is_empty() { return }
  end_line(edit out)
  out.extend(lines)
}

// Makes an item of all that's been written since `start`. If that begins with a blank line, or a
// comment that leaves no room, the dash gets a line of its own.
fn put_dash(edit out: List<u8>, start: Size, column: Size) {
  if indent_of(out[start..].cut('\n').0) > column + 1 {
    out[start + column] = '-'
    return
  }

  item = out.split_off(start)
  ending = if item.cut('\n').0.ends_with("\r") { "\r\n" } else { "\n" }
  out.append(concat([" ".repeat(column), "-", ending, item]))
}

// Returns true if `block` has just the sections and settings that `write` means to put in this
// section, in order, and each setting has just its own text.
pub fn Node.is_read_as(self, block: Block, choice: Choice) -> Bool {
  var rest = block.entries[..]
  for at in 0..@children.size {
    child = @child(at, choice)
    if not child.is_present(choice) { continue }
    entry = rest.first() else return false
    if not child.is_entry(entry, @kind, choice) { return false }
    rest = rest[1..]
  }

  rest.is_empty() and block.kind == @kind
}

fn Node.is_entry(self, entry: Entry, among: Kind, choice: Choice) -> Bool {
  (text, found) = (content_of(@text(choice), among), content_of(entry.wording.text, among))
  if not @is_section {
    return found.strip_prefix(text) is some(extra) and is_only_comments(extra, text)
  }

  if not found.starts_with(text.trim_end()) { return false }
  if entry.block is some(inner) { @is_read_as(inner, choice) } else { @is_filled(choice) }
}

// A file's first document is read with any comments that the file begins with.
fn content_of(text: [u8], among: Kind) -> [u8] {
  (if among is :documents { below_comments(text) } else { text }).trim_start()
}

// Returns true if this section has lost all its children, and has its filler in their place.
pub fn Node.is_filled(self, choice: Choice) -> Bool {
  not @version(choice.layout).filler.is_empty() and not @has_children(choice)
}

// A reader takes an indented comment along with the setting above it. That's harmless, unless the
// setting ends in a backslash.
fn is_only_comments(extra: [u8], setting: [u8]) -> Bool {
  if extra.is_empty() { return true }
  lines = outline.split_lines(extra)
  not setting.ends_with("\\")
    and lines.size > 1
    and lines[0].text.is_empty()
    and lines[1..].all(line => line.text.trim_start().first() is some('#' | ';'))
}

// A file's last line may have no ending, and yet not be the last in a trial.
fn end_line(edit out: List<u8>) {
  if out.is_empty() or out.ends_with("\n") { return }
  out.extend(if out.contains("\r\n") { "\r\n" } else { "\n" })
}
