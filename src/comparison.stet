// The differences between the two configurations, and the file that any set of them makes.
import codec
import sha256
import ./anchor_ties
import ./anchors
import ./edition { Edition }
import ./encoding { Encoding, without_mark }
import ./formats { Format }
import ./items { Identity }
import ./matching { Matching }
import ./meaning
import ./outline { Block, Entry, Kind }
import ./signs
import ./stretches
import ./template { Choice, Node, Side, Wording }

pub type Edit =
  | changed(working: Text, broken: Text)
  | added(Text)
  | removed(Text)
  | layout  // all the comments, spacing, line endings and order of settings that differ, as one

// `name` has the sections that the setting is in, as in "db.pool.size".
pub data Difference {
  name: Text,
  change: Edit,
  // What else a user may call it: its name with no numbers, and the name of any setting inside it.
  other_names: List<Text> = [],
}

pub type Comparison {
  pub readonly format: Format,
  pub readonly edition: Edition,
  pub readonly working_digest: Text,
  pub readonly broken_digest: Text,
  pub readonly differences: List<Difference>,
  // Every name, and other name, of the settings that are the same in both.
  pub readonly unchanged: List<Text>,
  root: Node,
  // Those of the working and the broken file.
  encodings: (Encoding, Encoding),
  may_have_aliases: Bool,
}

const whole_file = "(whole file)"

// Returns none unless both files are in this format.
pub fn compare(format: Format, working: [u8], broken: [u8], edition: Edition) -> Comparison? {
  claim if result is some(comparison) { comparison.spans(working, broken) }
  claim if result is some(comparison) {
    comparison.format == format and comparison.edition == edition
  }

  claim if result is some(comparison) {
    comparison.working_digest == digest(working) and comparison.broken_digest == digest(broken)
  }

  encodings = encoding.of_both(working, broken, edition)
  (working_rest, broken_rest) = (encodings.0.take_out(working), encodings.1.take_out(broken))
  (working_block, broken_block) = try format.read(working_rest, broken_rest, edition)
  var found = Findings {}
  var root = if working_block.mixes_with(broken_block) {
    found.merge_blocks(
      "",
      block_wording(working_block),
      working_block,
      block_wording(broken_block),
      broken_block,
    )
  } else {
    found.merge(
      whole_file,
      entry_of_file(working_rest, working_block),
      entry_of_file(broken_rest, broken_block),
    )
  }

  found.join_stretches(edit root, format)
  var comparison = Comparison {
    format,
    edition,
    working_digest: digest(working),
    broken_digest: digest(broken),
    differences: found.differences,
    unchanged: found.unchanged,
    root,
    encodings,
    may_have_aliases: may_have_aliases(format, working_rest, broken_rest),
  }

  if comparison.file_with_all(true) != broken {
    comparison.differences.push(Difference { name: "(layout)", change: :layout })
  }

  if not comparison.spans(working, broken) {
    panic("the differences don't add up to the two files")
  }

  comparison
}

// Compares the files in the first format that both are in.
pub fn compare_in_any_format(working: [u8], broken: [u8], edition: Edition) -> Comparison {
  for format in Format.all {
    // A list such as [a, b] would pass for a header, and a trial with both files' wouldn't load.
    if format is :ini and is_one_list(working) and is_one_list(broken) { continue }
    if compare(format, working, broken, edition) is some(comparison) { return comparison }
  }

  panic("any file can be read as lines")
}

fn is_one_list(file: [u8]) -> Bool { meaning.read(without_mark(file)) is some(:list(_)) }

pub fn digest(file: [u8]) -> Text { codec.hex(sha256.sha256(file)) }

// YAML may be compared in another format, as it is with `--format lines`. But there a star
// shows nothing without an anchor, since it may begin a pattern such as *.log.
fn may_have_aliases(format: Format, working: [u8], broken: [u8]) -> Bool {
  if format is :yaml { return working.has('*') or broken.has('*') }
  found = Set.of(anchors.marks_in(working) + anchors.marks_in(broken))
  found.any(mark => mark is :anchor(name) and found.has(:alias(name)))
}

fn entry_of_file(source: [u8], take block: Block) -> Entry {
  Entry { name: "", value: source, lead: [], text: source, trail: [], block }
}

// Returns true if no changes give the working file, and all of them the broken one, byte for byte.
fn Comparison.spans(self, working: [u8], broken: [u8]) -> Bool {
  @file_with_all(false) == working and @file_with_all(true) == broken
}

fn Comparison.file_with_all(self, is_changed: Bool) -> List<u8> {
  @file_with(List.filled(@differences.size, is_changed))
}

// Returns the working configuration with these changes made to it.
pub fn Comparison.file_with(self, changes: [Bool]) -> List<u8> {
  require changes.size == @differences.size

  choice = @choice_of(changes)
  var out = List<u8>()
  @root.write(choice, edit out)
  @encoding_of(choice).put_back(out)
}

fn Comparison.encoding_of(self, choice: Choice) -> Encoding {
  if choice.layout is :broken { @encodings.1 } else { @encodings.0 }
}

pub fn Comparison.digest_with(self, changes: [Bool]) -> Text { digest(@file_with(changes)) }

// Says that these changes make a file with this digest.
pub spec fn Comparison.makes(self, changes: [Bool], wanted: [u8]) -> Bool {
  @digest_with(changes) returns _ and @digest_with(changes) == wanted
}

pub fn Comparison.is_garbled(self, changes: [Bool]) -> Bool {
  require changes.size == @differences.size

  not @reads_back(@file_with(changes), changes)
}

// Returns the sets of differences that a new hunt ties, so that YAML aliases keep their anchors.
pub fn Comparison.anchor_ties(self) -> List<List<Size>> {
  if @format is :yaml { anchor_ties.find(@root) } else { [] }
}

// Returns the YAML aliases that have no anchor above them in the file for these changes.
pub fn Comparison.lost_aliases(self, changes: [Bool]) -> List<Text> {
  require changes.size == @differences.size

  if @may_have_aliases { anchors.lost_aliases(without_mark(@file_with(changes))) } else { [] }
}

// Returns true if reading this file finds just the settings that these changes call for. It may
// not, since a setting's text can run into a neighbor that it has in neither configuration.
fn Comparison.reads_back(self, file: [u8], changes: [Bool]) -> Bool {
  require changes.size == @differences.size

  choice = @choice_of(changes)
  if not @root.is_section or @root.is_filled(choice) { return true }
  source = @encoding_of(choice).take_out(file)
  found = @format.read_one(source, @edition, has_documents: @root.kind is :documents)
  found is some(block) and @root.is_read_as(block, choice)
}

fn Comparison.choice_of(self, changes: [Bool]) -> Choice {
  changes_layout = @differences.last()?.change is some(:layout) and changes[changes.size - 1]
  Choice {
    changes,
    layout: if changes_layout { :broken } else { :working },
    separator: @format.separator,
  }
}

data Findings { differences: List<Difference> = [], unchanged: List<Text> = [] }

fn Findings.note(edit self, name: Str, take change: Edit, inner: [Text] = []) -> Size {
  @differences.push(Difference { name, change, other_names: other_names_of(name, inner) })
  @differences.size - 1
}

fn Findings.note_unchanged(edit self, name: Str, inner: [Text] = []) {
  @unchanged.push(name)
  @unchanged.append(other_names_of(name, inner))
}

fn Findings.merge_blocks(
  edit self,
  path: Str,
  take working_wording: Wording,
  working: Block,
  take broken_wording: Wording,
  broken: Block,
) -> Node {
  (ours, theirs) = (items.identify(working), items.identify(broken))
  matched = if working.kind is :settings {
    matching.match_entries(working.entries, broken.entries)
  } else {
    matching.match_items(working.entries, broken.entries, ours, theirs)
  }

  working_names = full_names(path, ours, working.kind, :working)
  broken_names = full_names(path, theirs, broken.kind, :broken)
  var children = List<Node>()
  for found in matched.matches {
    var child = match found {
      :both(at, partner) => @merge(working_names[at], working.entries[at], broken.entries[partner])
      :removed(at) => @merge_alone(working_names[at], working.entries[at], working.kind, :working)
      :added(at) => @merge_alone(broken_names[at], broken.entries[at], broken.kind, :broken)
    }

    child.key = match found {
      :both(at, _) | :removed(at) => ours[at].key()
      :added(at) => theirs[at].key()
    }

    children.push(child)
  }

  // A lone item doesn't show what its file would put between two.
  if working.kind is :json_items and working.entries.size == 1 {
    for edit child in children {
      if edit child.versions is :both(lone, partner) { lone.lead = partner.lead }
    }
  }

  is_list = working.kind is not :settings
  if is_list and children.is_empty() { @note_unchanged(path) }
  Node {
    versions: :both(working_wording, broken_wording),
    is_section: true,
    kind: working.kind,
    children,
    reordering: if is_list { @note_order(path, matched, working, ours) } else { none },
    broken_order: matched.broken_order,
  }
}

// Returns none if the paired items are in one order in both files.
fn Findings.note_order(
  edit self,
  path: Str,
  matched: Matching,
  working: Block,
  identities: [Identity],
) -> Size? {
  order = matched.broken_order
    .map(position => matched.matches[position])
    .filter_map(found => if found is :both(at, _) { at } else { none })
  if order.is_sorted() { return none }

  // A lone value says more than its place does.
  var shown = full_names("", identities, working.kind, :working)
  for at, identity in identities {
    if identity is :keyless(value) and value.word() is some(word) { shown[at] = word }
  }

  @note(
    full_name(path, "(order)"),
    :changed(order.sorted().map(at => shown[at]).join(", "), order.map(at => shown[at]).join(", ")),
  )
}

fn Findings.merge(edit self, name: Str, working: Entry, broken: Entry) -> Node {
  has_one_label = working.label == broken.label
  if has_one_label
      and working.block is some(ours)
      and broken.block is some(theirs)
      and ours.mixes_with(theirs) {
    return @merge_blocks(
      name,
      section_wording(working, ours),
      ours,
      section_wording(broken, theirs),
      theirs,
    )
  }

  path = if name == whole_file { "" } else { name }
  inner = names_inside(path, working, :working) + names_inside(path, broken, :broken)
  if has_one_label and working.value == broken.value {
    @note_unchanged(name, inner)
    return Node { versions: :both(setting_wording(working), setting_wording(broken)) }
  }

  change: Edit = if has_one_label {
    :changed(working.value.utf8_lossy(), broken.value.utf8_lossy())
  } else {
    :changed(whole_text(working), whole_text(broken))
  }

  Node {
    versions: :both(differing_wording(working), differing_wording(broken)),
    difference: @note(name, change, inner),
  }
}

fn whole_text(entry: Entry) -> Text { entry.text.trim_start().replace("\r\n", "\n").utf8_lossy() }

// For an entry that only one file has. A list or an item comes and goes whole.
fn Findings.merge_alone(edit self, name: Str, entry: Entry, among: Kind, side: Side) -> Node {
  if among is :settings
      and entry.block is some(block)
      and block.kind is :settings
      and not block.entries.is_empty() {
    names = full_names(name, items.identify(block), block.kind, side)
    var children = List<Node>()
    for at, inner in block.entries {
      children.push(@merge_alone(names[at], inner, block.kind, side))
    }

    return Node {
      versions: :only(side, section_wording(entry, block)),
      is_section: true,
      broken_order: List.filled_by(children.size, at => at),
      children,
    }
  }

  value = entry.value.utf8_lossy()
  difference = @note(
    name,
    if side is :working { :removed(value) } else { :added(value) },
    names_inside(name, entry, side),
  )
  Node { versions: :only(side, differing_wording(entry)), difference }
}

fn Findings.join_stretches(edit self, edit root: Node, format: Format) {
  var joined = List<List<Difference>>(), numbers = List<Size>()
  for at, first in stretches.join(edit root, format, @differences.size) {
    if first == at { joined.push([]) }
    numbers.push(if first == at { joined.size - 1 } else { numbers[first] })
    joined[numbers[at]].push(@differences[at])
  }

  root.renumber(numbers)
  @differences = joined.map(parts => as_one(parts))
}

// A stretch shows all that each file has in it.
fn as_one(parts: [Difference]) -> Difference {
  if parts is [only] { return only }
  working = parts.filter_map(part => {
    if part.change is :changed(value, _) | :removed(value) { "{part.name}: {value}" } else { none }
  })

  broken = parts.filter_map(part => {
    if part.change is :changed(_, value) | :added(value) { "{part.name}: {value}" } else { none }
  })

  Difference {
    name: "{parts[0].name} to {parts[parts.size - 1].name}",
    change: :changed(working.join("; "), broken.join("; ")),
    other_names: parts.flat_map(part => [part.name] + part.other_names),
  }
}

fn setting_wording(entry: Entry) -> Wording {
  Wording {
    lead: entry.lead,
    text: entry.text,
    trail: entry.trail,
    is_at_margin: entry.is_at_margin,
    follows_marker: entry.follows_marker,
    empty_documents: entry.empty_documents,
  }
}

fn differing_wording(entry: Entry) -> Wording {
  Wording { ..setting_wording(entry), loose_values: signs.loose_values(entry) }
}

fn section_wording(entry: Entry, block: Block) -> Wording {
  Wording {
    ..block_wording(block),
    lead: entry.lead,
    follows_marker: entry.follows_marker,
    empty_documents: entry.empty_documents,
  }
}

fn block_wording(block: Block) -> Wording {
  Wording {
    lead: [],
    text: block.opening,
    filler: block.filler,
    trail: block.closing,
    dash: block.dash,
  }
}

// The second entry with a name is called "name#2", and so on. One with no key is named by its
// place.
fn full_names(path: Str, entries: [Identity], kind: Kind, side: Side) -> List<Text> {
  noun = if side is :working { "{kind.noun}" } else { "new {kind.noun}" }
  var counts = Map<Text, Int>(), names = List<Text>()
  for at, entry in entries {
    name = entry.key() else "{noun} {at + 1}"
    counts.increment(name)
    names.push(full_name(path, if counts[name] > 1 { "{name}#{counts[name]}" } else { name }))
  }

  names
}

fn full_name(path: Str, name: Str) -> Text {
  if path.is_empty() { name } else { "{path}.{name}" }
}

fn names_inside(path: Str, entry: Entry, side: Side) -> List<Text> {
  block = entry.block else return []
  var found = List<Text>()
  for at, name in full_names(path, items.identify(block), block.kind, side) {
    found.push(name)
    found.append(names_inside(name, block.entries[at], side))
  }

  found
}

fn other_names_of(name: Str, inner: [Text]) -> List<Text> {
  var found = Set.of(inner)
  for other in inner { found.add(without_numbers(other)) }
  if name.has('#') { found.add(without_numbers(name)) }
  found.keys()
}

// Turns "server#2.host" into "server.host".
fn without_numbers(name: Str) -> Text {
  parts = name.split('.').map(part => {
    (start, number) = part.cut_last('#')
    if number?.to_u64() is none { part } else { start }
  })

  parts.join(".")
}
