// Merges the outlines of the two files into one tree, and notes each difference on the way.
import ./differences { Difference, Edit }
import ./items { Identity }
import ./matching { Matching }
import ./names { full_name, full_names, names_inside, other_names_of, whole_file }
import ./outline { Block, Entry, Kind, Wording }
import ./signs
import ./template { Node, Side, Version }

pub data Findings { differences: List<Difference> = [], unchanged: List<Text> = [] }

// Each outline comes with the text that it was cut from.
pub fn merge_files(
  working: [u8],
  take ours: Block,
  broken: [u8],
  take theirs: Block,
) -> (Node, Findings) {
  var found = Findings {}
  root = if ours.mixes_with(theirs) {
    found.merge_blocks("", Version.of_section(ours), ours, Version.of_section(theirs), theirs)
  } else {
    found.merge(whole_file, entry_of_file(working, ours), entry_of_file(broken, theirs))
  }

  (root, found)
}

fn entry_of_file(source: [u8], take block: Block) -> Entry {
  Entry { name: "", value: source, wording: Wording { text: source }, block }
}

fn Findings.note(edit self, name: Str, take change: Edit, inner: [Text] = []) -> Size {
  @differences.push(Difference { name, change, other_names: other_names_of(name, inner) })
  @differences.size - 1
}

fn Findings.note_unchanged(edit self, name: Str, inner: [Text] = []) {
  @unchanged.push(name)
  @unchanged.append(other_names_of(name, inner))
}

fn Findings.merge_blocks(
  edit self,
  path: Str,
  take working_version: Version,
  working: Block,
  take broken_version: Version,
  broken: Block,
) -> Node {
  (ours, theirs) = (items.identify(working), items.identify(broken))
  matched = if working.kind is :settings {
    matching.match_entries(working.entries, broken.entries)
  } else {
    matching.match_items(working.entries, broken.entries, ours, theirs)
  }

  working_names = full_names(path, ours, working.kind, :working)
  broken_names = full_names(path, theirs, broken.kind, :broken)
  var children = List<Node>()
  for found in matched.matches {
    var child = match found {
      :both(at, partner) => @merge(working_names[at], working.entries[at], broken.entries[partner])
      :removed(at) => @merge_alone(working_names[at], working.entries[at], working.kind, :working)
      :added(at) => @merge_alone(broken_names[at], broken.entries[at], broken.kind, :broken)
    }

    child.key = match found {
      :both(at, _) | :removed(at) => ours[at].key()
      :added(at) => theirs[at].key()
    }

    children.push(child)
  }

  is_list = working.kind is not :settings
  if is_list and children.is_empty() { @note_unchanged(path) }
  Node {
    versions: :both(working_version, broken_version),
    is_section: true,
    kind: working.kind,
    children,
    reordering: if is_list { @note_order(path, matched, working, ours) } else { none },
    broken_order: matched.broken_order,
  }
}

// Returns none if the paired items are in one order in both files.
fn Findings.note_order(
  edit self,
  path: Str,
  matched: Matching,
  working: Block,
  identities: [Identity],
) -> Size? {
  order = matched.broken_order
    .map(position => matched.matches[position])
    .filter_map(found => if found is :both(at, _) { at } else { none })
  if order.is_sorted() { return none }

  // A lone value says more than its place does.
  var shown = full_names("", identities, working.kind, :working)
  for at, identity in identities {
    if identity is :keyless(value) and value.word() is some(word) { shown[at] = word }
  }

  @note(
    full_name(path, "(order)"),
    :changed(order.sorted().map(at => shown[at]).join(", "), order.map(at => shown[at]).join(", ")),
  )
}

fn Findings.merge(edit self, name: Str, working: Entry, broken: Entry) -> Node {
  has_one_label = working.label == broken.label
  if has_one_label
      and working.block is some(ours)
      and broken.block is some(theirs)
      and ours.mixes_with(theirs) {
    return @merge_blocks(
      name,
      Version.of_section(ours, working.wording),
      ours,
      Version.of_section(theirs, broken.wording),
      theirs,
    )
  }

  path = if name == whole_file { "" } else { name }
  inner = names_inside(path, working, :working) + names_inside(path, broken, :broken)
  if has_one_label and working.value == broken.value {
    @note_unchanged(name, inner)
    return Node {
      versions: :both(Version { wording: working.wording }, Version { wording: broken.wording }),
    }
  }

  change: Edit = if has_one_label {
    :changed(working.value.utf8_lossy(), broken.value.utf8_lossy())
  } else {
    :changed(whole_text(working), whole_text(broken))
  }

  Node {
    versions: :both(differing_version(working), differing_version(broken)),
    difference: @note(name, change, inner),
  }
}

fn whole_text(entry: Entry) -> Text {
  entry.wording.text.trim_start().replace("\r\n", "\n").utf8_lossy()
}

// For an entry that only one file has. A list or an item comes and goes whole.
fn Findings.merge_alone(edit self, name: Str, entry: Entry, among: Kind, side: Side) -> Node {
  if among is :settings
      and entry.block is some(block)
      and block.kind is :settings
      and not block.entries.is_empty() {
    names = full_names(name, items.identify(block), block.kind, side)
    var children = List<Node>()
    for at, inner in block.entries {
      children.push(@merge_alone(names[at], inner, block.kind, side))
    }

    return Node {
      versions: :only(side, Version.of_section(block, entry.wording)),
      is_section: true,
      broken_order: List.filled_by(children.size, at => at),
      children,
    }
  }

  value = entry.value.utf8_lossy()
  difference = @note(
    name,
    if side is :working { :removed(value) } else { :added(value) },
    names_inside(name, entry, side),
  )
  Node { versions: :only(side, differing_version(entry)), difference }
}

fn differing_version(entry: Entry) -> Version {
  Version { wording: entry.wording, loose_values: signs.loose_values(entry) }
}
