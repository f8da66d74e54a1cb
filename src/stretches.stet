// After a missing quote, a stray indent or a final backslash, a value takes in entries that the
// other file has by themselves. They'd be lost or doubled unless they changed along with that
// value, so the differences in such a stretch are joined.
import graph { UnionFind }
import ./differences { Difference }
import ./formats { Format }
import ./outline { Kind }
import ./signs { Sign }
import ./template { Node, Side, Version }

// Returns the differences with each stretch as one, and gives the tree their new positions. This
// also moves any added or removed entry that would split a stretch to the end of it.
pub fn join(edit root: Node, format: Format, differences: [Difference]) -> List<Difference> {
  var joiner = Joiner { format, joined: UnionFind.new() }
  if format is :yaml | :ini { _ = joiner.visit(edit root) }

  var stretches = List<List<Difference>>(), positions = List<Size>()
  for at, first in joiner.joined.labels(differences.size) {
    if first == at { stretches.push([]) }
    positions.push(if first == at { stretches.size - 1 } else { positions[first] })
    stretches[positions[at]].push(differences[at])
  }

  root.renumber(positions)
  stretches.map(parts => Difference.of_stretch(parts))
}

data Joiner { format: Format, joined: UnionFind }

// A sign that one file has in a difference, and that the other hasn't there.
data Sighting { side: Side, sign: Sign, difference: Size }

// An indent of a whole level leaves YAML well-formed, with more entries `at_end` of a section.
// Those may only stand for the entries just below it, since names recur from one section to
// another.
data Sightings { in_values: List<Sighting> = [], at_end: List<Sighting> = [] }

// For a sighting at the end of a section, `below` is that section's position.
data Clue { side: Side, sign: Sign, below: Size? = none }

// The sibling that has a clue in it, and the difference there that does.
data Holder { sibling: Size, difference: Size }
type Holders = Map<Clue, List<Holder>>

// Joins the stretches inside this node, and returns its sightings.
fn Joiner.visit(edit self, edit node: Node) -> Sightings {
  if node.difference is some(difference) { return @sightings_in(node, difference) }

  var all = Sightings {}, holders = Holders()
  for at in 0..node.children.size {
    seen = @visit(edit node.children[at])
    child = node.children[at]
    if child.versions is :only(side, _) {
      // A document that had taken in another would have been paired with one of the two.
      if node.kind is :documents and child.key is not none { continue }
      difference = child.differences()[0]
      all.at_end.append(@signs_of(child, node.kind, side)
        .map(sign => Sighting { side, sign, difference }))
    } else {
      note_holder(edit holders, at, seen.at_end, below: at)
      all.at_end = seen.at_end
    }

    note_holder(edit holders, at, seen.in_values, below: none)
    all.in_values.append(seen.in_values)
  }

  if not holders.is_empty() { @join_siblings(edit node, @find_taken(node, holders)) }
  all
}

fn note_holder(edit holders: Holders, sibling: Size, sightings: [Sighting], below: Size?) {
  for Sighting { side, sign, difference } in sightings {
    holders.get_or_insert(Clue { side, sign, below }, []).push(Holder { sibling, difference })
  }
}

fn Joiner.sightings_in(self, node: Node, difference: Size) -> Sightings {
  var found = Sightings {}
  for (side, other) in [(Side.working, Side.broken), (Side.broken, Side.working)] {
    if not node.is_in(side) { continue }
    Version { wording, loose_values, .. } = node.version(side)
    may_have_grown = node.is_in(other) and wording.text.has('\n')
    if loose_values.is_empty() and not may_have_grown { continue }

    var surplus = Map<Sign, Int>()
    for sign in signs.inside(@format, wording.text) { surplus.increment(sign) }
    if node.is_in(other) {
      for sign in signs.inside(@format, node.wording(other).text) {
        surplus.get_or_insert(sign, 0) -= 1
      }
    }

    loose = Set.of(loose_values.flat_map(text => signs.inside(@format, text)))
    for sign, count in surplus {
      if count <= 0 { continue }
      edit sightings = if loose.has(sign) { found.in_values } else { found.at_end }
      sightings.push(Sighting { side, sign, difference })
    }
  }

  found
}

fn Joiner.signs_of(self, node: Node, among: Kind, side: Side) -> List<Sign> {
  if not node.is_in(side) { return [] }
  signs.of_entry(@format, among, node.key, node.first_line(side) else [])
}

// Returns the position of each child that a sibling has taken in, with that sibling.
fn Joiner.find_taken(
  self,
  node: Node,
  take holders: Map<Clue, List<Holder>>,
) -> List<(Size, Holder)> {
  var taken = List<(Size, Holder)>(), above: Size? = none
  for at, child in node.children {
    for clue in @clues_to(child, node.kind, above) {
      edit found = holders.get(clue) else continue
      taken.append(found.filter(holder => holder.sibling != at).map(holder => (at, holder)))

      // They're in one stretch now, so one can stand for all.
      found.truncate(1)
    }

    if child.versions is :both(_, _) { above = at }
  }

  taken
}

// Returns the clues that a file has this entry, though it seems not to. An item with no key may
// have been paired with another in its place.
fn Joiner.clues_to(self, node: Node, among: Kind, above: Size?) -> List<Clue> {
  (working, broken) = (@signs_of(node, among, :working), @signs_of(node, among, :broken))
  (working + broken)
    .filter(sign => working.has(sign) != broken.has(sign))
    .map(sign => Clue { side: if working.has(sign) { :broken } else { :working }, sign })
    .flat_map(clue => {
      // Every item has a dash, so a well-formed one shows nothing.
      if clue.sign is :opener(_) { [clue] } else { [clue, Clue { ..clue, below: above }] }
    })
}

fn Joiner.join_siblings(edit self, edit node: Node, taken: [(Size, Holder)]) {
  // For each child that's in a stretch, the first of its differences that may be.
  var starts = List<Size?>.filled(node.children.size, none)

  for (at, holder) in taken {
    _ = @joined.union(holder.difference, node.children[at].differences()[0])

    // What follows a value in its section may belong to what it took in. An item goes whole, since
    // the typo may have hidden its key.
    start = if node.kind is :settings { holder.difference } else { 0 }
    starts[holder.sibling] = min(start, starts[holder.sibling] else start)
  }

  for at, found in @stretch_of_each(node, taken) {
    if found is some(stretch) and node.children[at].differences().first() is some(first) {
      _ = @joined.union(stretch, first)
      starts[at] = first
    }

    start = starts[at] else continue
    members = node.children[at].differences().filter(difference => difference >= start)
    for member in members { _ = @joined.union(members[0], member) }
  }

  working_order = gathered(node, List.filled_by(starts.size, at => at), starts)
  node.rearrange(working_order, gathered(node, node.broken_order, starts))
}

// For each child that was taken in, or may have been misread since another was, returns a
// difference in that stretch.
fn Joiner.stretch_of_each(self, node: Node, taken: [(Size, Holder)]) -> List<Size?> {
  // Repeats of a name pair by place, and so do items with no key.
  by_key = Map.of(taken, ((at, holder)) => (copy node.children[at].key, holder.difference))

  // Without its header, an INI section's settings and tables are read as the holder's neighbors.
  of_header = taken.first_where(((at, _)) => @is_header(node.children[at]))?.1
  List.filled_by(node.children.size, at => {
    child = node.children[at]
    if by_key.get(child.key) is some(difference) { return some(difference) }
    holder = try of_header
    if not @is_header(child) {
      return if at > holder.sibling { holder.difference } else { none }
    }

    var path = (try child.key)[..]
    while path.cut_last('.') is (parent, some(_)) {
      if by_key.get(some("{parent}")) is some(difference) { return difference }
      path = parent
    }

    none
  })
}

fn Joiner.is_header(self, node: Node) -> Bool {
  @format is :ini
    and Side.all.any(side => node.first_line(side) is some(line) and line.starts_with("["))
}

// Between two paired children, puts last those that follow a stretch in their own file.
fn gathered(node: Node, order: [Size], starts: [Size?]) -> List<Size> {
  var ranks = List.filled(order.size, (0, 0)), gap = 0, in_stretch = Set<Side>()
  for at in reverse order {
    if node.children[at].versions is :only(side, _) {
      if starts[at] is not none { in_stretch.add(side) }
      ranks[at] = (gap, if in_stretch.has(side) { 1 } else { 2 })
    } else {
      ranks[at] = (gap, 0)
      gap -= 1
      in_stretch.clear()
    }
  }

  order.sorted_by(at => ranks[at])
}
