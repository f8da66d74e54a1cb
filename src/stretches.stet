// After a missing quote, a stray indent or a final backslash, a value takes in entries that the
// other file has by themselves. They'd be lost or doubled unless they changed along with that
// value, so the differences in such a stretch are joined. sightings.stet finds those entries, and
// has an example.
import graph { UnionFind }
import ./differences { Difference }
import ./formats { Format }
import ./sightings { Sightings, Survey, Taken }
import ./template { Node, Side }

// Returns the differences with each stretch as one, and gives the tree their new positions. This
// also moves any added or removed entry that would split a stretch to the end of it.
pub fn join(edit root: Node, format: Format, differences: [Difference]) -> List<Difference> {
  var joiner = Joiner { format, joined: UnionFind.new() }
  if format is :yaml | :ini { _ = joiner.visit(edit root) }

  var stretches = List<List<Difference>>(), positions = List<Size>()
  for at, first in joiner.joined.labels(differences.size) {
    if first == at { stretches.push([]) }
    positions.push(if first == at { stretches.size - 1 } else { positions[first] })
    stretches[positions[at]].push(differences[at])
  }

  root.renumber(positions)
  stretches.map(parts => Difference.of_stretch(parts))
}

data Joiner { format: Format, joined: UnionFind }

// Joins the stretches inside this node, from the innermost out, and returns its sightings.
fn Joiner.visit(edit self, edit node: Node) -> Sightings {
  if node.difference is some(difference) {
    return sightings.in_difference(@format, node, difference)
  }

  var survey = Survey.new(@format)
  for at in 0..node.children.size {
    inside = @visit(edit node.children[at])
    survey.add_child(node, at, inside)
  }

  taken = survey.find_taken(node)
  if not taken.is_empty() {
    is_in_stretch = @join_siblings(node, taken)
    node.rearrange(
      unsplit(node, List.filled_by(node.children.size, at => at), is_in_stretch),
      unsplit(node, node.broken_order, is_in_stretch),
    )
  }

  survey.all
}

// Joins the differences of each holder with those of what it took in. For each child, returns
// whether it's now in a stretch.
fn Joiner.join_siblings(edit self, node: Node, taken: [Taken]) -> List<Bool> {
  // For each child that's in a stretch, the first of its differences that may be.
  var starts = List<Size?>.filled(node.children.size, none)

  for Taken { child, holder } in taken {
    _ = @joined.union(holder.difference, node.children[child].differences()[0])

    // What follows a value in its section may belong to what it took in. An item goes whole, since
    // the typo may have hidden its key.
    start = if node.kind is :settings { holder.difference } else { 0 }
    starts[holder.sibling] = min(start, starts[holder.sibling] else start)
  }

  for at, found in @stretch_of_each(node, taken) {
    if found is some(stretch) and node.children[at].differences().first() is some(first) {
      _ = @joined.union(stretch, first)
      starts[at] = first
    }

    start = starts[at] else continue
    members = node.children[at].differences().filter(difference => difference >= start)
    for member in members { _ = @joined.union(members[0], member) }
  }

  starts.map(start => start is not none)
}

// For each child that was taken in, or may have been misread since another was, returns a
// difference in that stretch.
fn Joiner.stretch_of_each(self, node: Node, taken: [Taken]) -> List<Size?> {
  // Repeats of a name pair by place, and so do items with no key.
  by_key = Map.of(taken, found => (copy node.children[found.child].key, found.holder.difference))

  // Without its header, an INI section's settings and tables are read as the holder's neighbors.
  of_header = taken.first_where(found => @is_known_by_header(node.children[found.child]))?.holder
  List.filled_by(node.children.size, at => {
    child = node.children[at]
    if by_key.get(child.key) is some(difference) { return some(difference) }
    holder = try of_header
    if not @is_known_by_header(child) {
      return if at > holder.sibling { holder.difference } else { none }
    }

    var path = (try child.key)[..]
    while path.cut_last('.') is (parent, some(_)) {
      if by_key.get(some("{parent}")) is some(difference) { return difference }
      path = parent
    }

    none
  })
}

// Returns true if the line that gives this entry its sign is a header. That isn't so for every
// section, since `[*]` has no letter or digit and is known by its first setting. Going by
// `Entry.is_open_ended` would change such a file's differences, and so strand its saved hunts.
fn Joiner.is_known_by_header(self, node: Node) -> Bool {
  Side.all.any(side => node.first_line(side) is some(line) and @format.is_header(line))
}

// Where a child goes in a run, which is a paired child and the added or removed ones below it.
type Place =
  | first           // the paired child
  | within_stretch  // one that's in a stretch, or is above such a one in its own file
  | after_stretch   // any other

// Returns the order with no child in the middle of a stretch that it follows in its own file.
//
// Say that the working file has A and B, and the broken one has A, which has taken in B, and then
// C. Added entries come before removed ones, so the order is A, C, B. This makes it A, B, C.
fn unsplit(node: Node, order: [Size], is_in_stretch: [Bool]) -> List<Size> {
  // This goes from the bottom up, so the runs' numbers count down.
  var places = List.filled(order.size, (0, Place.first)), run = 0, has_stretch_below = Set<Side>()
  for at in reverse order {
    if node.children[at].versions is :only(side, _) {
      if is_in_stretch[at] { has_stretch_below.add(side) }
      places[at] = (run, if has_stretch_below.has(side) { :within_stretch } else { :after_stretch })
    } else {
      places[at] = (run, :first)
      run -= 1
      has_stretch_below.clear()
    }
  }

  order.sorted_by(at => (places[at].0, Int(places[at].1)))
}
