// Finds the entries that a typo has put inside a sibling's value. Take a stray space before B:
//
//     working    broken
//     A=1        A=2
//     B=1         B=1
//
// The broken file is read as just A, whose value has two lines, so B seems to have been removed.
// - B's *sign* is its name. signs.stet has the signs of other entries.
// - The broken file's A has a line with that sign, and the working file's hasn't. That's a
//   *sighting* of B in the broken file.
// - A is that sighting's *holder*. If A were in a section next to B, the holder would be that.
// - Since B seems to be missing from the broken file, any sighting of it there is a *clue* to
//   where it went. Holders are looked up by clue, which finds that B was *taken* by A.
import ./formats { Format }
import ./outline { Kind }
import ./signs { Sign }
import ./template { Node, Side, Version }

// A sign that one file has in a difference, and that the other hasn't there.
data Sighting { side: Side, sign: Sign, difference: Size }

// An indent of a whole level leaves YAML well-formed, with more entries `at_end` of a section.
// Those may only stand for the entries just below it, since names recur from one section to
// another.
pub type Sightings { in_values: List<Sighting> = [], at_end: List<Sighting> = [] }

// A sighting that's looked for. If it's at the end of a section, `below` is that section's
// position.
data Clue { side: Side, sign: Sign, below: Size? = none }

// The position of a child that has a sighting in it, and the difference there that does.
pub data Holder { sibling: Size, difference: Size }

// The position of a child, and the sibling that has taken it in.
pub data Taken { child: Size, holder: Holder }

// Returns the sightings in a node that's one difference.
pub fn in_difference(format: Format, node: Node, difference: Size) -> Sightings {
  var found = Sightings {}
  for (side, other) in [(Side.working, Side.broken), (Side.broken, Side.working)] {
    if not node.is_in(side) { continue }
    Version { wording, loose_values, .. } = node.version(side)
    may_have_grown = node.is_in(other) and wording.text.has('\n')
    if loose_values.is_empty() and not may_have_grown { continue }

    var surplus = Map<Sign, Int>()
    for sign in signs.inside(format, wording.text) { surplus.increment(sign) }
    if node.is_in(other) {
      for sign in signs.inside(format, node.wording(other).text) {
        surplus.get_or_insert(sign, 0) -= 1
      }
    }

    loose = Set.of(loose_values.flat_map(text => signs.inside(format, text)))
    for sign, count in surplus {
      if count <= 0 { continue }
      edit sightings = if loose.has(sign) { found.in_values } else { found.at_end }
      sightings.push(Sighting { side, sign, difference })
    }
  }

  found
}

// What has been sighted in a section's children. `all` is for the section around that one.
pub type Survey {
  format: Format,
  pub readonly all: Sightings = Sightings {},
  holders: Map<Clue, List<Holder>> = Map(),
}

pub fn Survey.new(format: Format) -> Survey { Survey { format } }

// Notes the section's next child, and the sightings that are inside it.
pub fn Survey.add_child(edit self, section: Node, at: Size, take inside: Sightings) {
  child = section.children[at]
  if child.versions is :only(side, _) {
    // A document that had taken in another would have been paired with one of the two.
    if section.kind is :documents and child.key is not none { return }
    difference = child.differences()[0]
    @all.at_end.append(@signs_of(child, section.kind, side)
      .map(sign => Sighting { side, sign, difference }))
  } else {
    @note_holder(at, inside.at_end, below: at)
    @all.at_end = inside.at_end
  }

  @note_holder(at, inside.in_values, below: none)
  @all.in_values.append(inside.in_values)
}

fn Survey.note_holder(edit self, sibling: Size, sightings: [Sighting], below: Size?) {
  for Sighting { side, sign, difference } in sightings {
    @holders.get_or_insert(Clue { side, sign, below }, []).push(Holder { sibling, difference })
  }
}

// Call this once, after every child has been added.
pub fn Survey.find_taken(edit self, section: Node) -> List<Taken> {
  if @holders.is_empty() { return [] }

  var taken = List<Taken>(), above: Size? = none
  for at, child in section.children {
    for clue in @clues_to(child, section.kind, above) {
      edit found = @holders.get(clue) else continue
      taken.append(found
        .filter(holder => holder.sibling != at)
        .map(holder => Taken { child: at, holder }))

      // They'll be in one stretch, so one can stand for all.
      found.truncate(1)
    }

    if child.versions is :both(_, _) { above = at }
  }

  taken
}

// Returns the clues that a file has this entry, though it seems not to. An item with no key may
// have been paired with another in its place. `above` is the nearest paired sibling before it.
fn Survey.clues_to(self, node: Node, among: Kind, above: Size?) -> List<Clue> {
  (working, broken) = (@signs_of(node, among, :working), @signs_of(node, among, :broken))
  (working + broken)
    .filter(sign => working.has(sign) != broken.has(sign))
    .map(sign => Clue { side: if working.has(sign) { :broken } else { :working }, sign })
    .flat_map(clue => {
      // Every item has a dash, so a well-formed one shows nothing.
      if clue.sign is :opener(_) { [clue] } else { [clue, Clue { ..clue, below: above }] }
    })
}

fn Survey.signs_of(self, node: Node, among: Kind, side: Side) -> List<Sign> {
  if not node.is_in(side) { return [] }
  signs.of_entry(@format, among, node.key, node.first_line(side) else [])
}
