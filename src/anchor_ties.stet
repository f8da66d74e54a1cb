// Finds the differences that have to change together, so that YAML aliases keep their anchors.
import ./template { Node }
import ./yaml_scanner { Mark, marks_in }

// For each anchor and alias, the differences that add or remove it.
type Movers = Map<Mark, List<Size>>

// For each anchor that some difference adds or removes, returns all the differences that add or
// remove it or an alias of it. An anchor belongs to its own document.
pub fn find(root: Node) -> List<List<Size>> {
  if root.kind is :documents { return root.children.flat_map(document => find(document)) }

  var movers = Movers(), ties = List<List<Size>>()
  collect(root, [], edit movers)
  for mark, differences in movers {
    if mark is :anchor(name) { ties.push(differences + (movers.get(:alias(name)) else [])) }
  }

  ties
}

// `around` has the marks on the mappings that come and go with this node.
fn collect(node: Node, around: [Mark], edit movers: Movers) {
  moved = match node.versions {
    :only(_, version) => around + marks_in(version.wording.text)
    :both(working, broken) =>
      changed_marks(marks_in(working.wording.text), marks_in(broken.wording.text))
  }

  if node.difference is some(difference) {
    for mark in moved { movers.get_or_insert(mark, []).push(difference) }
  }

  inherited = if node.versions is :only(_, _) { moved } else { [] }
  for child in node.children { collect(child, inherited, edit movers) }
}

fn changed_marks(working: [Mark], broken: [Mark]) -> List<Mark> {
  (before, after) = (tally(working), tally(broken))
  Set.of(working + broken).keys().filter(mark => before.get(mark) != after.get(mark))
}

// Each alias counts, but a setting either has an anchor or hasn't.
fn tally(marks: [Mark]) -> Map<Mark, Int> {
  var counts = Map<Mark, Int>()
  for mark in marks {
    if mark is :alias(_) { counts.increment(mark) } else { counts[mark] = 1 }
  }

  counts
}
