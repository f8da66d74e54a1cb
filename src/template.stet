// Both configurations merged into one tree, from which any trial file can be written.
import ./formats { Separator }
import ./outline { indent_of }

pub type Side = working | broken

// For a section, `text` is what comes before its children, and `trail` what comes after them.
// `filler` comes between the two if no child does.
pub data Wording {
  lead: List<u8>,
  text: List<u8>,
  filler: List<u8> = [],
  trail: List<u8>,
  is_at_margin: Bool = false,
}

pub type Versions = both(working: Wording, broken: Wording) | only(Side, Wording)

pub data Node {
  versions: Versions,
  // The difference that chooses this setting's text, or whether it's there at all. A section has
  // none, and nor does a setting with one value in both files.
  difference: Size? = none,
  children: List<Node> = [],
  // Positions in `children`, in the order of the broken file.
  broken_order: List<Size> = [],
}

// `layout` is the file whose comments, spacing and order are used.
pub data Choice { changes: [Bool], layout: Side, separator: Separator }

fn Choice.side_of(self, difference: Size) -> Side {
  if @changes[difference] { :broken } else { :working }
}

// A section that only one file has is there for as long as any of its settings is.
fn Node.is_present(self, choice: Choice) -> Bool {
  :only(side, _) = @versions else return true
  if @difference is some(difference) { return choice.side_of(difference) == side }
  @children.any(child => child.is_present(choice))
}

fn Node.wording(self, side: Side) -> read Wording {
  match @versions {
    :both(working, broken) => if side is :working { working } else { broken }
    :only(_, wording) => wording
  }
}

fn Node.text(self, choice: Choice) -> [u8] {
  @wording(
    if @difference is some(difference) { choice.side_of(difference) } else { choice.layout }
  ).text
}

// The first `excess` bytes of its text are indentation that's left out.
pub fn Node.write(self, choice: Choice, edit out: List<u8>, excess: Size = 0) {
  layout = @wording(choice.layout)
  out.extend(layout.lead)
  out.extend(@text(choice)[excess..])

  var is_first = true, margin = Int.max_value()
  for at in 0..@children.size {
    child = @children[if choice.layout is :working { at } else { @broken_order[at] }]
    if not child.is_present(choice) { continue }
    match choice.separator {
      :line_break => end_line(edit out)
      :comma => if not is_first { out.push(',') }
    }

    // The two files may be indented differently.
    if child.wording(choice.layout).is_at_margin {
      indent = indent_of(child.text(choice))
      margin = min(margin, indent)
      child.write(choice, edit out, excess: indent - margin)
    } else {
      child.write(choice, edit out)
    }

    is_first = false
  }

  if is_first { out.extend(layout.filler) }
  if choice.separator is :line_break and not @children.is_empty() and not layout.trail.is_empty() {
    end_line(edit out)
  }

  out.extend(layout.trail)
}

// A file's last line may have no ending, and yet not be the last in a trial.
fn end_line(edit out: List<u8>) {
  if out.is_empty() or out.ends_with("\n") { return }
  out.extend(if out.contains("\r\n") { "\r\n" } else { "\n" })
}
