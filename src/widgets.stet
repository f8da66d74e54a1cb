// Pieces of the screen that several pages use.
import unicode
import extra/term_ui as ui
import extra/tui { Color, Style }
import ./differences { Difference }
import ./phrases
import ./trials { Verdict }

table color_of(verdict: Verdict) -> Color {
  :worked  => :green
  :failed  => :red
  :unclear => :yellow
}

pub fn verdict_label(verdict: Verdict) {
  ui.label(verdict.words, style: Style { color: color_of(verdict) }, width: :fixed(10))
}

// Many more would push the rest of the page off the screen.
const aliases_shown = 20

pub fn lost_alias_warning(aliases: [Text]) {
  if aliases.is_empty() { return }
  ui.text(phrases.lost_alias_warning(aliases, aliases_shown), style: Style { color: :red })
}

// Shows a position as people count, from 1.
pub fn number_label(at: Size, count: Size) {
  ui.label("{at + 1}", style: Style { dim: true }, align: :right, width: :fixed("{count}".size + 1))
}

// The cells of a row about one difference. `leader` leads its group.
pub fn difference_cells(differences: [Difference], at: Size, leader: Size) {
  number_label(at, differences.size)
  ui.with_size(width: :percent(36), height: :fixed(1), (columns, _) => {
    ui.label(unicode.truncate_start(phrases.name_of(differences[at]), columns))
  })

  ui.row(width: :fill, gap: 1, () => {
    ui.label(phrases.short_change_of(differences[at]), width: :fill)
    if leader != at {
      ui.label("tied to {leader + 1}", style: Style { color: :magenta })
    }
  })
}

// Draws all the differences as one row, to show which of them are in a trial. If there are more
// than there are columns, a cell stands for several, and is filled if any of them is.
pub fn strip(changes: [Bool], suspects: [Bool]) {
  require changes.size == suspects.size

  ui.canvas(height: :fixed(1), (edit frame) => {
    cells = min(frame.columns, changes.size)
    for cell in 0..cells {
      (from, to) = (cell * changes.size / cells, (cell + 1) * changes.size / cells)
      if changes[from..to].has(true) {
        frame.put(cell, 0, "■", Style { color: :cyan })
      } else if suspects[from..to].has(true) {
        frame.put(cell, 0, "□", Style {})
      } else {
        frame.put(cell, 0, "·", Style { dim: true })
      }
    }
  })
}
