// The page that lists every difference, where the user can tie settings together or separate them.
import extra/term_ui as ui
import extra/tui { Style }
import ./app { App }
import ./widgets

pub fn show(edit state: App) {
  differences = state.desk.hunt.comparison.differences
  leaders = state.desk.hunt.groups.leaders
  ui.label(
    "Mark settings that make no sense apart, and tie them. Your answers are kept.",
    style: Style { dim: true },
  )
  selected = ui.list(
    "differences",
    differences.size,
    state.selected_difference,
    at => ui.row(gap: 2, () => {
      ui.label(if state.marked.has(at) { "[x]" } else { "[ ]" })
      widgets.difference_cells(differences, at, leaders[at])
    }),
  )

  state.selected_difference = selected
  if ui.is_pressed(:char(' '), help: "mark") { state.toggle_mark(selected) }
  if ui.is_pressed(:char('g'), help: "tie the marked") { state.tie_marked() }
  if ui.is_pressed(:char('s'), help: "separate this group") { state.separate(selected) }
}
