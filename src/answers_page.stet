// The page that lists every answered trial, where the user can ask to repeat one.
import unicode
import extra/term_ui as ui
import extra/tui { Style }
import ./app { App }
import ./desk { Desk }
import ./groups { count_changes, positions }
import ./hunt { Hunt }
import ./phrases { change_count }
import ./widgets

// More names than this wouldn't fit below the list.
const names_shown = 60

pub fn show(edit state: App) {
  current = state.desk.hunt
  if current.trials.is_empty() {
    ui.label("No trial has been answered yet.")
    return ui.spacer()
  }

  selected =
    ui.list("answers", current.trials.size, state.selected_trial, at => trial_row(current, at))
  state.selected_trial = selected
  ui.panel(
    "Trial {selected + 1}",
    height: :fixed(5),
    padding: (1, 0),
    () => ui.with_size((columns, _) => ui.text(names_in(state.desk, selected, columns))),
  )
  if ui.is_pressed(:char('r'), help: "repeat this trial") { state.ask_again(selected) }
}

fn trial_row(current: Hunt, at: Size) {
  trial = current.trials[at]
  ui.row(gap: 2, () => {
    widgets.number_label(at, current.trials.size)
    widgets.verdict_label(trial.verdict)
    ui.label(change_count(count_changes(trial.changes)), align: :right, width: :fixed(13))
    widgets.strip(trial.changes, trial.changes)
    ui.label(remark(current, at), style: Style { dim: true }, width: :fixed(15))
  })
}

// Says why a trial no longer guides the search.
fn remark(current: Hunt, at: Size) -> Text {
  latest = current.latest_of(at)
  if latest != at { return "replaced by {latest + 1}" }
  if current.groups.allows(current.trials[at].changes) { "" } else { "splits a group" }
}

// Each name fits on one line, with its comma.
fn names_in(at_hand: Desk, trial: Size, columns: Size) -> Text {
  changed = positions(at_hand.hunt.trials[trial].changes)
  if changed.is_empty() { return "The working configuration, with no changes." }
  names = changed.first_items(names_shown)
    .map(at => phrases.name_of(at_hand.hunt.comparison.differences[at]))
    .map(name => unicode.truncate_start(name, columns - 1))
  names.join(", ") + if changed.size > names_shown { ", …" } else { "" }
}
