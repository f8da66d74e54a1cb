// The screen, and what each key does.
import extra/term_ui as ui
import extra/tui { Style }
import ./app { App }
import ./trial_page

// This runs again after every key, so it changes the state only inside a handler.
pub fn show(edit state: App) {
  compared = state.desk.comparison
  ui.row(gap: 2, () => {
    ui.label("Which setting broke it?", style: Style { bold: true })
    ui.spacer()
    count = compared.differences.size.with_noun("difference", "differences")
    ui.label("{count}, read as {compared.format.title}", style: Style { dim: true })
  })

  trial_page.show(edit state)

  if state.notice is some(notice) {
    ui.text(notice.text, style: Style { color: if notice.is_warning { :red } else { :cyan } })
  }

  if ui.is_pressed(:char('q'), help: "quit") { ui.quit() }
  ui.key_help()
}
