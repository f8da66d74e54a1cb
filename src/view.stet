// The screen, and what each key does.
import extra/term_ui as ui
import extra/tui { Style }
import ./answers_page
import ./app { App, Page }
import ./differences_page
import ./trial_page
import ./trials { Verdict }

// Every character goes to `typing` first, whichever page or dialog is up.
pub fn show(edit state: App) {
  now = Clock.monotonic()
  ui.intercept_keys(event => event is :key(:char(key), :plain) and not state.typing.admit(key, now))
  show_screen(edit state)
  state.typing.discount(Clock.monotonic() - now)
}

// This runs again after every key, so it changes the state only inside a handler.
fn show_screen(edit state: App) {
  compared = state.desk.hunt.comparison
  ui.row(gap: 2, () => {
    ui.label("Which setting broke it?", style: Style { bold: true })
    ui.spacer()
    count = compared.differences.size.with_noun("difference", "differences")
    ui.label("{count}, read as {compared.format.title}", style: Style { dim: true })
  })

  page_tabs(edit state)
  match state.page {
    :trial => trial_page.show(edit state)
    :answers => answers_page.show(edit state)
    :differences => differences_page.show(edit state)
  }

  if state.notice is some(notice) {
    ui.text(notice.text, style: Style { color: if notice.is_warning { :red } else { :cyan } })
  }

  // This leaves the notice up, since the first of the stray keys may have counted.
  if state.typing.ignored is some(key) {
    ui.text("Ignored {key}, which came too soon after another key.", style: Style {
      color: :yellow,
    })
  }

  if ui.is_pressed(:tab, help: "page") {
    state.page = Page.all[(Int(state.page) + 1) % Page.all.size]
  }

  if ui.is_pressed(:char('q'), help: "quit") { ui.quit() }
  ui.key_help()
  if state.doubted is some(verdict) { altered_file_dialog(edit state, verdict) }
}

fn page_tabs(edit state: App) {
  var selected = Size(Int(state.page))
  ui.tabs("pages", Page.all.map(page => page.title), edit selected, takes_focus: false)
  state.page = Page.all[selected]
}

fn altered_file_dialog(edit state: App, verdict: Verdict) {
  ui.dialog("altered", "The trial file was altered", width: :fixed(64), gap: 1, () => {
    ui.text("{state.trial_name} isn't as it was written, so you may have tested something else.")
    if ui.is_pressed(:char('y'), help: "record \"{verdict.words}\" anyway") {
      state.confirm_doubted()
    }

    if ui.is_pressed(:char('t'), help: "write it again") { state.write_again() }
    if ui.is_pressed(:escape, help: "back") { state.drop_doubted() }
    ui.key_help()
  })
}
