// The page that asks about a trial, and shows the result once there's one.
import extra/term_ui as ui
import extra/tui { Style }
import ./app { App }
import ./desk { Desk }
import ./groups { count_changes, positions }
import ./phrases { change_count }
import ./report
import ./search { Outcome, Purpose, Question }
import ./trials { Verdict }
import ./widgets

table key_of(verdict: Verdict) -> Char {
  :worked  => 'w'
  :failed  => 'f'
  :unclear => 'c'
}

table explanation(purpose: Purpose) -> Str {
  :check_broken  => "This is the broken configuration, so it should fail."
  :check_working => "This is the working configuration, so it should work."
  :part          => "This is one part of the suspects."
  :complement    => "These are the suspects with one part left out."
  :removal       => "These are the suspects with one group left out."
  :repeat        => "You asked to repeat this one. The new answer replaces the old."
}

table advice(outcome: Outcome) -> Str {
  :minimal(_)     => "That's the end of the hunt."
  :unconfirmed(_) => "A \"can't tell\" isn't a pass. Repeat those trials, or tie the settings that belong together."
  :not_reproduced => "Check that your test reads the trial file, and then repeat the trial."
  :working_fails  => "The cause may be outside these files. Check the test, and then repeat the trial."
}

const garbled_warning = "Some settings run together in this file. Mend it by hand, or press c."
const fix_hint = "Run again with --fix FILE to write the broken configuration minus this set."

pub fn show(edit state: App) {
  match state.desk.step {
    :ask(question) => show_question(state, question)
    :done(outcome) => show_outcome(state, outcome)
  }

  if state.desk.step is :ask(_) {
    for verdict in Verdict.all {
      if ui.is_pressed(:char(key_of(verdict)), help: verdict.words) { state.answer(verdict) }
    }
  }

  if state.desk.hunt.repeat is not none and ui.is_pressed(:escape) { state.cancel_repeat() }
  if trial_in_doubt(state.desk) is some(trial)
      and ui.is_pressed(:char('r'), help: "repeat trial {trial + 1}") {
    state.ask_again(trial)
  }

  if ui.is_pressed(:char('u'), help: "undo") { state.undo() }

  if state.desk.step.changes() is not none and ui.is_pressed(:char('t'), help: "write file") {
    state.write_again()
  }
}

// Returns a trial that stands in the way of a minimal result. Of several, it's the one that was
// answered longest ago, so that repeats take turns.
fn trial_in_doubt(at_hand: Desk) -> Size? {
  :done(outcome) = at_hand.step else return none
  answered = at_hand.cited.value.map(item => item.trial)
  match outcome {
    :minimal(_) => none
    :unconfirmed(_) => answered.filter(at => at_hand.hunt.trials[at].verdict is :unclear).min()
    :not_reproduced | :working_fails => answered[0]
  }
}

fn show_question(state: App, question: Question) {
  current = state.desk.hunt
  count = question.changes.size
  suspects = state.desk.suspects else List.filled(count, true)
  ui.panel("Trial {current.trials.size + 1}", padding: (1, 0), () => {
    if state.desk.is_written {
      ui.text("Test {state.trial_name} now. Does it work?", style: Style { bold: true })
      if state.desk.is_garbled { ui.text(garbled_warning, style: Style { color: :red }) }
    } else {
      ui.text("This trial isn't in {state.trial_name} yet. Press t to write it.", style: Style {
        bold: true,
        color: :red,
      })
    }

    widgets.lost_alias_warning(state.desk.lost_aliases)
    ui.text(explanation(question.purpose))
    widgets.strip(question.changes, suspects)
    tried = change_count(count_changes(question.changes))
    suspected = "{count_changes(suspects).with_commas()} of {count.with_commas()}"
    ui.label("■ {tried} in this trial   ■□ {suspected} under suspicion", style: Style { dim: true })
  })

  change_list(state.desk, positions(question.changes))
}

fn show_outcome(state: App, outcome: Outcome) {
  color: tui.Color = if outcome is :minimal(_) { :green } else { :yellow }
  ui.panel("Result", padding: (1, 0), () => {
    ui.text(report.headline(outcome), style: Style { bold: true, color })
    if state.desk.is_garbled { ui.text(report.garbled_result, style: Style { color: :red }) }
    widgets.lost_alias_warning(state.desk.lost_aliases)
    ui.text(advice(outcome))
    if state.desk.is_written {
      ui.text("{state.trial_name} now holds this set, so it's broken.")
    }

    if outcome is :minimal(_) | :unconfirmed(_) { ui.text(fix_hint) }
  })

  change_list(state.desk, positions(state.desk.step.changes() else []))
}

// Lists these differences, and below them any trials that a result rests on.
fn change_list(at_hand: Desk, shown: [Size]) {
  current = at_hand.hunt
  evidence = at_hand.cited.value
  gap = if shown.is_empty() or evidence.is_empty() { 0 } else { 1 }

  // The name changes with each answer, so that a new trial is shown from its top.
  ui.scroll_list(
    "changes {current.trials.size}",
    shown.size + gap + evidence.size,
    row => ui.row(gap: 2, () => {
      if shown.get(row) is some(at) {
        widgets.difference_cells(current.comparison.differences, at, current.groups.leaders[at])
      } else if evidence.get(row - shown.size - gap) is some(item) {
        ui.label(" trial {item.trial + 1}", width: :fixed(10))
        widgets.verdict_label(current.trials[item.trial].verdict)
        ui.with_size(height: :fixed(1), (columns, _) => ui.label(item.subject(current, columns)))
        ui.label(item.remark(current))
      } else {
        ui.label(" ")
      }
    }),
  )
}
