// What a hunt has found, and the trials that show it.
import unicode
import ./evidence
import ./groups { count_changes, positions }
import ./hunt { Hunt }
import ./phrases { change_count, change_of, name_of }
import ./search { Outcome }

pub fn headline(outcome: Outcome) -> Text {
  match outcome {
    :minimal(found) => "Minimal: it fails with {change_count(count_changes(found))}, and works with any one group removed."
    :unconfirmed(found) =>
      "Unconfirmed: it fails with {change_count(count_changes(found))}, but some may not be needed."
    :not_reproduced => "No result: the broken configuration wasn't seen to fail."
    :working_fails => "No result: the working configuration fails too."
  }
}

pub const garbled_result =
  "Some settings run together in this set's file, which may be why it fails."

// Returns the result and its evidence, or how far the hunt has got.
pub fn summary(current: Hunt) -> Text {
  step = current.step()
  :done(outcome) = step else return progress(current)
  var text = "{headline(outcome)}\n"
  if step.changes() is some(found) {
    if current.comparison.is_garbled(found) { text.add("{garbled_result}\n") }
    lost = current.comparison.lost_aliases(found)
    if not lost.is_empty() { text.add("{phrases.lost_alias_warning(lost, lost.size)}\n") }
    text.add("\n{difference_table(current, positions(found))}")
  }

  rows = evidence.behind(current, step).map(item => {
    row: List<Text> = [
      "  trial {item.trial + 1}",
      current.trials[item.trial].verdict.words,
      item.subject(current) + item.remark(current),
    ]
    row
  })

  "{text}\n{unicode.format_table(rows, [])}"
}

fn progress(current: Hunt) -> Text {
  answers = current.trials.size.with_noun("answer", "answers")
  suspects =
    current.progress().suspects else return "Unfinished: nothing has failed after {answers}.\n"
  "Unfinished: {count_changes(suspects).with_commas()} of {change_count(suspects.size)} still under suspicion after {answers}.\n"
}

// Returns the summary, and then every trial and every difference.
pub fn in_full(current: Hunt) -> Text {
  var rows = List<List<Text>>()
  for at, trial in current.trials {
    latest = current.latest_of(at)
    note = if latest == at { "" } else { " (replaced by trial {latest + 1})" }
    rows.push(["  trial {at + 1}", trial.verdict.words, "{number_ranges(trial.changes)}{note}"])
  }

  everything: List<Size> = List.filled_by(current.comparison.differences.size, at => at)
  [
    summary(current),
    "Every trial, with the numbers of its changes:\n{unicode.format_table(rows, [])}",
    "Every difference:\n{difference_table(current, everything)}",
  ].join("\n")
}

fn difference_table(current: Hunt, shown: [Size]) -> Text {
  unicode.format_table(
    shown.map(at => {
      leader = current.groups.leaders[at]
      tie = if leader == at { "" } else { " (tied to {leader + 1})" }
      row: List<Text> = [
        "  {at + 1}",
        name_of(current.comparison.differences[at]),
        "{change_of(current.comparison.differences[at])}{tie}",
      ]
      row
    }),
    [],
  )
}

// Returns a text such as "1-3, 7".
pub fn number_ranges(changes: [Bool]) -> Text {
  var ranges = List<Text>(), start = 0
  for run in changes.chunks_by(is_changed => is_changed) {
    if run[0] {
      ranges.push(if run.size == 1 { "{start + 1}" } else { "{start + 1}-{start + run.size}" })
    }

    start += run.size
  }

  if ranges.is_empty() { "none" } else { ranges.join(", ") }
}
