// What a hunt has found, and the trials that show it.
import unicode
import ./groups { count_changes, positions }
import ./hunt { Hunt }
import ./phrases { change_count, change_of, name_of }
import ./search { Outcome, without_group }
import ./trials { find_latest, smallest_failing }

pub fn headline(outcome: Outcome) -> Text {
  match outcome {
    :minimal(found) => "Minimal: it fails with {change_count(count_changes(found))}, and works with any one group removed."
    :unconfirmed(found) =>
      "Unconfirmed: it fails with {change_count(count_changes(found))}, but some may not be needed."
    :not_reproduced => "No result: the broken configuration wasn't seen to fail."
    :working_fails => "No result: the working configuration fails too."
  }
}

pub const garbled_result =
  "Some settings run together in this set's file, which may be why it fails."

// A trial that an outcome rests on. `without` is the leader of the group that it leaves out.
pub data Evidence { trial: Size, without: Size? = none }

// Returns the trial of the outcome's own changes, and then one for each of its groups.
pub fn evidence(current: Hunt, outcome: Outcome) -> List<Evidence> {
  count = current.groups.difference_count()
  match outcome {
    :not_reproduced => [Evidence { trial: trial_of(current, List.filled(count, true)) }]
    :working_fails => [Evidence { trial: trial_of(current, List.filled(count, false)) }]
    :minimal(found) | :unconfirmed(found) => {
      removals = current.groups.leaders_in(found).map(leader => Evidence {
        trial: trial_of(current, without_group(found, current.groups, leader)),
        without: leader,
      })

      [Evidence { trial: trial_of(current, found) }] + removals
    }
  }
}

fn trial_of(current: Hunt, changes: [Bool]) -> Size {
  find_latest(current.trials, changes) else panic("an outcome rests on trials that were answered")
}

// Says what the trial had in it, as in "without db.port".
pub fn Evidence.subject(self, current: Hunt) -> Text {
  if @without is some(leader) {
    names = current.groups.members(leader).map(at => name_of(current.comparison.differences[at]))
    return "without {names.join(" + ")}"
  }

  changes = current.trials[@trial].changes
  if not changes.has(true) {
    "with no changes"
  } else if not changes.has(false) {
    "with every change"
  } else {
    "with just this set"
  }
}

// Returns the result and its evidence, or how far the hunt has got.
pub fn summary(current: Hunt) -> Text {
  :done(outcome) = current.step() else return progress(current)
  var text = "{headline(outcome)}\n"
  if current.step().changes() is some(found) {
    if current.comparison.is_garbled(found) { text.add("{garbled_result}\n") }
    lost = current.comparison.lost_aliases(found)
    if not lost.is_empty() { text.add("{phrases.lost_alias_warning(lost, lost.size)}\n") }
    text.add("\n{difference_table(current, positions(found))}")
  }

  rows = evidence(current, outcome).map(item => {
    row: List<Text> = [
      "  trial {item.trial + 1}",
      current.trials[item.trial].verdict.words,
      item.subject(current),
    ]
    row
  })

  "{text}\n{unicode.format_table(rows, [])}"
}

fn progress(current: Hunt) -> Text {
  answers = current.trials.size.with_noun("answer", "answers")
  suspects = smallest_failing(current.trials, current.groups)
    else return "Unfinished: nothing has failed after {answers}.\n"
  "Unfinished: {count_changes(suspects).with_commas()} of {change_count(suspects.size)} still under suspicion after {answers}.\n"
}

// Returns the summary, and then every trial and every difference.
pub fn in_full(current: Hunt) -> Text {
  var rows = List<List<Text>>()
  for at, trial in current.trials {
    latest = trial_of(current, trial.changes)
    note = if latest == at { "" } else { " (replaced by trial {latest + 1})" }
    rows.push(["  trial {at + 1}", trial.verdict.words, "{number_ranges(trial.changes)}{note}"])
  }

  everything: List<Size> = List.filled_by(current.comparison.differences.size, at => at)
  [
    summary(current),
    "Every trial, with the numbers of its changes:\n{unicode.format_table(rows, [])}",
    "Every difference:\n{difference_table(current, everything)}",
  ].join("\n")
}

fn difference_table(current: Hunt, shown: [Size]) -> Text {
  unicode.format_table(
    shown.map(at => {
      leader = current.groups.leaders[at]
      tie = if leader == at { "" } else { " (tied to {leader + 1})" }
      row: List<Text> = [
        "  {at + 1}",
        name_of(current.comparison.differences[at]),
        "{change_of(current.comparison.differences[at])}{tie}",
      ]
      row
    }),
    [],
  )
}

// Returns a text such as "1-3, 7".
pub fn number_ranges(changes: [Bool]) -> Text {
  var ranges = List<Text>(), start = 0
  for run in changes.chunks_by(is_changed => is_changed) {
    if run[0] {
      ranges.push(if run.size == 1 { "{start + 1}" } else { "{start + 1}-{start + run.size}" })
    }

    start += run.size
  }

  if ranges.is_empty() { "none" } else { ranges.join(", ") }
}
