// The trials that an outcome rests on.
import unicode
import ./groups { Changes }
import ./hunt { Hunt }
import ./phrases { name_of }
import ./search { Step, without_group }

// A set of changes, and the trial that tested its file. `without` is the leader of the group that
// the set leaves out of the result.
pub data Evidence { changes: Changes, trial: Size, without: Size? }

// Returns the evidence for the outcome's own changes, and then for the removal of each of its
// groups.
pub fn behind(current: Hunt, step: Step) -> List<Evidence> {
  :done(outcome) = step else return []
  count = current.groups.difference_count()
  match outcome {
    :not_reproduced => [cite(current, List.filled(count, true))]
    :working_fails => [cite(current, List.filled(count, false))]
    :minimal(found) | :unconfirmed(found) => {
      removals = current.groups.leaders_in(found)
        .map(leader => cite(current, without_group(found, current.groups, leader), leader))
      [cite(current, found)] + removals
    }
  }
}

fn cite(current: Hunt, take changes: Changes, without: Size? = none) -> Evidence {
  trial = current.find_tested(changes) else panic("an outcome rests on files that were tested")
  Evidence { changes, trial, without }
}

// Says what the set has in it, as in "without db.port". Names lose their start to fit the columns.
pub fn Evidence.subject(self, current: Hunt, columns: Size = Size.largest()) -> Text {
  if @without is some(leader) {
    names = current.groups.members(leader).map(at => name_of(current.comparison.differences[at]))
    start = "without "
    return start + unicode.truncate_start(names.join(" + "), columns - start.size)
  }

  if not @changes.has(true) {
    "with no changes"
  } else if not @changes.has(false) {
    "with every change"
  } else {
    "with just this set"
  }
}

// Says if the answer was taken over from a trial of other changes.
pub fn Evidence.remark(self, current: Hunt) -> Text {
  if current.trials[@trial].changes == @changes { "" } else { " (same file)" }
}
