// The broken configuration with a result's changes taken back, and what's known about that file.
import ./comparison { Comparison }
import ./groups { Changes }
import ./hunt { Hunt }
import ./phrases
import ./search { Step }

pub table NoResult | reason: Str {
  unfinished       | "the hunt is unfinished"
  open_repeat      | "the hunt is unfinished, since a repeat is open"
  not_reproduced   | "the hunt has no result, since the broken configuration wasn't seen to fail"
  working_fails    | "the hunt has no result, since the working configuration fails too"
}

// Returns the changes that the fixed file has.
pub fn remaining_changes(step: Step) -> Changes {
  claim succeeds == (step is :done(:minimal(_) | :unconfirmed(_)))

  // It has none of the result's changes, and all of the others.
  claim if succeeds and step is :done(:minimal(found) | :unconfirmed(found)) {
    result.size == found.size and every at, is_blamed in found { result[at] != is_blamed }
  }

  match step {
    :done(:minimal(found) | :unconfirmed(found)) => found.map(is_blamed => not is_blamed)
    :done(:not_reproduced) => fail NoResult.not_reproduced
    :done(:working_fails) => fail NoResult.working_fails
    :ask(question) if question.purpose is :repeat => fail NoResult.open_repeat
    :ask(_) => fail NoResult.unfinished
  }
}

// Gives the latest answer for the file that these changes make, whichever changes made it then.
pub fn latest_answer(current: Hunt, changes: [Bool]) -> Text {
  claim (result == "That file hasn't been tested.") == not current.was_tested(changes)

  // The file is said to work only if that's the latest answer for those very bytes.
  claim result.ends_with("works.") == current.saw(changes, :worked)

  at = current.find_tested(changes) else return "That file hasn't been tested."
  "Trial {at + 1} had that file: {current.trials[at].verdict.words}."
}

// The fixed file has the warnings that it would have as a trial.
pub fn warnings(compared: Comparison, changes: [Bool]) -> List<Text> {
  var found = List<Text>()
  if compared.is_garbled(changes) {
    found.push("Some settings run together in this file. Mend it by hand.")
  }

  lost = compared.lost_aliases(changes)
  if not lost.is_empty() { found.push(phrases.lost_alias_warning(lost, lost.size)) }
  found
}
