// A hunt as it's saved. It has the names of the settings, but none of their values.
import json { Json }
import ./comparison { Comparison }
import ./formats { Format }
import ./groups { Groups, positions }
import ./hunt { Hunt }
import ./trials { Trial, Verdict, find_latest }

// `changes` has positions in `differences`.
data SavedTrial { changes: List<Size>, verdict: Verdict }

pub type SavedHunt {
  working_sha256: Text,
  broken_sha256: Text,
  pub readonly format: Format,
  differences: List<Text>,
  // The leader of each difference's group.
  leaders: List<Size>,
  trials: List<SavedTrial>,
  // The position of the trial that's being repeated.
  repeat: Size? = none,
}

SavedHunt is Json { is_saved = true }

pub table Mismatch  | reason: Str {
  damaged           | "its hunt.json is damaged, or is from a later version"
  other_working     | "it began with a different working file"
  other_broken      | "it began with a different broken file"
  other_differences | "it began with the files compared in another way"
}

pub fn encode(compared: Comparison, current: Hunt) -> Text {
  json.encode(SavedHunt {
    working_sha256: compared.working_digest,
    broken_sha256: compared.broken_digest,
    format: compared.format,
    differences: compared.differences.map(difference => difference.name),
    leaders: current.groups.leaders,
    trials: current.trials.map(trial => SavedTrial {
      changes: positions(trial.changes),
      verdict: trial.verdict,
    }),
    repeat: if current.repeat is some(changes) {
      find_latest(current.trials, changes)
    } else {
      none
    },
  })
}

pub fn decode(bytes: [u8]) -> SavedHunt {
  json.decode_saved<SavedHunt>(bytes) catch _ { fail Mismatch.damaged }
}

// Answers about one pair of files say nothing about another.
pub fn SavedHunt.check_files(self, working: [u8], broken: [u8]) {
  if @working_sha256 != comparison.digest(working) { fail Mismatch.other_working }
  if @broken_sha256 != comparison.digest(broken) { fail Mismatch.other_broken }
}

pub fn SavedHunt.restore(self, compared: Comparison) -> Hunt {
  if @format != compared.format
      or @differences != compared.differences.map(difference => difference.name) {
    fail Mismatch.other_differences
  }

  count = @differences.size
  var past = List<Trial>()
  for trial in @trials {
    var changes = List.filled(count, false)
    for at in trial.changes {
      if at >= count { fail Mismatch.damaged }
      changes[at] = true
    }

    past.push(Trial { changes, verdict: trial.verdict })
  }

  if @leaders.size != count { fail Mismatch.damaged }
  var restored = Hunt.new(Groups.of_leaders(@leaders) else fail Mismatch.damaged, past)
  if @repeat is some(at) {
    if at >= restored.trials.size { fail Mismatch.damaged }
    restored.ask_again(at) catch _ { fail Mismatch.damaged }
  }

  restored
}
