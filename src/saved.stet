// A hunt as it's saved. It has the names of the settings, but none of their values.
import json { Json }
import ./comparison { Comparison }
import ./formats { Format }
import ./groups { Groups, positions }
import ./hunt { Hunt }
import ./trials { Trial, Verdict, find_latest }

// `changes` has positions in `differences`.
data SavedTrial { changes: List<Size>, verdict: Verdict }

pub type SavedHunt {
  working_sha256: Text,
  broken_sha256: Text,
  pub readonly format: Format,
  differences: List<Text>,
  // The leader of each difference's group.
  leaders: List<Size>,
  trials: List<SavedTrial>,
  // The position of the trial that's being repeated.
  repeat: Size? = none,
}

SavedHunt is Json { is_saved = true }

pub table Mismatch  | reason: Str {
  damaged           | "its hunt.json is damaged, or is from a later version"
  other_working     | "it began with a different working file"
  other_broken      | "it began with a different broken file"
  other_differences | "it began with the files compared in another way"
}

// Says that this has all of the hunt: its groups, its answers in order, and its open repeat.
pub spec fn SavedHunt.holds(self, current: Hunt) -> Bool {
  @leaders == current.groups.leaders
    and @trials.size == current.trials.size
    and (every at, trial in @trials { trial.holds(current.trials[at]) })
    and match @repeat {
      some(at) => at < current.trials.size and current.repeat == current.trials[at].changes
      none => current.repeat is none
    }
}

spec fn SavedTrial.holds(self, trial: Trial) -> Bool {
  @verdict == trial.verdict
    and (every at in @changes { at < trial.changes.size })
    and every at, is_changed in trial.changes { is_changed == @changes.has(at) }
}

spec fn SavedHunt.is_about(self, compared: Comparison) -> Bool {
  @format == compared.format
    and @differences == compared.differences.map(difference => difference.name)
}

// A hunt that's saved and then resumed has the same groups, answers and open repeat.
pub proof fn reads_back(current: Hunt) {
  claim decode(encode(current)).restore(current.comparison.value) == current
}

pub fn encode(current: Hunt) -> Text { json.encode(SavedHunt.of(current)) }

fn SavedHunt.of(current: Hunt) -> SavedHunt {
  claim result.holds(current) and result.is_about(current.comparison.value)
  claim result.working_sha256 == current.comparison.working_digest
    and result.broken_sha256 == current.comparison.broken_digest

  compared = current.comparison
  SavedHunt {
    working_sha256: compared.working_digest,
    broken_sha256: compared.broken_digest,
    format: compared.format,
    differences: compared.differences.map(difference => difference.name),
    leaders: current.groups.leaders,
    trials: current.trials.map(trial => SavedTrial {
      changes: positions(trial.changes),
      verdict: trial.verdict,
    }),
    repeat: if current.repeat is some(changes) {
      find_latest(current.trials, changes)
    } else {
      none
    },
  }
}

pub fn decode(bytes: [u8]) -> SavedHunt {
  json.decode_saved<SavedHunt>(bytes) catch _ { fail Mismatch.damaged }
}

// Answers about one pair of files say nothing about another.
pub fn SavedHunt.check_files(self, working: [u8], broken: [u8]) {
  claim succeeds
    == (@working_sha256 == comparison.digest(working)
      and @broken_sha256 == comparison.digest(broken))

  if @working_sha256 != comparison.digest(working) { fail Mismatch.other_working }
  if @broken_sha256 != comparison.digest(broken) { fail Mismatch.other_broken }
}

pub fn SavedHunt.restore(self, compared: Comparison) -> Hunt {
  claim if succeeds { @holds(result) and @is_about(compared) }
  claim if succeeds { result.comparison.value == compared }
  claim every current: Hunt {
    if @holds(current) and @is_about(compared) and current.comparison.value == compared {
      succeeds and result == current
    }
  }

  if @format != compared.format
      or @differences != compared.differences.map(difference => difference.name) {
    fail Mismatch.other_differences
  }

  count = @differences.size
  if @trials.any(trial => trial.changes.any(at => at >= count)) { fail Mismatch.damaged }
  past = @trials.map(trial => trial.restore(count))
  if @leaders.size != count { fail Mismatch.damaged }
  var restored = Hunt.new(compared, Groups.of_leaders(@leaders) else fail Mismatch.damaged, past)
  if @repeat is some(at) {
    if at >= restored.trials.size { fail Mismatch.damaged }
    restored.ask_again(at) catch _ { fail Mismatch.damaged }
  }

  restored
}

fn SavedTrial.restore(self, count: Size) -> Trial {
  require every at in @changes { at < count }

  claim result.changes.size == count and @holds(result)

  var changes = List.filled(count, false)
  for at in @changes { changes[at] = true }
  Trial { changes, verdict: @verdict }
}
