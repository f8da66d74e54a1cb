// A hunt as it's saved. It has the names of the settings, but none of their values.
import json { Json }
import ./comparison { Comparison }
import ./edition { Edition }
import ./formats { Format }
import ./groups { Changes, Groups, positions }
import ./hunt { Hunt }
import ./trials { Trial, Verdict, find_latest }

// `changes` has positions in `differences`.
data SavedTrial { changes: List<Size>, verdict: Verdict }

// hunt.json spells the edition in two fields. The second edition added `lists`, and the third
// added `rules`.
type Lists = whole | by_item
type Rules = original | revised

table edition_of(lists: Lists, rules: Rules) -> Edition {
  :whole   | :original => :first
  :by_item | :original => :second
  :by_item | :revised  => :third
  :whole   | :revised  => :mixed
}

pub type SavedHunt {
  working_sha256: Text,
  broken_sha256: Text,
  pub readonly format: Format,
  lists: Lists = :whole,
  rules: Rules = :original,
  differences: List<Text>,
  // The leader of each difference's group.
  leaders: List<Size>,
  trials: List<SavedTrial>,
  // The position of the trial that's being repeated.
  repeat: Size? = none,
  // In its place, the changes of a repeat that has only its file in common with a trial.
  repeat_as: List<Size>? = none,
}

SavedHunt is Json { is_saved = true }

pub fn SavedHunt.edition(self) -> Edition { edition_of(@lists, @rules) }

pub table Mismatch  | reason: Str {
  damaged           | "its hunt.json is damaged, or is from a later version"
  other_working     | "it began with a different working file"
  other_broken      | "it began with a different broken file"
  other_differences | "it began with the files compared in another way"
}

// Says that this has all of the hunt: its groups, its answers in order, and its open repeat.
pub spec fn SavedHunt.holds(self, current: Hunt) -> Bool {
  @leaders == current.groups.leaders
    and @trials.size == current.trials.size
    and (every at, trial in @trials { trial.holds(current.trials[at]) })
    and match (@repeat, @repeat_as) {
      (some(at), _) => at < current.trials.size and current.repeat == current.trials[at].changes
      (none, some(listed)) => current.repeat is some(changes) and lists(listed, changes)
      (none, none) => current.repeat is none
    }
}

spec fn SavedTrial.holds(self, trial: Trial) -> Bool {
  @verdict == trial.verdict and lists(@changes, trial.changes)
}

spec fn lists(listed: [Size], changes: [Bool]) -> Bool {
  (every at in listed { at < changes.size })
    and every at, is_changed in changes { is_changed == listed.has(at) }
}

pub spec fn SavedHunt.is_about(self, compared: Comparison) -> Bool {
  @format == compared.format
    and @edition() == compared.edition
    and @differences == compared.differences.map(difference => difference.name)
}

// A hunt that's saved and then resumed has the same groups, answers and open repeat.
pub fn reads_back(current: Hunt) -> Hunt {
  claim succeeds and result == current

  decode(encode(current)).restore(current.comparison.value)
}

pub fn encode(current: Hunt) -> Text { json.encode(SavedHunt.of(current)) }

fn SavedHunt.of(current: Hunt) -> SavedHunt {
  claim result.holds(current) and result.is_about(current.comparison.value)
  claim result.working_sha256 == current.comparison.working_digest
    and result.broken_sha256 == current.comparison.broken_digest

  compared = current.comparison
  repeat = if current.repeat is some(changes) { find_latest(current.trials, changes) } else { none }
  SavedHunt {
    working_sha256: compared.working_digest,
    broken_sha256: compared.broken_digest,
    format: compared.format,
    lists: if compared.edition.compares_items { :by_item } else { :whole },
    rules: if compared.edition.has_whole_names { :revised } else { :original },
    differences: compared.differences.map(difference => difference.name),
    leaders: current.groups.leaders,
    trials: current.trials.map(trial => SavedTrial {
      changes: positions(trial.changes),
      verdict: trial.verdict,
    }),
    repeat,
    repeat_as: if repeat is none and current.repeat is some(changes) {
      positions(changes)
    } else {
      none
    },
  }
}

pub fn decode(bytes: [u8]) -> SavedHunt {
  json.decode_saved<SavedHunt>(bytes) catch _ { fail Mismatch.damaged }
}

// Answers about one pair of files say nothing about another.
pub fn SavedHunt.check_files(self, working: [u8], broken: [u8]) {
  claim succeeds
    == (@working_sha256 == comparison.digest(working)
      and @broken_sha256 == comparison.digest(broken))

  if @working_sha256 != comparison.digest(working) { fail Mismatch.other_working }
  if @broken_sha256 != comparison.digest(broken) { fail Mismatch.other_broken }
}

pub fn SavedHunt.restore(self, compared: Comparison) -> Hunt {
  claim if succeeds { @holds(result) and @is_about(compared) }
  claim if succeeds { result.comparison.value == compared }
  claim every current: Hunt {
    if @holds(current) and @is_about(compared) and current.comparison.value == compared {
      succeeds and result == current
    }
  }

  if @format != compared.format
      or @edition() != compared.edition
      or @differences != compared.differences.map(difference => difference.name) {
    fail Mismatch.other_differences
  }

  count = @differences.size
  if @trials.any(trial => trial.changes.any(at => at >= count)) { fail Mismatch.damaged }
  past = @trials.map(trial => Trial {
    changes: changes_at(trial.changes, count),
    verdict: trial.verdict,
  })

  if @leaders.size != count { fail Mismatch.damaged }
  var restored = Hunt.new(compared, Groups.of_leaders(@leaders) else fail Mismatch.damaged, past)
  if @repeat is some(at) {
    if at >= restored.trials.size { fail Mismatch.damaged }
    restored.ask_again(restored.trials[at].changes) catch _ { fail Mismatch.damaged }
  } else if @repeat_as is some(listed) {
    if listed.any(at => at >= count) { fail Mismatch.damaged }
    restored.ask_again(changes_at(listed, count)) catch _ { fail Mismatch.damaged }
  }

  restored
}

fn changes_at(listed: [Size], count: Size) -> Changes {
  require every at in listed { at < count }

  claim result.size == count and lists(listed, result)

  var changes = List.filled(count, false)
  for at in listed { changes[at] = true }
  changes
}
