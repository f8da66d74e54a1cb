// The state of the interface, and what the user can do to it.
import ./copies { Found }
import ./desk { Desk, Trouble }
import ./groups { Groups }
import ./hunt { Hunt }
import ./places { Cause, Places, Unfit }
import ./trials { Verdict }
import ./typing { Typing }

pub data Notice { text: Text, is_warning: Bool = false }

pub table Page | title: Str {
  trial        | "Trial"
  answers      | "Answers"
  differences  | "Differences"
}

// The pages can change the hunt only through these methods. `begin` comes before the first key.
pub type App {
  pub readonly desk: Desk,
  // The trial file and the hunt's folder, as the user named them.
  pub readonly trial_name: Text,
  folder_name: Text,
  pub page: Page = :trial,
  pub selected_trial: Size = 0,
  pub selected_difference: Size = 0,
  // The differences that are about to be tied.
  pub readonly marked: Set<Size> = Set(),
  pub readonly notice: Notice? = none,
  // An answer that waits for the user to confirm it, because the trial file had been altered.
  pub readonly doubted: Verdict? = none,
  pub typing: Typing = Typing.new(),
}
  claim every pub method { @desk.hunt.comparison == old @desk.hunt.comparison }
  // Settings that are tied stay tied until the user separates them.
  claim every pub method except [begin, separate] {
    @desk.hunt.groups.includes(old @desk.hunt.groups)
  }
  // Only an undo takes away an answer.
  claim every pub method except [begin, undo] {
    (old @desk.hunt.trials).is_prefix_of(@desk.hunt.trials)
  }
  // Only an answer adds one.
  claim every pub method except [begin, answer, confirm_doubted] {
    @desk.hunt.trials.is_prefix_of(old @desk.hunt.trials)
  }
  // Only the user's own request brings back a trial.
  claim every pub method except [begin, ask_again, undo] {
    @desk.hunt.repeat is none or @desk.hunt.repeat == old @desk.hunt.repeat
  }
  // An answer that waits is never carried over to another trial.
  claim every pub method except [begin, answer] {
    @doubted is none or (@doubted == old @doubted and @desk.hunt == old @desk.hunt)
  }

// Says that the disk refused something.
spec fn was_stopped() -> Bool { Desk.move_to failed _ }

pub fn App.new(take at_hand: Desk, take trial_name: Text, take folder_name: Text) -> App {
  App { desk: at_hand, trial_name, folder_name }
}

// Saves the hunt that a run starts with, and puts up its trial. A finished hunt that's only being
// looked at leaves the trial file alone, since the user may have mended it since.
pub fn App.begin(edit self, take first: Hunt, is_resumed: Bool) {
  proved require first.comparison == @desk.hunt.comparison

  claim if succeeds { @desk.hunt == old first }

  if first.step() is :done(_) and first == @desk.hunt { return }

  found = @desk.move_to(first)
  @announce(found, match (is_resumed, found) {
    (false, _) => "Start with the two configurations themselves, to check the test."
    (true, :same) => "Resumed. {@trial_name} still holds this trial."
    (true, _) => "Resumed. {@trial_name} has just been written, so test it afresh."
  })
}

pub fn App.answer(edit self, verdict: Verdict) {
  // The answer is recorded only if the trial file has just been found as it was written.
  claim before Desk.answer(_, given) {
    given == verdict and last Desk.is_trial_file_intact returned true
  }

  // By then, the folder and the trial file's links have been checked too.
  claim before Desk.answer(_, _) {
    Places.check_folder returned _ and Places.check_trial_file returned _
  }

  claim @desk.hunt.is_answer_to(old @desk.hunt, verdict)
    or (@desk.hunt == old @desk.hunt
      and (was_stopped() or not Desk.is_trial_file_intact returned true))

  @doubted = none
  if not @desk.is_written {
    return @warn("Not recorded, since this trial isn't in {@trial_name}. Press t to write it.")
  }

  is_intact = {
    @desk.places.check_folder()
    @desk.places.check_trial_file()
    @desk.is_trial_file_intact()
  } catch e {
    if e is Cause(:lost_folder) { return @warn_of_lost_folder() }
    return @warn("Not recorded, since the trial file can't be checked: {e}")
  }

  if is_intact { @record(verdict) } else { @doubted = verdict }
}

// Some programs rewrite their own configuration as they run, so the answer may still be good.
pub fn App.confirm_doubted(edit self) {
  claim ((old @doubted) is some(verdict) and @desk.hunt.is_answer_to(old @desk.hunt, verdict))
    or (@desk.hunt == old @desk.hunt
      and (was_stopped() or (old @doubted) is none or Places.check_trial_file failed Unfit(_)))

  verdict = @doubted.take() else return

  // A trial file that just can't be reached is reported when the next trial is written.
  @desk.places.check_trial_file() catch e {
    if e is Unfit(unfit) { return @warn("Not recorded: {unfit}") }
  }

  @record(verdict)
}

pub fn App.drop_doubted(edit self) { @doubted = none }

fn App.record(edit self, verdict: Verdict) {
  found = @desk.answer(verdict) catch trouble { return @explain(trouble) }
  @announce(found, "Trial {@desk.hunt.trials.size}: {verdict.words}.")
}

pub fn App.undo(edit self) {
  // It takes back just one answer, and no trial but that one comes back.
  claim (@desk.hunt == old @desk.hunt and (was_stopped() or @desk.hunt.trials.is_empty()))
    or (@desk.hunt.trials.size == old @desk.hunt.trials.size - 1
      and (@desk.hunt.repeat is none
        or @desk.hunt.repeat == (old @desk.hunt.trials).last()?.changes))

  var next = @desk.hunt
  last = next.trials.last() else return @warn("There's no answer to undo.")
  message = "Took back \"{last.verdict.words}\" for trial {next.trials.size}."
  next.undo()
  @move_to(next, message)
}

pub fn App.ask_again(edit self, trial: Size) {
  claim @desk.hunt.repeat == (old @desk).changes_to_repeat(trial)
    or (@desk.hunt == old @desk.hunt and (was_stopped() or Hunt.ask_again failed _))

  var next = @desk.hunt
  next.ask_again(@desk.changes_to_repeat(trial)) catch _ {
    return @warn("Trial {trial + 1} splits settings that are now tied, so it can't be repeated.")
  }

  @page = :trial
  @move_to(next, "Repeating trial {trial + 1}. Press Esc to keep its answer instead.")
}

pub fn App.cancel_repeat(edit self) {
  var next = @desk.hunt
  next.cancel_repeat()
  @move_to(next, "The repeat is canceled.")
}

pub fn App.toggle_mark(edit self, difference: Size) {
  if @marked.has(difference) {
    _ = @marked.swap_remove(difference)
  } else {
    @marked.add(difference)
  }
}

pub fn App.tie_marked(edit self) {
  claim was_stopped() or (old @marked).size < 2 or @desk.hunt.groups.ties_all((old @marked).keys())

  if @marked.size < 2 { return @warn("First mark two or more with Space.") }
  var tied = @desk.hunt.groups
  tied.tie(@marked.keys())
  @regroup(tied, "Tied.")

  // Taking the two outcomes one at a time makes the proof much quicker.
  prove @desk.hunt.groups.includes(old @desk.hunt.groups) by { cases @desk.hunt.groups == tied }
  if @desk.hunt.groups.leaders == tied.leaders { @marked.clear() }
}

pub fn App.separate(edit self, member: Size) {
  // Every other group stays tied.
  claim every a in 0..(old @desk.hunt.groups).leaders.size {
    every b in 0..(old @desk.hunt.groups).leaders.size {
      not (old @desk.hunt.groups).are_tied(a, b)
        or (old @desk.hunt.groups).are_tied(a, member)
        or @desk.hunt.groups.are_tied(a, b)
    }
  }

  var tied = @desk.hunt.groups
  if tied.members(tied.leaders[member]).size == 1 { return @warn("That isn't tied to anything.") }
  tied.separate(member)
  @regroup(tied, "Separated.")
}

// The user may have tested the trial that was up, so this says if it's no longer the one.
fn App.regroup(edit self, take tied: Groups, message: Str) {
  claim @desk.hunt.groups == old tied or (@desk.hunt == old @desk.hunt and was_stopped())

  var next = @desk.hunt
  next.regroup(tied)
  step = next.step()
  is_new_trial = step is :ask(_) and step.changes() != @desk.step.changes()
  @move_to(
    next,
    if is_new_trial { "{message} The trial has changed, so test it afresh." } else { message },
  )
}

pub fn App.write_again(edit self) {
  @doubted = none
  found = @desk.write_again() catch trouble { return @explain(trouble) }
  @announce(found, "{@trial_name} holds the changes that are shown.")
}

fn App.move_to(edit self, take next: Hunt, message: Str) {
  proved require next.comparison == @desk.hunt.comparison

  claim @desk.hunt == old next or (@desk.hunt == old @desk.hunt and was_stopped())

  // This follows, but callers' proofs are quicker with a claim that names no calls.
  claim identical(@desk.hunt, old next) or identical(@desk.hunt, old @desk.hunt)

  @doubted = none
  found = @desk.move_to(next) catch trouble { return @explain(trouble) }
  @announce(found, message)
}

fn App.announce(edit self, found: Found, message: Str) {
  kept = if found is :kept(name) {
    " What {@trial_name} held is kept in {@folder_name}/{name}."
  } else {
    ""
  }

  @notice = Notice { text: "{message}{kept}" }
}

fn App.explain(edit self, trouble: Trouble) {
  @warn(match trouble {
    :not_saved(:lost_folder) | :not_written(:lost_folder) => return @warn_of_lost_folder()
    :not_saved(e) => "That couldn't be saved, so it didn't count: {e}"
    :not_written(e) =>
      "The hunt is saved, but the trial file couldn't be written: {e}. Press t to try again."
  })
}

fn App.warn_of_lost_folder(edit self) {
  @warn("Can't go on, since {Cause.lost_folder}. Press q to quit.")
}

fn App.warn(edit self, take text: Text) { @notice = Notice { text, is_warning: true } }
