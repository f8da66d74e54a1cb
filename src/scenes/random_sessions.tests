// Random sessions, which are checked against a user's notebook.
import server/scenarios { read_file, wait, write_file }
import ../trials { Verdict }
import ./steps {
  broken, fix_refusal, fixed_without, launch, press, quit, row, run_fix, screen, trial, type_keys,
  untested, with_files, working,
}

with scenarios

type Setting = Size where it < 4
type Row = Size where it < 8

type Action =
  | answer([Verdict; 3])
  | undo
  | repeat(Row)
  | cancel_repeat
  | tie(Setting, Setting)
  | separate(Setting)
  | restart((Setting, Setting)?)

type Actions = List<Action> where it.size <= 24

// What a user would note on paper. It knows a trial only by the file that was tested.
data Notebook {
  answers: List<(Text, Verdict)> = [],
  // Settings are tied if they have the same label.
  labels: List<Int> = [0, 1, 2, 3],
  // A file that has been answered, and that the user has asked to see again.
  requested: Text? = none,
}

fn file_of(changes: [Bool]) -> Text {
  List.filled_by(4, at => "{name_of(at)}={if changes[at] { 2 } else { 1 }}\n").join("")
}

fn name_of(setting: Size) -> Text { "abcd"[setting..setting + 1] }

fn changes_in(file: Str) -> List<Bool> { file.lines().map(line => line.ends_with("2")) }

fn Notebook.verdict_on(self, file: Str) -> Verdict? {
  @answers.last_where(answer => answer.0 == file)?.1
}

fn Notebook.is_whole(self, file: Str) -> Bool {
  changes = changes_in(file)
  every a in 0..4 {
    every b in 0..4 { @labels[a] != @labels[b] or changes[a] == changes[b] }
  }
}

fn Notebook.is_minimal(self, file: Str) -> Bool {
  changes = changes_in(file)
  @verdict_on(file) == :failed and every removed in 0..4 {
    not changes[removed]
      or @verdict_on(
        file_of(List.filled_by(4, at => changes[at] and @labels[at] != @labels[removed]))
      ) == :worked
  }
}

fn Notebook.tie(edit self, a: Size, b: Size) {
  (kept, dropped) = (@labels[a], @labels[b])
  @labels = @labels.map(label => if label == dropped { kept } else { label })
  if @requested is some(file) and not @is_whole(file) { @requested = none }
}

fn Notebook.separate(edit self, member: Size) {
  @labels = List.filled_by(4, at => if @labels[at] == @labels[member] { at } else { @labels[at] })
}

fn Notebook.undo(edit self) {
  (file, _) = @answers.pop() else return
  @requested = if @verdict_on(file) is not none and @is_whole(file) { file } else { none }
}

fn Notebook.check(self, shown: Str) {
  is_asking = shown.contains("Does it work?")
  is_minimal = shown.contains("Minimal")
  has_result = is_minimal or shown.contains("Unconfirmed")
  if is_asking or has_result { expect @is_whole(trial()) }
  if @requested is some(file) {
    expect is_asking and trial() == file
  } else if is_asking {
    expect @verdict_on(trial()) is none
  }

  if is_asking { expect shown.contains("Trial {@answers.size + 1} ") }
  if has_result {
    expect @verdict_on(trial()) == :failed and is_minimal == @is_minimal(trial())
  }
}

// If the screen shows a result, the trial file holds it.
fn Notebook.check_fix(self, shown: Str) {
  write_file("fixed", "old\n")
  if not shown.contains("Minimal") and not shown.contains("Unconfirmed") {
    expect fix_refusal("fixed").contains("the hunt") and read_file("fixed") == "old\n"
    return
  }

  wanted = file_of(changes_in(trial()).map(is_blamed => not is_blamed))
  answer = match @answers.find_last_where(noted => noted.0 == wanted) {
    some(at) => "Trial {at + 1} had that file: {@answers[at].1.words}."
    none => untested
  }

  expect run_fix() == fixed_without(trial().count("=2").with_noun("change", "changes"), answer)
  expect read_file("fixed") == wanted
}

test "whatever the user does, the files that come up keep the spec's rules" (actions: Actions) {
  with_files(() => {
    var program = launch(), notes = Notebook {}
    press(program, "fw")
    notes.answers = [(broken, :failed), (working, :worked)]
    for action in actions {
      match action {
        :answer(verdicts) => for verdict in verdicts {
          if screen(program).contains("Does it work?") {
            notes.answers.push((trial(), verdict))
            notes.requested = none
          }

          press(program, verdict.words[..1])
          notes.check(screen(program))
        }
        :undo => {
          press(program, "u")
          notes.undo()
        }
        :repeat(at) => if notes.answers.get(at) is some((file, _)) {
          type_keys(program, "\t{row(at)}r")
          if notes.is_whole(file) { notes.requested = file } else { press(program, "\t\t") }
        }
        :cancel_repeat => {
          press(program, "\x1b")
          notes.requested = none
        }
        :tie(a, b) => if a != b {
          type_keys(program, "\t\t{row(a)} {row(b)} g\t")
          notes.tie(a, b)
        }
        :separate(member) => {
          type_keys(program, "\t\t{row(member)}s\t")
          notes.separate(member)
        }
        :restart(declared) => {
          program.signal(:kill)
          wait(1s)
          program = launch(
            if declared is some((a, b)) { "--together {name_of(a)},{name_of(b)}" } else { "" }
          )
          if declared is some((a, b)) { notes.tie(a, b) }
        }
      }

      notes.check(screen(program))
      notes.check_fix(screen(program))
    }

    quit(program)
  })
}
