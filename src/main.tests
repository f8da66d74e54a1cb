// These tests run the real main on a simulated machine, where waiting takes no time.
import server/scenarios {
  CommandResult, HostProcess, becomes_true, read_file, run_command, start_command, wait, write_file,
}
import ./scenes/steps {
  blamed, broken, finish_hunt, fix_after_hunt, fix_refusal, fixed_without, full_report, copy_name,
  launch, no_lines, three_lines, play, press, quit, refusal, reported_leaders, row, run_fix,
  saved_answer_count, screen, trial, type_keys, untested, visit, with_files, with_pair, working,
}
import ./trials { Verdict }

test "a hunt runs from the first trial to a minimal result" with scenarios {
  with_files(() => {
    program = launch()
    expect trial() == broken and screen(program).contains("Test trial now")
    press(program, "fwwf")
    expect trial() == "a=1\nb=1\nc=2\nd=1\n" and screen(program).contains("Trial 5")
    press(program, "f")
    expect screen(program).contains("Minimal: it fails with 1 change")
    quit(program)
    expect program.terminal_output().contains("trial 2  works  without c")
    expect read_file("good") == working and read_file("bad") == broken
    expect run_command("good bad trial --report").stdout.contains("trial 4  fails  3-4")
  })
}

test "a mistake on the command line is refused before anything is written" with scenarios {
  with_files(() => {
    expect refusal("good bad ./good").contains("TRIAL is overwritten")
    expect refusal("good bad bad").contains("TRIAL is overwritten")
    expect refusal("good bad hunt/hunt.json").contains("TRIAL is overwritten")
    expect refusal("good good trial").contains("are the same")
    expect refusal("good missing trial").contains("no such file")
    expect refusal("good bad trial --together a,z").contains(`called "z"`)
    expect refusal("good bad trial --format lines --together a,b").contains("read as lines")
    expect refusal("good bad trial --format json").contains("can't both be read as JSON")
    expect run_command("good bad trial").stderr.contains("needs a terminal")
    expect run_command("good bad trial --report")
      == CommandResult { exit_code: 1, stderr: "whichbroke: there's no hunt in hunt\n" }
    expect run_command("good bad").exit_code == 2
    expect read_file("trial") is none and read_file("hunt/hunt.json") is none
    expect read_file("good") == working and read_file("bad") == broken
  })
}

test "a key that waited for a slow disk still came too soon" with scenarios {
  with_files(() => {
    program = launch()
    press(program, "f")
    (keys, answers) = each(("wf", 2), ("tu", 1))
    if keys == "tu" { write_file("trial", "edited") }
    scenarios.set_disk_fault(:slow(2s))
    program.type_text(keys)
    wait(1m)
    expect saved_answer_count() == answers and screen(program).contains("too soon")
    quit(program)
  })
}

test "the help mentions --fix" with scenarios {
  with_files(() => { expect run_command("--help").stdout.contains("--fix FILE") })
}

type Setting = Size where it < 4
type Row = Size where it < 8

type Action =
  | answer([Verdict; 3])
  | undo
  | repeat(Row)
  | cancel_repeat
  | tie(Setting, Setting)
  | separate(Setting)
  | restart((Setting, Setting)?)

// What a user would note on paper. It knows a trial only by the file that was tested.
data Notebook {
  answers: List<(Text, Verdict)> = [],
  // Settings are tied if they have the same label.
  labels: List<Int> = [0, 1, 2, 3],
  // A file that has been answered, and that the user has asked to see again.
  requested: Text? = none,
}

fn file_of(changes: [Bool]) -> Text {
  List.filled_by(4, at => "{name_of(at)}={if changes[at] { 2 } else { 1 }}\n").join("")
}

fn name_of(setting: Size) -> Text { "abcd"[setting..setting + 1] }

fn changes_in(file: Str) -> List<Bool> { file.lines().map(line => line.ends_with("2")) }

fn Notebook.verdict_on(self, file: Str) -> Verdict? {
  @answers.last_where(answer => answer.0 == file)?.1
}

fn Notebook.is_whole(self, file: Str) -> Bool {
  changes = changes_in(file)
  every a in 0..4 {
    every b in 0..4 { @labels[a] != @labels[b] or changes[a] == changes[b] }
  }
}

fn Notebook.is_minimal(self, file: Str) -> Bool {
  changes = changes_in(file)
  @verdict_on(file) == :failed and every removed in 0..4 {
    not changes[removed]
      or @verdict_on(
        file_of(List.filled_by(4, at => changes[at] and @labels[at] != @labels[removed]))
      ) == :worked
  }
}

fn Notebook.tie(edit self, a: Size, b: Size) {
  (kept, dropped) = (@labels[a], @labels[b])
  @labels = @labels.map(label => if label == dropped { kept } else { label })
  if @requested is some(file) and not @is_whole(file) { @requested = none }
}

fn Notebook.separate(edit self, member: Size) {
  @labels = List.filled_by(4, at => if @labels[at] == @labels[member] { at } else { @labels[at] })
}

fn Notebook.undo(edit self) {
  (file, _) = @answers.pop() else return
  @requested = if @verdict_on(file) is not none and @is_whole(file) { file } else { none }
}

fn Notebook.check(self, shown: Str) {
  is_asking = shown.contains("Does it work?")
  is_minimal = shown.contains("Minimal")
  has_result = is_minimal or shown.contains("Unconfirmed")
  if is_asking or has_result { expect @is_whole(trial()) }
  if @requested is some(file) {
    expect is_asking and trial() == file
  } else if is_asking {
    expect @verdict_on(trial()) is none
  }

  if is_asking { expect shown.contains("Trial {@answers.size + 1} ") }
  if has_result {
    expect @verdict_on(trial()) == :failed and is_minimal == @is_minimal(trial())
  }
}

// If the screen shows a result, the trial file holds it.
fn Notebook.check_fix(self, shown: Str) {
  write_file("fixed", "old\n")
  if not shown.contains("Minimal") and not shown.contains("Unconfirmed") {
    expect fix_refusal("fixed").contains("the hunt") and read_file("fixed") == "old\n"
    return
  }

  wanted = file_of(changes_in(trial()).map(is_blamed => not is_blamed))
  answer = match @answers.find_last_where(noted => noted.0 == wanted) {
    some(at) => "Trial {at + 1} had that file: {@answers[at].1.words}."
    none => untested
  }

  expect run_fix() == fixed_without(trial().count("=2").with_noun("change", "changes"), answer)
  expect read_file("fixed") == wanted
}

type Actions = List<Action> where it.size <= 24

test "whatever the user does, the files that come up keep the spec's rules" (actions: Actions)
    with scenarios {
  with_files(() => {
    var program = launch(), notes = Notebook {}
    press(program, "fw")
    notes.answers = [(broken, :failed), (working, :worked)]
    for action in actions {
      match action {
        :answer(verdicts) => for verdict in verdicts {
          if screen(program).contains("Does it work?") {
            notes.answers.push((trial(), verdict))
            notes.requested = none
          }

          press(program, verdict.words[..1])
          notes.check(screen(program))
        }
        :undo => {
          press(program, "u")
          notes.undo()
        }
        :repeat(at) => if notes.answers.get(at) is some((file, _)) {
          type_keys(program, "\t{row(at)}r")
          if notes.is_whole(file) { notes.requested = file } else { press(program, "\t\t") }
        }
        :cancel_repeat => {
          press(program, "\x1b")
          notes.requested = none
        }
        :tie(a, b) => if a != b {
          type_keys(program, "\t\t{row(a)} {row(b)} g\t")
          notes.tie(a, b)
        }
        :separate(member) => {
          type_keys(program, "\t\t{row(member)}s\t")
          notes.separate(member)
        }
        :restart(declared) => {
          program.signal(:kill)
          wait(1s)
          program = launch(
            if declared is some((a, b)) { "--together {name_of(a)},{name_of(b)}" } else { "" }
          )
          if declared is some((a, b)) { notes.tie(a, b) }
        }
      }

      notes.check(screen(program))
      notes.check_fix(screen(program))
    }

    quit(program)
  })
}
