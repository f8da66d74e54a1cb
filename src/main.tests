// These tests run the real main on a simulated machine, where waiting takes no time.
import server/scenarios {
  CommandResult, HostProcess, becomes_true, read_file, run_command, start_command, wait, write_file,
}
import ./helpers { broken_environment, broken_manifests, working_environment, working_manifests }
import ./scenes/steps {
  blamed, broken, finish_hunt, fix_after_hunt, fix_refusal, fixed_without, full_report, copy_name,
  launch, no_lines, three_lines, play, press, quit, refusal, reported_leaders, row, run_fix,
  saved_answer_count, screen, trial, type_keys, untested, visit, with_files, with_pair, working,
}
import ./trials { Verdict }

test "a hunt runs from the first trial to a minimal result" with scenarios {
  with_files(() => {
    program = launch()
    expect trial() == broken and screen(program).contains("Test trial now")
    press(program, "fwwf")
    expect trial() == "a=1\nb=1\nc=2\nd=1\n" and screen(program).contains("Trial 5")
    press(program, "f")
    expect screen(program).contains("Minimal: it fails with 1 change")
    quit(program)
    expect program.terminal_output().contains("trial 2  works  without c")
    expect read_file("good") == working and read_file("bad") == broken
    expect run_command("good bad trial --report").stdout.contains("trial 4  fails  3-4")
  })
}

test "a mistake on the command line is refused before anything is written" with scenarios {
  with_files(() => {
    expect refusal("good bad ./good").contains("TRIAL is overwritten")
    expect refusal("good bad bad").contains("TRIAL is overwritten")
    expect refusal("good bad hunt/hunt.json").contains("TRIAL is overwritten")
    expect refusal("good good trial").contains("are the same")
    expect refusal("good missing trial").contains("no such file")
    expect refusal("good bad trial --together a,z").contains(`called "z"`)
    expect refusal("good bad trial --format lines --together a,b").contains("read as lines")
    expect refusal("good bad trial --format json").contains("can't both be read as JSON")
    expect run_command("good bad trial").stderr.contains("needs a terminal")
    expect run_command("good bad trial --report")
      == CommandResult { exit_code: 1, stderr: "whichbroke: there's no hunt in hunt\n" }
    expect run_command("good bad").exit_code == 2
    expect read_file("trial") is none and read_file("hunt/hunt.json") is none
    expect read_file("good") == working and read_file("bad") == broken
  })
}

const anchored = "base: &v 2\nz: 1\nuse: *v\n"
const unanchored = "base: 2\nz: 2\nuse: 2\n"

fn warns_of(shown: Str, alias: Str) -> Bool {
  shown.lines().any(line => line.contains("no anchor") and line.contains(alias))
}

test "an alias is tied to an anchor that's removed, so the real cause is found" with scenarios {
  with_pair(anchored, unanchored, () => {
    program = launch()
    expect reported_leaders() == "1 2 1"
    tested = play(program, file => file.contains("z: 2"))
    expect tested.all(file => file.contains("*v") == file.contains("&v"))
    expect screen(program).contains("Minimal") and trial() == "base: &v 2\nz: 2\nuse: *v\n"
    quit(program)
  })
}

test "an alias that's separated from its anchor stays so, and has a warning" with scenarios {
  with_pair(anchored, unanchored, () => {
    first = launch()
    press(first, "\t\ts")
    quit(first)
    second = launch()
    expect reported_leaders() == "1 2 3"
    press(second, "fw")
    expect trial() == "base: 2\nz: 2\nuse: *v\n" and warns_of(screen(second), "*v")
    quit(second)
  })
}

test "each setting of a new mapping brings its anchor, and that group joins a declared one"
    with scenarios {
  bad = "z: 2\ndefaults: &d\n  retries: 3\n  wait: 5\nweb:\n  <<: *d\n  port: 80\n"
  with_pair("z: 1\nweb:\n  port: 80\n", bad, () => {
    (options, leaders) = each(("", "1 2 2 2"), ("--together z,defaults.wait", "1 1 1 1"))
    quit(launch(options))
    expect reported_leaders() == leaders
  })
}

test "an anchor that both files have ties nothing, and nor does a star in text" with scenarios {
  with_pair("base: &v 1\nuse: 1\nglob: a*v\n", "base: &v 2\nuse: *v\nglob: '*w'\n", () => {
    program = launch()
    expect reported_leaders() == "1 2 3"
    _ = play(program, file => {
      expect not screen(program).contains("no anchor")
      file == read_file("bad")
    })

    quit(program)
  })
}

test "an alias above its anchor has a warning in the trial, the result and the report"
    with scenarios {
  with_pair("use: 1\nbase: &v 1\n", "base: &v 1\nuse: *v\n", () => {
    program = launch()
    expect reported_leaders() == "1 2"
    press(program, "fw")
    expect trial() == "use: *v\nbase: &v 1\n" and warns_of(screen(program), "*v")
    press(program, "f")
    expect screen(program).contains("Minimal") and warns_of(screen(program), "*v")
    expect warns_of(full_report(), "*v")
    quit(program)
    again = launch()
    expect warns_of(screen(again), "*v")
    quit(again)
  })
}

test "two removals that make one file are one trial, which one undo takes back" with scenarios {
  with_pair(three_lines, no_lines, () => {
    program = launch()
    expect play(program, file => file.count("x y") < 2).map(file => file.count("x y"))
      == [0, 3, 1, 2]
    expect full_report().starts_with("""
      Minimal: it fails with 2 changes, and works with any one group removed.

        1  line 1  removed: x y
        2  line 2  removed: x y

        trial 3  fails  with just this set
        trial 4  works  without line 1 (same file)
        trial 4  works  without line 2

      """)
    expect screen(program).count("trial 4") == 2 and screen(program).count("same file") == 1
    press(program, "u")
    expect screen(program).contains("Trial 4") and saved_answer_count() == 3
    expect trial() == "x y\nx y\nz z\n" and not screen(program).contains("repeat")
    quit(program)
  })
}

test "an unclear answer stands for both sets of a file, and so does its repeat" with scenarios {
  with_pair(three_lines, no_lines, () => {
    program = launch()
    press(program, "fwfc")
    expect screen(program).contains("Unconfirmed") and screen(program).contains("r repeat trial 4")
    press(program, "rw")
    expect screen(program).contains("Minimal") and screen(program).count("trial 5") == 2
    quit(program)
  })
}

test "a trial that a result rests on can be repeated, even after it has come to split a group"
    with scenarios {
  with_pair(three_lines, no_lines, () => {
    // Trial 3 removes lines 1 and 2, which makes the same file as removing the new group does.
    first = launch()
    press(first, "fwc")
    quit(first)
    second = launch("--together 'line 2,line 3'")
    press(second, "w")
    expect full_report().contains("trial 3  can't tell  without line 1 (same file)")
    type_keys(second, each("r", "\t{row(2)}r"))
    quit(second)

    third = launch()
    for keys in ["", "wu"] {
      press(third, keys)
      expect screen(third).contains("You asked to repeat") and trial() == "x y\nz z\n"
      expect screen(third).contains("line 3") and not screen(third).contains("line 1")
    }

    press(third, "w")
    expect screen(third).contains("Minimal")
    quit(third)
  })
}

test "a layout that makes the working file again isn't asked about" with scenarios {
  with_pair("a=1\nb=1\n", "a=2", () => {
    program = launch()
    tested = play(program, file => file == "a=2")
    expect tested.size == 5 and Set.of(tested).size == 5
    expect screen(program).contains("Minimal: it fails with 3 changes")
    quit(program)
  })
}

test "a hunt finds the one item that matters, unless its list is tied" with scenarios {
  with_pair(working_environment, broken_environment, () => {
    program = launch()
    _ = play(program, file => not file.contains("B="))
    expect screen(program).contains("Minimal: it fails with 1 change")
    expect trial() == "web:\n  environment:\n  - A=1\n  - C=1\n"
    quit(program)
    quit(launch("--together web.environment"))
    expect reported_leaders() == "1 1 1"
  })
}

test "a hunt can blame the order of a list" with scenarios {
  with_pair(
    "use:\n- auth\n- cache\n- log\n",
    "# new\nuse:\n- cache\n- gzip\n- auth\n- log\n",
    () => {
      program = launch()
      _ = play(program, file => file.cut_text("auth").0.contains("cache"))
      expect screen(program).contains("Minimal: it fails with 1 change")
      expect screen(program).contains("without use.(order)")
      quit(program)
    },
  )
}

test "a key that waited for a slow disk still came too soon" with scenarios {
  with_files(() => {
    program = launch()
    press(program, "f")
    (keys, answers) = each(("wf", 2), ("tu", 1))
    if keys == "tu" { write_file("trial", "edited") }
    scenarios.set_disk_fault(:slow(2s))
    program.type_text(keys)
    wait(1m)
    expect saved_answer_count() == answers and screen(program).contains("too soon")
    quit(program)
  })
}

test "the help mentions --fix" with scenarios {
  with_files(() => { expect run_command("--help").stdout.contains("--fix FILE") })
}

test "a fix keeps the settings that a missing quote takes in" with scenarios {
  with_pair("A=\"x\"\nPORT=80\nB=\"y\"\nC=1\n", "A=\"x\nPORT=80\nB=\"y\"\nC=2\n", () => {
    options = each("", "--format ini", "--together PORT,B")
    expect fix_after_hunt(file => file.contains("\"x\n"), ["PORT=80"], options)
      == "A=\"x\"\nPORT=80\nB=\"y\"\nC=2\n"
  })
}

test "a fix keeps a section that a missing quote takes in, and the result shows all of it"
    with scenarios {
  good = "name=\"a\"\n[db]\nhost=\"h\"\npool=1\n"
  with_pair(good, "name=\"a\n[db]\nhost=\"h\"\npool=2\n", () => {
    expect fix_after_hunt(file => file.contains("\"a\n"), ["[db]", "host", "pool"]) == good
    expect blamed().contains("pool")
  })
}

test "a fix keeps the YAML settings and items that a stray space takes in" with scenarios {
  (good, bad, fixed) = each(
    (
      "port: 1\ndb:\n  host: h\nx: 1\n",
      "port: 1\n db:\n  host: h\nx: 2\n",
      "port: 1\ndb:\n  host: h\nx: 2\n",
    ),
    ("v:\n- name: a\n- name: b\n", "v:\n- name: a\n - name: b\n", "v:\n- name: a\n- name: b\n"),
  )
  with_pair(good, bad, () => {
    expect fix_after_hunt(file => file.contains(" db") or file.contains(" -")) == fixed
  })
}

test "a fix keeps a setting that either file has after an indent or a backslash" with scenarios {
  (good, bad) = each(
    ("A=1\nB=1\n", "A=2\n B=1\n"),
    ("A=1\n B=1\n", "A=2\nB=1\n"),
    ("A=1\nB=1\n", "A=2\\\nB=1\n"),
  )
  with_pair(good, bad, () => {
    expect fix_after_hunt(file => file.contains("A=2"), ["B=1"]) == good
  })
}

test "names that agree up to a colon are different settings" with scenarios {
  (good, bad, name, fixed) = each(
    ("Db:Host=a\n", "Db:Timeout=0\nDb:Host=b\n", "Db:Timeout", "Db:Host=b\n"),
    (
      "\"test:unit\" = 1\n",
      "\"test:lint\" = 0\n\"test:unit\" = 2\n",
      `"test:lint"`,
      "\"test:unit\" = 2\n",
    ),
    (
      "//r/:_authToken=a\n",
      "//r/:always-auth=0\n//r/:_authToken=b\n",
      "//r/:always-auth",
      "//r/:_authToken=b\n",
    ),
  )
  with_pair(good, bad, () => {
    expect fix_after_hunt(file => file.contains(name)) == fixed
    expect blamed() == "  1  {name}  added: 0"
  })
}

test "--together takes names with colons" with scenarios {
  with_pair("Db:Host=a\n", "Db:Timeout=0\nDb:Host=b\n", () => {
    quit(launch("--together Db:Host,Db:Timeout"))
    expect reported_leaders() == "1 1"
  })
}

test "line endings are blamed on the layout, and not on an added setting" with scenarios {
  (good, bad, fixed) = each(
    ("MODE=prod\n", "MODE=prod\r\nDELAY=0\r\n", "MODE=prod\nDELAY=0\n"),
    ("a: 1\n", "a: 1\r\nb: 2\r\n", "a: 1\nb: 2\n"),
  )
  with_pair(good, bad, () => {
    expect fix_after_hunt(file => file.has('\r'), options: each("", "--format lines")) == fixed
    expect blamed().lines().size == 1 and blamed().contains("(layout)")
  })
}

test "an added setting takes the working file's line ending" with scenarios {
  with_pair("a=1\r\n", "a=1\nb=2\n", () => {
    expect fix_after_hunt(file => file.contains("b=2")) == "a=1\n"
    expect trial() == "a=1\r\nb=2\r\n"
  })
}

type Setting = Size where it < 4
type Row = Size where it < 8

type Action =
  | answer([Verdict; 3])
  | undo
  | repeat(Row)
  | cancel_repeat
  | tie(Setting, Setting)
  | separate(Setting)
  | restart((Setting, Setting)?)

// What a user would note on paper. It knows a trial only by the file that was tested.
data Notebook {
  answers: List<(Text, Verdict)> = [],
  // Settings are tied if they have the same label.
  labels: List<Int> = [0, 1, 2, 3],
  // A file that has been answered, and that the user has asked to see again.
  requested: Text? = none,
}

fn file_of(changes: [Bool]) -> Text {
  List.filled_by(4, at => "{name_of(at)}={if changes[at] { 2 } else { 1 }}\n").join("")
}

fn name_of(setting: Size) -> Text { "abcd"[setting..setting + 1] }

fn changes_in(file: Str) -> List<Bool> { file.lines().map(line => line.ends_with("2")) }

fn Notebook.verdict_on(self, file: Str) -> Verdict? {
  @answers.last_where(answer => answer.0 == file)?.1
}

fn Notebook.is_whole(self, file: Str) -> Bool {
  changes = changes_in(file)
  every a in 0..4 {
    every b in 0..4 { @labels[a] != @labels[b] or changes[a] == changes[b] }
  }
}

fn Notebook.is_minimal(self, file: Str) -> Bool {
  changes = changes_in(file)
  @verdict_on(file) == :failed and every removed in 0..4 {
    not changes[removed]
      or @verdict_on(
        file_of(List.filled_by(4, at => changes[at] and @labels[at] != @labels[removed]))
      ) == :worked
  }
}

fn Notebook.tie(edit self, a: Size, b: Size) {
  (kept, dropped) = (@labels[a], @labels[b])
  @labels = @labels.map(label => if label == dropped { kept } else { label })
  if @requested is some(file) and not @is_whole(file) { @requested = none }
}

fn Notebook.separate(edit self, member: Size) {
  @labels = List.filled_by(4, at => if @labels[at] == @labels[member] { at } else { @labels[at] })
}

fn Notebook.undo(edit self) {
  (file, _) = @answers.pop() else return
  @requested = if @verdict_on(file) is not none and @is_whole(file) { file } else { none }
}

fn Notebook.check(self, shown: Str) {
  is_asking = shown.contains("Does it work?")
  is_minimal = shown.contains("Minimal")
  has_result = is_minimal or shown.contains("Unconfirmed")
  if is_asking or has_result { expect @is_whole(trial()) }
  if @requested is some(file) {
    expect is_asking and trial() == file
  } else if is_asking {
    expect @verdict_on(trial()) is none
  }

  if is_asking { expect shown.contains("Trial {@answers.size + 1} ") }
  if has_result {
    expect @verdict_on(trial()) == :failed and is_minimal == @is_minimal(trial())
  }
}

// If the screen shows a result, the trial file holds it.
fn Notebook.check_fix(self, shown: Str) {
  write_file("fixed", "old\n")
  if not shown.contains("Minimal") and not shown.contains("Unconfirmed") {
    expect fix_refusal("fixed").contains("the hunt") and read_file("fixed") == "old\n"
    return
  }

  wanted = file_of(changes_in(trial()).map(is_blamed => not is_blamed))
  answer = match @answers.find_last_where(noted => noted.0 == wanted) {
    some(at) => "Trial {at + 1} had that file: {@answers[at].1.words}."
    none => untested
  }

  expect run_fix() == fixed_without(trial().count("=2").with_noun("change", "changes"), answer)
  expect read_file("fixed") == wanted
}

type Actions = List<Action> where it.size <= 24

test "whatever the user does, the files that come up keep the spec's rules" (actions: Actions)
    with scenarios {
  with_files(() => {
    var program = launch(), notes = Notebook {}
    press(program, "fw")
    notes.answers = [(broken, :failed), (working, :worked)]
    for action in actions {
      match action {
        :answer(verdicts) => for verdict in verdicts {
          if screen(program).contains("Does it work?") {
            notes.answers.push((trial(), verdict))
            notes.requested = none
          }

          press(program, verdict.words[..1])
          notes.check(screen(program))
        }
        :undo => {
          press(program, "u")
          notes.undo()
        }
        :repeat(at) => if notes.answers.get(at) is some((file, _)) {
          type_keys(program, "\t{row(at)}r")
          if notes.is_whole(file) { notes.requested = file } else { press(program, "\t\t") }
        }
        :cancel_repeat => {
          press(program, "\x1b")
          notes.requested = none
        }
        :tie(a, b) => if a != b {
          type_keys(program, "\t\t{row(a)} {row(b)} g\t")
          notes.tie(a, b)
        }
        :separate(member) => {
          type_keys(program, "\t\t{row(member)}s\t")
          notes.separate(member)
        }
        :restart(declared) => {
          program.signal(:kill)
          wait(1s)
          program = launch(
            if declared is some((a, b)) { "--together {name_of(a)},{name_of(b)}" } else { "" }
          )
          if declared is some((a, b)) { notes.tie(a, b) }
        }
      }

      notes.check(screen(program))
      notes.check_fix(screen(program))
    }

    quit(program)
  })
}
