// These tests run the real main on a simulated machine, where waiting takes no time.
import extra/tui
import server/scenarios {
  CommandResult, HostProcess, becomes_true, read_file, run_command, start_command, wait, write_file,
}

const working = "a=1\nb=1\nc=1\nd=1\n"
const broken = "a=2\nb=2\nc=2\nd=2\n"

fn with_files(scene: fn()) {
  scenarios.run(main, autostart: false, files: [("good", working), ("bad", broken)], scene)
}

fn screen(program: HostProcess) -> Text {
  var pane = tui.Pane.new(80, 24, 0)
  _ = pane.push(program.terminal_output().bytes)
  pane.frame(0).text()
}

fn launch(options: Str = "") -> HostProcess {
  program = start_command("good bad trial {options}", has_terminal: true)
  expect becomes_true(5s, () => screen(program).contains("Which setting broke it?"))
  program
}

// Types one key a second.
fn press(program: HostProcess, keys: Str) {
  for key in keys.chars {
    program.type_text("{key}")
    wait(1s)
  }
}

fn quit(program: HostProcess) {
  program.type_text("q")
  expect program.wait_for_exit(5s) == 0
}

fn trial() -> Text { read_file("trial") else panic("there's no trial file") }

// Expects the command to stop before it shows a screen, and returns what it said.
fn refusal(arguments: Str) -> Text {
  program = start_command(arguments, has_terminal: true)
  expect program.wait_for_exit(5s) == 1
  program.stderr()
}

test "a hunt runs from the first trial to a minimal result" with scenarios {
  with_files(() => {
    program = launch()
    expect trial() == broken and screen(program).contains("Test trial now")
    press(program, "fwwf")
    expect trial() == "a=1\nb=1\nc=2\nd=1\n" and screen(program).contains("Trial 5")
    press(program, "f")
    expect screen(program).contains("Minimal: it fails with 1 change")
    quit(program)
    expect program.terminal_output().contains("trial 2  works  without c")
    expect read_file("good") == working and read_file("bad") == broken
    expect run_command("good bad trial --report").stdout.contains("trial 4  fails  3-4")
  })
}

test "settings that were declared together stay together, even in a later run" with scenarios {
  with_files(() => {
    first = launch("--together a,d")
    press(first, "fw")
    expect trial() == "a=2\nb=2\nc=1\nd=2\n"
    quit(first)
    second = launch()
    press(second, "f")
    expect trial() == "a=2\nb=1\nc=1\nd=2\n"
    quit(second)
  })
}

test "a later run adds its groups to the saved ones, and keeps an open repeat that they allow"
    with scenarios {
  with_files(() => {
    first = launch("--together a,d")
    press(first, "fwc\tr")
    quit(first)
    second = launch("--together b,c")
    expect screen(second).contains("You asked to repeat") and trial() == broken
    press(second, "f")
    expect trial() == "a=2\nb=1\nc=1\nd=2\n"
    press(second, "w")
    expect trial() == "a=1\nb=2\nc=2\nd=1\n"
    quit(second)
  })
}

test "a hunt resumes at the same trial, however it was stopped" with scenarios {
  with_files(() => {
    first = launch()
    press(first, "fwc")
    match each("ctrl-c", "term", "hangup", "kill", "power") {
      "ctrl-c" => {
        first.type_text("\x03")
        expect first.wait_for_exit(5s) == 130
      }
      "term" => first.signal(:term)
      "hangup" => first.signal(:hup)
      "kill" => first.signal(:kill)
      else => scenarios.power_loss()
    }

    wait(10s)
    second = launch()
    expect screen(second).contains("Trial 4") and screen(second).contains("still holds this trial")
    expect trial() == "a=1\nb=1\nc=2\nd=2\n"
    quit(second)
  })
}

test "looking at a finished hunt leaves the trial file alone" with scenarios {
  with_files(() => {
    first = launch()
    press(first, "fwff")
    quit(first)
    write_file("trial", "mended")
    second = launch()
    expect screen(second).contains("Minimal") and trial() == "mended"
    press(second, "t")
    expect trial() == "a=2\nb=1\nc=1\nd=1\n" and screen(second).contains("hunt/replaced-")
    quit(second)
  })
}

test "a second run can report on an open hunt, but can't join it" with scenarios {
  with_files(() => {
    first = launch()
    press(first, "f")
    expect refusal("good bad other").contains("already open") and read_file("other") is none
    expect run_command("good bad trial --report").stdout.starts_with("Unfinished: 4 of 4")
    quit(first)
  })
}

test "a hunt isn't resumed with other files, or replaced if it's damaged" with scenarios {
  with_files(() => {
    quit(launch())
    expect refusal("bad good trial").contains("began with a different working file")
    expect refusal("good bad trial --format lines").contains("compared in another way")
    write_file("hunt/hunt.json", "notes")
    expect refusal("good bad trial").contains("damaged") and read_file("hunt/hunt.json") == "notes"
    quit(launch("--hunt another"))
  })
}

test "a mistake on the command line is refused before anything is written" with scenarios {
  with_files(() => {
    expect refusal("good bad ./good").contains("TRIAL is overwritten")
    expect refusal("good bad bad").contains("TRIAL is overwritten")
    expect refusal("good bad hunt/hunt.json").contains("TRIAL is overwritten")
    expect refusal("good good trial").contains("are the same")
    expect refusal("good missing trial").contains("no such file")
    expect refusal("good bad trial --together a,z").contains(`called "z"`)
    expect refusal("good bad trial --format json").contains("can't both be read as JSON")
    expect run_command("good bad trial").stderr.contains("needs a terminal")
    expect run_command("good bad trial --report")
      == CommandResult { exit_code: 1, stderr: "whichbroke: there's no hunt in hunt\n" }
    expect run_command("good bad").exit_code == 2
    expect read_file("trial") is none and read_file("hunt/hunt.json") is none
    expect read_file("good") == working and read_file("bad") == broken
  })
}

fn saved_answer_count() -> Int {
  run_command("good bad trial --report").stdout.count("\n  trial ")
}

test "whatever fails, an accepted answer is kept, and so is what the trial file held"
    with scenarios {
  with_files(() => {
    write_file("trial", "mine")
    var accepted = 0
    simulate(() => {
      program = start_command("good bad trial", has_terminal: true)
      wait(1s)
      for at, key in ["f", "w"] {
        press(program, key)
        if not screen(program).contains("Trial {at + 2}") { break }
        accepted += 1
      }

      program.signal(:kill)
    })

    wait(1s)
    program = launch()
    answered = saved_answer_count()
    expect accepted <= answered <= accepted + 1
    expect screen(program).contains("Trial {answered + 1}")
    expect trial() == [broken, working, "a=2\nb=2\nc=1\nd=1\n"][answered]
    expect read_file("hunt/replaced-{comparison.digest("mine")[..12]}") == "mine"
    quit(program)
  })
}
