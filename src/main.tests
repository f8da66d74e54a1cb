// A hunt from end to end, and the command line. The other scenes are in scenes/, by subject.
import server/scenarios { CommandResult, read_file, run_command, wait, write_file }
import ./scenes/steps {
  broken, fixed_without, launch, press, quit, refusal, run_fix, saved_answer_count, screen, trial,
  with_files, with_pair, working,
}

with scenarios

test "a hunt runs from the first trial to a minimal result" {
  with_files(() => {
    program = launch()
    expect trial() == broken and screen(program).contains("Test trial now")
    press(program, "fwwf")
    expect trial() == "a=1\nb=1\nc=2\nd=1\n" and screen(program).contains("Trial 5")
    press(program, "f")
    expect screen(program).contains("Minimal: it fails with 1 change")
    quit(program)
    expect program.terminal_output().contains("trial 2  works  without c")
    expect read_file("good") == working and read_file("bad") == broken
    expect run_command("good bad trial --report").stdout.contains("trial 4  fails  3-4")
  })
}

test "the example in README.md runs as shown" {
  good = "port=80\ncert=a.pem\nkey=a.key\ntimeout=30\n"
  with_pair(good, "port=81\ncert=b.pem\nkey=b.key\ntimeout=0\n", () => {
    program = launch("--together cert,key")
    press(program, "fwwf")
    quit(program)
    expect program.terminal_output().replace("\r", "").ends_with("""
      Minimal: it fails with 1 change, and works with any one group removed.

        4  timeout  30 → 0

        trial 4  fails  with just this set
        trial 2  works  without timeout

      """)
    expect run_fix() == fixed_without("1 change", "Trial 3 had that file: works.")
    expect read_file("fixed") == "port=81\ncert=b.pem\nkey=b.key\ntimeout=30\n"
  })
}

test "the help mentions --fix" {
  with_files(() => { expect run_command("--help").stdout.contains("--fix FILE") })
}

test "a mistake on the command line is refused before anything is written" {
  with_files(() => {
    expect refusal("good bad ./good").contains("TRIAL is overwritten")
    expect refusal("good bad bad").contains("TRIAL is overwritten")
    expect refusal("good bad hunt/hunt.json").contains("TRIAL is overwritten")
    expect refusal("good good trial").contains("are the same")
    expect refusal("good missing trial").contains("no such file")
    expect refusal("good bad trial --together a,z").contains(`called "z"`)
    expect refusal("good bad trial --format lines --together a,b").contains("read as lines")
    expect refusal("good bad trial --format json").contains("can't both be read as JSON")
    expect run_command("good bad trial").stderr.contains("needs a terminal")
    expect run_command("good bad trial --report")
      == CommandResult { exit_code: 1, stderr: "whichbroke: there's no hunt in hunt\n" }
    expect run_command("good bad").exit_code == 2
    expect read_file("trial") is none and read_file("hunt/hunt.json") is none
    expect read_file("good") == working and read_file("bad") == broken
  })
}

test "a key that waited for a slow disk still came too soon" {
  with_files(() => {
    program = launch()
    press(program, "f")
    (keys, answers) = each(("wf", 2), ("tu", 1))
    if keys == "tu" { write_file("trial", "edited") }
    scenarios.set_disk_fault(:slow(2s))
    program.type_text(keys)
    wait(1m)
    expect saved_answer_count() == answers and screen(program).contains("too soon")
    quit(program)
  })
}
