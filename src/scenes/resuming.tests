// Stopping a hunt, and carrying on with it.
import server/scenarios { read_file, start_command, wait, write_file }
import ./steps {
  broken, copy_name, launch, press, quit, refusal, saved_answer_count, screen, trial, with_files,
  working,
}

with scenarios

test "a hunt resumes at the same trial, however it was stopped" {
  with_files(() => {
    first = launch()
    press(first, "fwc")
    match each("ctrl-c", "term", "hangup", "kill", "power") {
      "ctrl-c" => {
        first.type_text("\x03")
        expect first.wait_for_exit(5s) == 130
      }
      "term" => first.signal(:term)
      "hangup" => first.signal(:hup)
      "kill" => first.signal(:kill)
      else => scenarios.power_loss()
    }

    wait(10s)
    second = launch()
    expect screen(second).contains("Trial 4") and screen(second).contains("still holds this trial")
    expect trial() == "a=1\nb=1\nc=2\nd=2\n"
    quit(second)
  })
}

test "a hunt resumes in the format that it began with" {
  with_files(() => {
    quit(launch("--format lines"))
    second = launch()
    expect screen(second).contains("read as lines")
    quit(second)
  })
}

test "a hunt isn't resumed with other files, or replaced if it's damaged" {
  with_files(() => {
    quit(launch())
    expect refusal("bad good trial").contains("began with a different working file")
    expect refusal("good bad trial --format lines").contains("compared in another way")
    write_file("hunt/hunt.json", "notes")
    expect refusal("good bad trial").contains("damaged") and read_file("hunt/hunt.json") == "notes"
    quit(launch("--hunt another"))
  })
}

test "settings that were declared together stay together, even in a later run" {
  with_files(() => {
    first = launch("--together a,d")
    press(first, "fw")
    expect trial() == "a=2\nb=2\nc=1\nd=2\n"
    quit(first)
    second = launch()
    press(second, "f")
    expect trial() == "a=2\nb=1\nc=1\nd=2\n"
    quit(second)
  })
}

test "a later run adds its groups to the saved ones, and keeps an open repeat that they allow" {
  with_files(() => {
    first = launch("--together a,d")
    press(first, "fwc\tr")
    quit(first)
    second = launch("--together b,c")
    expect screen(second).contains("You asked to repeat") and trial() == broken
    press(second, "f")
    expect trial() == "a=2\nb=1\nc=1\nd=2\n"
    press(second, "w")
    expect trial() == "a=1\nb=2\nc=2\nd=1\n"
    quit(second)
  })
}

test "looking at a finished hunt leaves the trial file alone" {
  with_files(() => {
    first = launch()
    press(first, "fwff")
    quit(first)
    write_file("trial", "mended")
    second = launch()
    expect screen(second).contains("Minimal") and trial() == "mended"
    press(second, "t")
    expect trial() == "a=2\nb=1\nc=1\nd=1\n" and screen(second).contains("hunt/replaced-")
    quit(second)
  })
}

test "whatever fails, an accepted answer is kept, and so is what the trial file held" {
  with_files(() => {
    write_file("trial", "mine")
    var accepted = 0
    simulate(() => {
      program = start_command("good bad trial", has_terminal: true)
      wait(1s)
      for at, key in ["f", "w"] {
        press(program, key)
        if not screen(program).contains("Trial {at + 2}") { break }
        accepted += 1
      }

      program.signal(:kill)
    })

    wait(1s)
    program = launch()
    answered = saved_answer_count()
    expect accepted <= answered <= accepted + 1
    expect screen(program).contains("Trial {answered + 1}")
    expect trial() == [broken, working, "a=2\nb=2\nc=1\nd=1\n"][answered]
    expect read_file("hunt/{copy_name("mine")}") == "mine"
    quit(program)
  })
}
