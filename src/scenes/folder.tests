// The hunt's folder: who has it, what happens when it goes, and the copies that are kept in it.
import file_details
import io
import system
import server/scenarios {
  HostProcess, becomes_true, read_file, run_command, start_command, write_file,
}
import ./steps {
  all_files, copy_name, full_report, launch, press, quit, refusal, row, saved_answer_count, screen,
  trial, type_keys, visit, with_files, with_pair, working,
}
import ../app

with scenarios

// Changes the simulated machine's files, as a user would in another window.
fn on_machine(change: fn() fails io.Error) {
  scenarios.main_host().run_function(() => {
    change() catch e { panic("{e}") }
  })
}

type Upheaval = removed | moved

fn Upheaval.happen(self) {
  on_machine(() => match self {
    :removed => io.remove_tree("hunt")
    :moved => io.rename("hunt", "moved")
  })
}

const stranded = "folder has been removed, moved or replaced"

test "a second run can report on an open hunt, but can't join it" {
  with_files(() => {
    first = launch()
    press(first, "f")
    expect refusal("good bad other").contains("already open") and read_file("other") is none
    expect run_command("good bad trial --report").stdout.starts_with("Unfinished: 4 of 4")
    quit(first)
  })
}

test "of three runs that start at once, one gets the hunt" {
  with_files(() => {
    var programs = List<HostProcess>()
    simulate(only: [], () => {
      for _ in 0..3 {
        programs.push(start_command("good bad trial", has_terminal: true))
      }

      // The simulator may pause a run for several seconds at each file operation.
      expect becomes_true(
        10m,
        () => programs.all(
          program => not program.stderr().is_empty() or screen(program).contains("Trial 1")
        ),
      )
    })

    expect programs.count(program => program.stderr().contains("already open")) == 2
    owner = programs.first_where(program => screen(program).contains("Trial 1"))
      else panic("nobody got it")
    press(owner, "f")
    expect trial() == working and saved_answer_count() == 1
    quit(owner)
  })
}

test "a run that's left open doesn't touch a newer hunt in its folder's place" {
  with_pair("a=1\nb=1\n", "a=2\nb=2\n", () => {
    first = launch()
    each(Upheaval.all).happen()
    visit("fwwf")
    newer = read_file("hunt/hunt.json")
    for key in ["f", "y", "t"] {
      press(first, key)
      expect read_file("hunt/hunt.json") == newer and trial() == "a=1\nb=2\n"
    }

    expect screen(first).contains(stranded)
    quit(first)
    expect full_report().starts_with("Minimal") and full_report().contains("trial 4  fails  2")
  })
}

test "a run goes on once its folder has been moved back" {
  with_pair("a=1\nb=1\n", "a=2\nb=2\n", () => {
    program = launch()
    Upheaval.moved.happen()
    press(program, "f")
    expect screen(program).contains("Can't go on")
    on_machine(() => io.rename("moved", "hunt"))
    press(program, "f")
    expect screen(program).contains("Trial 2") and trial() == "a=1\nb=1\n"
    expect saved_answer_count() == 1
    quit(program)
  })
}

test "once a run's folder has gone, no key on any page changes any file" {
  with_files(() => {
    // The hunt is at a trial, at a repeat or at its result, and an answer may wait to be confirmed.
    program = launch("--together a,d")
    press(program, each("fw", "fw\tr", "fwff"))
    if each(false, true) {
      write_file("trial", "mine")
      press(program, "f")
    }

    backup = read_file("hunt/hunt.json") else panic("it isn't saved")
    each(Upheaval.all).happen()
    match each("a copy", "a new hunt", "nothing") {
      "a copy" => write_file("hunt/hunt.json", backup)
      "a new hunt" => visit("f")
      else => {}
    }

    files = all_files()
    for page in 0..app.Page.all.size {
      // A repeat goes back to the first page.
      press(program, "\t".repeat(page) + "ywfcut\x1bs ")
      type_keys(program, "{row(1)} gr")
    }

    expect all_files() == files and screen(program).contains(stranded)
    quit(program)
    expect all_files() == files
  })
}

test "a trial file that's its own kept copy, or a link to that, is refused" {
  with_pair("a=1\n", "a=2\n", () => {
    write_file("trial", "mine=1\n")
    quit(launch())
    kept = copy_name("mine=1\n")
    scenarios.remove_file("trial")
    on_machine(() => file_details.make_symlink(system.any_path("hunt/{kept}"), "trial"))
    expect refusal("good bad {each("trial", "hunt/{kept}")}").contains("copy")
    expect read_file("hunt/{kept}") == "mine=1\n"
  })
}

test "a trial file that's a hard link to its kept copy is refused" {
  with_pair("a=1\n", "a=2\n", () => {
    write_file("trial", "mine=1\n")
    quit(launch())
    kept = copy_name("mine=1\n")
    scenarios.remove_file("trial")
    on_machine(() => file_details.make_hard_link("hunt/{kept}", "trial"))
    expect refusal("good bad trial")
      == "whichbroke: TRIAL is overwritten, so it can't be a copy that the hunt has kept\n"
    expect read_file("hunt/{kept}") == "mine=1\n"
  })
}
