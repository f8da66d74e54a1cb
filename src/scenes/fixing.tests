// Writing the fixed file with --fix.
import server/scenarios { CommandResult, read_file, run_command, write_file }
import ./steps {
  all_files, broken, copy_name, finish_hunt, fix_refusal, fixed_without, full_report, launch,
  no_lines, press, quit, row, run_fix, trial, type_keys, untested, visit, with_files, with_pair,
  working,
}

with scenarios

test "a fix is the broken file with the culprit taken back, and changes no other file" {
  with_pair(working, "# new\n{broken}", () => {
    finish_hunt("", file => file.contains("b=2"))
    earlier = (trial(), read_file("hunt/hunt.json"))
    if each(false, true) { write_file("fixed", "old\n") }
    expect run_fix(each("", "--together a,b", "--together z"))
      == fixed_without("1 change", untested)
    expect read_file("fixed") == "# new\na=2\nb=1\nc=2\nd=2\n"
    expect (trial(), read_file("hunt/hunt.json")) == earlier
  })
}

test "a fix that was a trial comes with its latest answer" {
  with_pair("a=1\nb=1\n", "a=2\nb=2\n", () => {
    visit("fwwf")
    expect run_fix() == fixed_without("1 change", "Trial 3 had that file: works.")
    expect read_file("fixed") == "a=2\nb=1\n"
    program = launch()
    type_keys(program, "\t{row(2)}r")
    press(program, "c")
    quit(program)
    expect run_fix() == fixed_without("1 change", "Trial 5 had that file: can't tell.")
  })
}

test "a fix that makes the same bytes as the result is said to fail" {
  with_pair("x y\nx y\nz z\n", no_lines, () => {
    visit("fwf")
    expect run_fix() == fixed_without("1 change", "Trial 3 had that file: fails.")
    expect read_file("fixed") == "x y\nz z\n"
  })
}

test "a fix takes back a whole group, and counts its changes" {
  with_pair("port=80\ncert=a\nkey=a\nwait=30\n", "port=81\ncert=b\nkey=b\nwait=0\n", () => {
    finish_hunt("--together cert,key", file => file.contains("cert=b"))
    expect run_fix("--together cert,key") == fixed_without("2 changes", untested)
    expect read_file("fixed") == "port=81\ncert=a\nkey=a\nwait=0\n"
  })
}

test "a fix takes back the order of a list, and keeps its new item" {
  bad = "# new\nuse:\n- cache\n- gzip\n- auth\n- log\n"
  with_pair("use:\n- auth\n- cache\n- log\n", bad, () => {
    finish_hunt("", file => file.cut_text("auth").0.contains("cache"))
    expect run_fix() == fixed_without("1 change", untested)
    expect read_file("fixed") == "# new\nuse:\n- auth\n- cache\n- gzip\n- log\n"
  })
}

test "an unconfirmed result will do for a fix" {
  with_pair("a=1\n", "a=2\n", () => {
    visit("fc")
    expect full_report().starts_with("Unconfirmed")
    expect run_fix() == fixed_without("1 change", "Trial 2 had that file: can't tell.")
    expect read_file("fixed") == "a=1\n"
  })
}

test "a fix whose settings run together is written, with a warning" {
  with_pair("a=x\\\n", "a=y\nb=1\n", () => {
    visit("fwf")
    expect run_fix() == CommandResult {
      ..fixed_without("1 change", untested),
      stderr: "whichbroke: Some settings run together in this file. Mend it by hand.\n",
    }

    expect read_file("fixed") == "a=x\\\nb=1\n"
  })
}

test "a fix that has an alias above its anchor is written, with a warning" {
  with_pair("use: 1\nbase: &v 1\n", "base: &v 1\nuse: *v\n", () => {
    visit("fwcf")
    expect run_fix() == CommandResult {
      ..fixed_without("1 change", "Trial 3 had that file: can't tell."),
      stderr: "whichbroke: This file has no anchor above *v, so it may not load.\n",
    }

    expect read_file("fixed") == "use: *v\nbase: &v 1\n"
  })
}

test "without a result, a fix says why and writes nothing" {
  with_pair("a=1\nb=1\n", "a=2\nb=2\n", () => {
    (keys, reason) = each(
      ("", "there's no hunt"),
      ("fw", "unfinished"),
      ("fwwf\tr", "a repeat is open"),
      ("ff", "the working configuration fails"),
      ("c", "wasn't seen to fail"),
    )
    if not keys.is_empty() { visit(keys) }
    expect fix_refusal("fixed").contains(reason) and read_file("fixed") is none
    write_file("fixed", "old\n")
    expect fix_refusal("fixed").contains(reason) and run_fix("--report").exit_code == 2
    expect read_file("fixed") == "old\n"
  })
}

test "a fix is refused with --report, other files, or a FILE that can't be written" {
  with_files(() => {
    visit("fwff")
    expect run_fix("--report").exit_code == 2
    expect fix_refusal("missing/fixed").contains("no such file")
    expect fix_refusal("hunt").contains("folder")
    expect fix_refusal("./bad").contains("FILE is overwritten") and read_file("bad") == broken
    write_file("bad", "{broken}e=2\n")
    expect fix_refusal("fixed").contains("different broken file") and read_file("fixed") is none
  })
}

test "whatever fails, a fix is written whole or not at all" {
  with_files(() => {
    visit("fwff")
    write_file("fixed", "old\n")
    scenarios.check_all_or_nothing("good bad trial --fix fixed")
  })
}

test "a fix may go in the trial file, and an edit that was there is kept" {
  with_files(() => {
    visit("fwff")
    file = each("trial", "./trial")
    command = "good bad trial --fix {file}"
    for _ in 0..2 {
      expect run_command(command) == fixed_without("1 change", untested, file)
      expect trial() == "a=1\nb=2\nc=2\nd=2\n"
    }

    write_file("trial", "mine")
    kept = "hunt/{copy_name("mine")}"
    expect run_command(command) == CommandResult {
      ..fixed_without("1 change", untested, file),
      stderr: "whichbroke: what {file} held is kept in {kept}\n",
    }

    expect fix_refusal(kept).contains("a copy that was kept")
    expect trial() == "a=1\nb=2\nc=2\nd=2\n" and read_file(kept) == "mine"
  })
}

test "a fix may take the place of a missing trial file, and no copy is kept" {
  with_pair("a=1\nb=1\n", "a=2\nb=2\n", () => {
    visit("fwwf")
    scenarios.remove_file("trial")
    expect run_command("good bad trial --fix trial")
      == fixed_without("1 change", "Trial 3 had that file: works.", "trial")
    expect trial() == "a=2\nb=1\n"
    expect all_files().keys().all(name => not name.contains("replaced-"))
  })
}

test "an open hunt gives a fix, but not in its trial file" {
  with_files(() => {
    program = launch()
    press(program, "fwff")
    expect run_fix() == fixed_without("1 change", untested)
    expect fix_refusal("trial").contains("while the hunt is open")
    expect trial() == "a=2\nb=1\nc=1\nd=1\n"
    quit(program)
  })
}

test "two fixes of one file can run at once" {
  with_files(() => {
    visit("fwff")
    write_file("trial", "mine")
    command = "good bad trial --fix {each("fixed", "trial")}"
    scenarios.check_concurrent(command, command, busy: ["while the hunt is open"])
  })
}

test "whatever fails, a fix loses nothing that the trial file held" {
  with_files(() => {
    visit("fwff")
    write_file("trial", "mine")
    simulate(() => { _ = run_command("good bad trial --fix trial") })
    scenarios.power_loss()
    kept = read_file("hunt/{copy_name("mine")}")
    expect trial() == "mine" or (trial() == "a=1\nb=2\nc=2\nd=2\n" and kept == "mine")
  })
}
