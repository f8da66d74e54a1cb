// Two sets of changes that make the same file are one trial.
import server/scenarios
import ./steps {
  full_report, launch, no_lines, play, press, quit, row, saved_answer_count, screen, three_lines,
  trial, type_keys, with_pair,
}

with scenarios

test "two removals that make one file are one trial, which one undo takes back" {
  with_pair(three_lines, no_lines, () => {
    program = launch()
    expect play(program, file => file.count("x y") < 2).map(file => file.count("x y"))
      == [0, 3, 1, 2]
    expect full_report().starts_with("""
      Minimal: it fails with 2 changes, and works with any one group removed.

        1  line 1  removed: x y
        2  line 2  removed: x y

        trial 3  fails  with just this set
        trial 4  works  without line 1 (same file)
        trial 4  works  without line 2

      """)
    expect screen(program).count("trial 4") == 2 and screen(program).count("same file") == 1
    press(program, "u")
    expect screen(program).contains("Trial 4") and saved_answer_count() == 3
    expect trial() == "x y\nx y\nz z\n" and not screen(program).contains("repeat")
    quit(program)
  })
}

test "an unclear answer stands for both sets of a file, and so does its repeat" {
  with_pair(three_lines, no_lines, () => {
    program = launch()
    press(program, "fwfc")
    expect screen(program).contains("Unconfirmed") and screen(program).contains("r repeat trial 4")
    press(program, "rw")
    expect screen(program).contains("Minimal") and screen(program).count("trial 5") == 2
    quit(program)
  })
}

test "a trial that a result rests on can be repeated, even after it has come to split a group" {
  with_pair(three_lines, no_lines, () => {
    // Trial 3 removes lines 1 and 2, which makes the same file as removing the new group does.
    first = launch()
    press(first, "fwc")
    quit(first)
    second = launch("--together 'line 2,line 3'")
    press(second, "w")
    expect full_report().contains("trial 3  can't tell  without line 1 (same file)")
    type_keys(second, each("r", "\t{row(2)}r"))
    quit(second)

    third = launch()
    for keys in ["", "wu"] {
      press(third, keys)
      expect screen(third).contains("You asked to repeat") and trial() == "x y\nz z\n"
      expect screen(third).contains("line 3") and not screen(third).contains("line 1")
    }

    press(third, "w")
    expect screen(third).contains("Minimal")
    quit(third)
  })
}

test "a layout that makes the working file again isn't asked about" {
  with_pair("a=1\nb=1\n", "a=2", () => {
    program = launch()
    tested = play(program, file => file == "a=2")
    expect tested.size == 5 and Set.of(tested).size == 5
    expect screen(program).contains("Minimal: it fails with 3 changes")
    quit(program)
  })
}
