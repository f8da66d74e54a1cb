// Hunts that earlier versions of the program saved.
import json
import server/scenarios { read_file, write_file }
import ../comparison
import ../helpers { broken_environment, broken_manifests, working_environment, working_manifests }
import ../trials { Verdict }
import ./steps {
  fix_after_hunt, fix_refusal, full_report, launch, no_lines, press, quit, refusal,
  reported_leaders, run_fix, saved_answer_count, screen, three_lines, trial, visit, with_pair,
}

with scenarios

// A hunt of the first edition has only a format, and one of the second has "lists" too.
fn first_edition(format: Str) -> Text { "\"format\":\"{format}\"" }
const second_edition_ini = `"format":"ini","lists":"by_item"`

// Writes hunt.json for the scene's two files. `reading` has the fields that say how they were read,
// and each answer has the positions of its changes. By default, no differences are tied.
fn save_old_hunt(
  reading: Str,
  differences: [Str],
  answers: [(Str, Verdict)],
  leaders: List<Size>? = none,
) {
  digests =
    ["good", "bad"].map(name => comparison.digest(read_file(name) else panic("it's missing")))
  names = differences.map(name => json.quote(name)).join(",")
  groups = json.encode(leaders else List<Size>.filled_by(differences.size, at => at))
  answered =
    answers.map(((changes, verdict)) => "\{\"changes\":[{changes}],\"verdict\":\"{verdict.name}\"}")

  // This leaves the folder and the trial file as a run does.
  quit(launch())
  write_file(
    "hunt/hunt.json",
    "\{\"working_sha256\":\"{digests[0]}\",\"broken_sha256\":\"{digests[1]}\",{reading},"
      + "\"differences\":[{names}],\"leaders\":{groups},\"trials\":[{answered.join(",")}]}",
  )
}

// An old hunt has its files' SHA-256 in this form.
expect comparison.digest(working_manifests)
  == "8016dc58c520793cf657e5207d58c1decf602948c5227dd4b9be98c6ec0c465e"

test "of two answers that a saved hunt has for one file, the later stands" {
  with_pair(three_lines, no_lines, () => {
    (earlier, later, headline) = each(
      (Verdict.failed, Verdict.worked, "Minimal: it fails with 2 changes"),
      (Verdict.worked, Verdict.failed, "Minimal: it fails with 1 change"),
      (Verdict.worked, Verdict.unclear, "Unconfirmed: it fails with 2 changes"),
    )

    // Removing the first line makes the same file as removing the second.
    save_old_hunt(
      first_edition("lines"),
      ["line 1", "line 2", "line 3"],
      [("0,1,2", :failed), ("", :worked), ("0,1", :failed), ("0", earlier), ("1", later)],
    )
    expect full_report().starts_with(headline) and full_report().contains("1 (replaced by trial 5)")
    program = launch()
    expect screen(program).contains(headline) and not screen(program).contains("trial 4")
    press(program, "\t")
    expect screen(program).contains("replaced by 5")
    quit(program)
  })
}

test "a hunt that took a list as one setting carries on so" {
  with_pair("{working_environment}z: 1\n", "{broken_environment}z: 2\n", () => {
    save_old_hunt(
      first_edition("yaml"),
      ["web.environment", "z"],
      [("0,1", :failed), ("", :worked), ("0", :worked)],
    )

    // The second run reads what the first has saved.
    for _ in 0..2 {
      program = launch()
      expect screen(program).contains("Trial 4") and screen(program).contains("2 differences")
      expect trial() == "{working_environment}z: 2\n" and saved_answer_count() == 3
      quit(program)
    }
  })
}

test "the fix of such a hunt takes back the whole list, and a new hunt's just the item" {
  with_pair("l:\n- A=1\n- B=1\nz: 1\n", "l:\n- A=2\n- B=2\nz: 2\n", () => {
    save_old_hunt(
      first_edition("yaml"),
      ["l", "z"],
      [("0,1", :failed), ("", :worked), ("0", :failed)],
    )
    expect run_fix().exit_code == 0 and read_file("fixed") == "l:\n- A=1\n- B=1\nz: 2\n"

    scenarios.remove_file("hunt/hunt.json")
    expect fix_after_hunt(file => file.contains("A=2")) == "l:\n- A=1\n- B=2\nz: 2\n"
  })
}

test "a hunt that compared documents by lines carries on so" {
  with_pair(working_manifests, broken_manifests, () => {
    save_old_hunt(
      first_edition("lines"),
      [
        "line 1", "line 2", "line 3", "line 4", "line 13", "new line 10", "new line 11",
        "new line 12", "new line 13", "new line 14", "new line 15", "new line 16", "new line 17",
        "new line 18",
      ],
      [("0,1,2,3,4,5,6,7,8,9,10,11,12,13", :failed)],
      leaders: [0, 0, 2, 3, 4, 5, 6, 7, 8, 9, 10, 11, 12, 13],
    )
    program = launch()
    expect screen(program).contains("Trial 2") and screen(program).contains("read as lines")
    expect reported_leaders().starts_with("1 1 3")
    quit(program)
  })
}

test "an earlier hunt carries on with the same trials" {
  with_pair("a=1\nb=1\n", "a=2\nb=2\n", () => {
    save_old_hunt(second_edition_ini, ["a", "b"], [("0,1", :failed), ("", :worked)])
    program = launch()
    expect screen(program).contains("Trial 3") and trial() == "a=2\nb=1\n"
    quit(program)
  })
}

test "an earlier hunt that cut names at a colon carries on so" {
  with_pair("Db:Host=a\n", "Db:Timeout=0\nDb:Host=b\n", () => {
    save_old_hunt(second_edition_ini, ["Db", "Db#2"], [("0,1", :failed), ("", :worked)])

    // The second run reads what the first has saved.
    for _ in 0..2 {
      program = launch()
      expect screen(program).contains("Trial 3") and trial() == "Db:Timeout=0\n"
      quit(program)
    }
  })
}

test "an earlier hunt's answers still stand for lines with their own endings" {
  with_pair("MODE=prod\n", "MODE=prod\r\nDELAY=0\r\n", () => {
    save_old_hunt(
      second_edition_ini,
      ["DELAY", "(layout)"],
      [("0,1", :failed), ("", :worked), ("0", :failed)],
    )
    visit("t")
    expect full_report().starts_with("Minimal") and trial() == "MODE=prod\nDELAY=0\r\n"
  })
}

test "an earlier hunt that split a stretch is refused, and left as it was" {
  with_pair("A=1\nB=1\n", "A=2\n B=1\n", () => {
    save_old_hunt(second_edition_ini, ["A", "B"], [("0,1", :failed), ("", :worked), ("0", :failed)])
    earlier = read_file("hunt/hunt.json")
    expect refusal("good bad trial").contains("To start another")
    expect fix_refusal("fixed").contains("To start another") and read_file("fixed") is none
    expect read_file("hunt/hunt.json") == earlier
  })
}
