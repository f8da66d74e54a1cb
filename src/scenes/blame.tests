// What a hunt blames, and what its fix keeps, for lists, typos, names and line endings.
import server/scenarios { read_file }
import ../helpers { broken_environment, working_environment }
import ./steps {
  blamed, fix_after_hunt, launch, play, press, quit, reported_leaders, run_fix, saved_answer_count,
  screen, trial, with_pair,
}

with scenarios

test "a hunt finds the one item that matters, unless its list is tied" {
  with_pair(working_environment, broken_environment, () => {
    program = launch()
    _ = play(program, file => not file.contains("B="))
    expect screen(program).contains("Minimal: it fails with 1 change")
    expect trial() == "web:\n  environment:\n  - A=1\n  - C=1\n"
    quit(program)
    quit(launch("--together web.environment"))
    expect reported_leaders() == "1 1 1"
  })
}

test "a hunt can blame the order of a list" {
  with_pair(
    "use:\n- auth\n- cache\n- log\n",
    "# new\nuse:\n- cache\n- gzip\n- auth\n- log\n",
    () => {
      program = launch()
      _ = play(program, file => file.cut_text("auth").0.contains("cache"))
      expect screen(program).contains("Minimal: it fails with 1 change")
      expect screen(program).contains("without use.(order)")
      quit(program)
    },
  )
}

test "a fix keeps the settings that a missing quote takes in" {
  with_pair("A=\"x\"\nPORT=80\nB=\"y\"\nC=1\n", "A=\"x\nPORT=80\nB=\"y\"\nC=2\n", () => {
    options = each("", "--format ini", "--together PORT,B")
    expect fix_after_hunt(file => file.contains("\"x\n"), ["PORT=80"], options)
      == "A=\"x\"\nPORT=80\nB=\"y\"\nC=2\n"
  })
}

test "a fix keeps a section that a missing quote takes in, and the result shows all of it" {
  good = "name=\"a\"\n[db]\nhost=\"h\"\npool=1\n"
  with_pair(good, "name=\"a\n[db]\nhost=\"h\"\npool=2\n", () => {
    expect fix_after_hunt(file => file.contains("\"a\n"), ["[db]", "host", "pool"]) == good
    expect blamed().contains("pool")
  })
}

test "a fix keeps the YAML settings and items that a stray space takes in" {
  (good, bad, fixed) = each(
    (
      "port: 1\ndb:\n  host: h\nx: 1\n",
      "port: 1\n db:\n  host: h\nx: 2\n",
      "port: 1\ndb:\n  host: h\nx: 2\n",
    ),
    ("v:\n- name: a\n- name: b\n", "v:\n- name: a\n - name: b\n", "v:\n- name: a\n- name: b\n"),
  )
  with_pair(good, bad, () => {
    expect fix_after_hunt(file => file.contains(" db") or file.contains(" -")) == fixed
  })
}

test "a fix keeps a setting that either file has after an indent or a backslash" {
  (good, bad) = each(
    ("A=1\nB=1\n", "A=2\n B=1\n"),
    ("A=1\n B=1\n", "A=2\nB=1\n"),
    ("A=1\nB=1\n", "A=2\\\nB=1\n"),
  )
  with_pair(good, bad, () => {
    expect fix_after_hunt(file => file.contains("A=2"), ["B=1"]) == good
  })
}

test "names that agree up to a colon are different settings" {
  (good, bad, name, fixed) = each(
    ("Db:Host=a\n", "Db:Timeout=0\nDb:Host=b\n", "Db:Timeout", "Db:Host=b\n"),
    (
      "\"test:unit\" = 1\n",
      "\"test:lint\" = 0\n\"test:unit\" = 2\n",
      `"test:lint"`,
      "\"test:unit\" = 2\n",
    ),
    (
      "//r/:_authToken=a\n",
      "//r/:always-auth=0\n//r/:_authToken=b\n",
      "//r/:always-auth",
      "//r/:_authToken=b\n",
    ),
  )
  with_pair(good, bad, () => {
    expect fix_after_hunt(file => file.contains(name)) == fixed
    expect blamed() == "  1  {name}  added: 0"
  })
}

test "--together takes names with colons" {
  with_pair("Db:Host=a\n", "Db:Timeout=0\nDb:Host=b\n", () => {
    quit(launch("--together Db:Host,Db:Timeout"))
    expect reported_leaders() == "1 1"
  })
}

test "line endings are blamed on the layout, and not on an added setting" {
  (good, bad, fixed) = each(
    ("MODE=prod\n", "MODE=prod\r\nDELAY=0\r\n", "MODE=prod\nDELAY=0\n"),
    ("a: 1\n", "a: 1\r\nb: 2\r\n", "a: 1\nb: 2\n"),
  )
  with_pair(good, bad, () => {
    expect fix_after_hunt(file => file.has('\r'), options: each("", "--format lines")) == fixed
    expect blamed().lines().size == 1 and blamed().contains("(layout)")
  })
}

test "an added setting takes the working file's line ending" {
  with_pair("a=1\r\n", "a=1\nb=2\n", () => {
    expect fix_after_hunt(file => file.contains("b=2")) == "a=1\n"
    expect trial() == "a=1\r\nb=2\r\n"
  })
}

test "against a file with no line break, an added line keeps its own ending" {
  with_pair("a=1", "a=1\r\nb=2\r\n", () => {
    program = launch()
    expect play(program, file => file.contains("b=2"))[2] == "a=1\nb=2\r\n"
    quit(program)
    expect blamed() == "  1  b  added: 2"
    expect run_fix().exit_code == 0 and read_file("fixed") == "a=1\r\n"
  })
}

test "a byte-order mark is blamed on the layout, and the fix has none" {
  with_pair("\{\n  \"a\": 1\n}\n", "\u{feff}\{\r\n  \"a\": 1,\r\n  \"b\": 2\r\n}\r\n", () => {
    expect fix_after_hunt(file => file.starts_with("\u{feff}"))
      == "\{\n  \"a\": 1,\n  \"b\": 2\n}\n"
    expect blamed() == "  2  (layout)  comments, spacing or order" and saved_answer_count() == 4
  })
}

test "a stretch can be tied by the name of a part, but can't be separated" {
  with_pair("A=1\nB=1\nC=1\nD=1\n", "A=2\n B=1\nC=2\nD=2\n", () => {
    expect fix_after_hunt(file => file.contains("D=2"), options: "--together B,D")
      == "A=1\nB=1\nC=2\nD=1\n"
    [stretch, tied] = blamed().lines() else panic("the result isn't two changes")
    expect stretch.starts_with("  1  A to B  ") and saved_answer_count() == 3
    expect tied.starts_with("  3  D  ") and tied.ends_with("(tied to 1)")

    program = launch("--hunt another")
    press(program, "\t\ts")
    expect screen(program).contains("That isn't tied to anything.")
    quit(program)
  })
}
