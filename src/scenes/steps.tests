// The steps that the scenes in this folder share. A scene runs the real main on a simulated
// machine, where waiting takes no time. Its files are good, bad, trial and fixed.
import extra/tui
import server/scenarios {
  CommandResult, HostProcess, becomes_true, read_file, run_command, start_command, wait,
}
import ../comparison
import ../main

pub const working = "a=1\nb=1\nc=1\nd=1\n"
pub const broken = "a=2\nb=2\nc=2\nd=2\n"

// Removing any one of the equal lines makes the same file.
pub const three_lines = "x y\nx y\nx y\nz z\n"
pub const no_lines = "z z\n"

pub fn with_files(scene: fn()) { with_pair(working, broken, scene) }

pub fn with_pair(good: Str, bad: Str, scene: fn()) {
  scenarios.run(main.main, autostart: false, files: [("good", good), ("bad", bad)], scene)
}

// At the terminal

pub fn screen(program: HostProcess) -> Text {
  var pane = tui.Pane.new(80, 24, 0)
  _ = pane.push(program.terminal_output().bytes)
  pane.frame(0).text()
}

pub fn launch(options: Str = "") -> HostProcess {
  program = start_command("good bad trial {options}", has_terminal: true)
  expect becomes_true(5s, () => screen(program).contains("Which setting broke it?"))
  program
}

// Types one key a second.
pub fn press(program: HostProcess, keys: Str) {
  for key in keys.chars {
    program.type_text("{key}")
    wait(1s)
  }
}

pub fn type_keys(program: HostProcess, keys: Str) {
  program.type_text(keys)
  wait(1s)
}

// Returns the keys that move to this row of a list: Home, and then Down.
pub fn row(at: Size) -> Text { "\x1b[H" + "\x1b[B".repeat(at) }

pub fn quit(program: HostProcess) {
  program.type_text("q")
  expect program.wait_for_exit(5s) == 0
}

// Starts or resumes a hunt, presses the keys and quits.
pub fn visit(keys: Str) {
  program = launch()
  press(program, keys)
  quit(program)
}

// Answers every trial that comes up, and returns their files.
pub fn play(program: HostProcess, does_fail: fn(Str) -> Bool) -> List<Text> {
  var tested = List<Text>()
  while screen(program).contains("Does it work?") {
    tested.push(trial())
    press(program, if does_fail(trial()) { "f" } else { "w" })
  }

  tested
}

pub fn finish_hunt(options: Str, does_fail: fn(Str) -> Bool) {
  program = launch(options)
  _ = play(program, does_fail)
  quit(program)
}

// Expects the command to stop before it shows a screen, and returns what it said.
pub fn refusal(arguments: Str) -> Text {
  program = start_command(arguments, has_terminal: true)
  expect program.wait_for_exit(5s) == 1
  program.stderr()
}

// The files and the report

pub fn trial() -> Text { read_file("trial") else panic("there's no trial file") }

pub fn all_files() -> Map<Text, List<u8>> {
  scenarios.main_host().edit_disk(disk => copy disk.files)
}

// The copy that's kept of a trial file is named after the start of its contents' SHA-256.
pub fn copy_name(contents: Str) -> Text { "replaced-{comparison.digest(contents)[..12]}" }

expect copy_name("mine=1\n") == "replaced-6e9507703daa"

pub fn full_report() -> Text { run_command("good bad trial --report").stdout }

pub fn saved_answer_count() -> Int {
  text = full_report()
  (text.cut_text("Every trial").1 else panic("there's no report")).count("\n  trial ")
}

// Returns the number of the difference that leads each one's group, as the report has it.
pub fn reported_leaders() -> Text {
  text = full_report()
  rows = text.cut_text("Every difference:\n").1 else panic("there's no report")
  leaders = rows.lines().map(line => {
    line.cut_text("(tied to ").1?.trim_suffix(")") else line.trim().cut(' ').0
  })

  leaders.join(" ")
}

// Returns the result's changes, as the report has them.
pub fn blamed() -> Text {
  full_report().split_text("\n\n").get(1) else panic("there's no result")
}

// The fix

pub fn run_fix(options: Str = "") -> CommandResult {
  run_command("good bad trial --fix fixed {options}")
}

pub const untested = "That file hasn't been tested."

pub fn fixed_without(count: Str, answer: Str, file: Str = "fixed") -> CommandResult {
  CommandResult { stdout: "Wrote {file}: the broken configuration without {count}.\n{answer}\n" }
}

// Expects the fix to be refused, and returns what was said.
pub fn fix_refusal(file: Str) -> Text {
  outcome = run_command("good bad trial --fix {file}")
  expect outcome.exit_code == 1 and outcome.stdout == ""
  outcome.stderr
}

// Plays a hunt to its end, and returns its fix. Each trial has to have each of `shared` once.
pub fn fix_after_hunt(does_fail: fn(Str) -> Bool, shared: [Str] = [], options: Str = "") -> Text {
  finish_hunt(options, file => {
    expect shared.all(text => file.count(text) == 1)
    does_fail(file)
  })

  outcome = run_fix()
  expect outcome.exit_code == 0 and outcome.stderr == ""
  read_file("fixed") else panic("there's no fixed file")
}
