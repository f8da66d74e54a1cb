// A Session runs the view with no terminal.
import file_details
import io
import system { FakeDisk }
import tasks
import ./desk { Desk }
import ./groups { Groups }
import ./helpers { broken_manifests, comparison_of, locked_places, working_manifests }
import ./hunt { Hunt }
import ./report
import ./storage

with Fs, Disk, FileInfo, FileControl = FakeDisk.new()

data Tester { state: App, session: ui.Session, screen: Text = "" }

fn new_tester(
  size: (Int, Int) = (80, 24),
  working: Str = "a=1\nb=1\nc=1\nd=1\n",
  broken: Str = "a=2\nb=2\nc=2\nd=2\n",
) -> Tester {
  io.save("good", working)
  io.save("bad", broken)
  compared = comparison_of(working, broken)
  first = Hunt.new(compared, Groups.new(compared.differences.size))
  var state = App.new(Desk.new(locked_places(), first), trial_name: "trial", folder_name: "hunt")
  state.begin(first, is_resumed: false)
  var tester = Tester { state, session: ui.Session.new(size) }
  tester.render()
  tester
}

fn Tester.render(edit self) {
  frame = @session.render((edit provider) => with ui.View = edit provider { show(edit @state) })
  @screen = frame.text()
}

fn Tester.press(edit self, keys: Str, pause: Duration = 1s) {
  for key in keys.chars {
    _ = tasks.sleep(pause)
    @session.send_keys("{key}")
    @render()
  }
}

fn Tester.verdicts(self) -> List<Verdict> { @state.desk.hunt.trials.map(trial => trial.verdict) }

fn trial_file() -> Text {
  io.read_text("trial") catch e { panic("can't read it: {e}") }
}

test "the screen lists the changes that are in the trial file" {
  var tester = new_tester()
  tester.press("fwc")
  expect tester.verdicts() == [:failed, :worked, :unclear]
  expect trial_file() == "a=1\nb=1\nc=2\nd=2\n" and tester.screen.contains("□□■■")
  expect tester.screen.contains("3  c ") and not tester.screen.contains("2  b ")
}

test "a trial that doesn't read back as its changes has a warning" {
  var tester = new_tester(working: "a=x\\\n", broken: "a=y\nb=1\n")
  tester.press("fw")
  expect not tester.screen.contains("run together")
  tester.press("w")
  expect trial_file() == "a=x\\\nb=1\n" and tester.screen.contains("run together")
  tester.press("u")
  expect not tester.screen.contains("run together")
}

fn Tester.summary(self) -> Text { report.summary(@state.desk.hunt) }

test "a result whose file doesn't read back has a warning too, and so does its report" {
  var tester = new_tester(working: "a=x\\\n", broken: "a=y\nb=1\n")
  tester.press("fwwf")
  expect tester.screen.contains("Minimal") and tester.screen.contains("run together")
  expect tester.summary().contains("run together")

  // A finished hunt that's opened again writes nothing, and still knows.
  at_hand = tester.state.desk
  expect Desk.new(at_hand.places, at_hand.hunt).is_garbled
}

test "a garbled file is never offered or blamed without a warning" (verdicts: [Verdict; 8]) {
  var tester = new_tester(working: "c=1\na=x\\\n", broken: "c=2\na=y\nb=1\n")
  tester.press("fw")
  for verdict in verdicts {
    tester.press(verdict.words[..1])
    is_garbled = trial_file().contains("\\\nb")
    expect tester.screen.contains("run together") == is_garbled
    if tester.state.desk.step is :done(_) {
      expect tester.summary().contains("run together") == is_garbled
    }
  }
}

test "a key that's held down answers or undoes only once" {
  var tester = new_tester()
  tester.press("fw")
  tester.press("w", pause: 600ms)
  tester.press("w".repeat(50), pause: 30ms)
  expect tester.verdicts() == [:failed, :worked] and tester.screen.contains("Ignored w")
  tester.press("u")
  tester.press("uuu", pause: 30ms)
  expect tester.verdicts() == [:failed] and trial_file() == "a=1\nb=1\nc=1\nd=1\n"
}

test "a command that's typed into the hunt changes no answer" {
  var tester = new_tester(
    working: List.filled_by(20, at => "k{at}=1\n").join(""),
    broken: List.filled_by(20, at => "k{at}=2\n").join(""),
  )
  tester.press("fws")
  tester.press("udo ufw status", pause: 200ms)
  expect tester.verdicts() == [:failed, :worked] and tester.screen.contains("Trial 3")
  expect tester.screen.contains("too soon")
  tester.press("\t")
  tester.press("\t\tw", pause: 0ms)
  expect tester.verdicts() == [:failed, :worked, :worked] and not tester.screen.contains("too soon")
}

table Stroke            | bytes: Str | types_a_character: Bool {
  w                     | "w"        | true
  f                     | "f"        | true
  c                     | "c"        | true
  u                     | "u"        | true
  t                     | "t"        | true
  capital               | "W"        | true
  accented              | "é"        | true
  space                 | " "        | true
  three_tabs            | "\t\t\t"   | false
  space_on_another_page | "\t\t \t"  | true
  arrow                 | "\x1b[B"   | false
  escape                | "\x1b"     | false
}

table Pause  | length: Duration {
  instant    | 0ms
  typing     | 400ms
  just_short | 699ms
  enough     | 700ms
}

test "whatever is typed, an answer or an undo counts just if it comes after a pause" (
  strokes: List<(Pause, Stroke)>,
) {
  var tester = new_tester(), quiet = 0ms
  tester.press("fw")
  var expected = tester.verdicts()
  for (pause, stroke) in strokes {
    is_asking = tester.screen.contains("Does it work?")
    _ = tasks.sleep(pause.length)
    quiet += pause.length
    tester.session.send_keys(stroke.bytes)
    tester.render()
    match stroke {
      :w | :f | :c | :u if quiet < 700ms => expect tester.screen.contains("Ignored {stroke.name}")
      :w if is_asking => expected.push(:worked)
      :f if is_asking => expected.push(:failed)
      :c if is_asking => expected.push(:unclear)
      :u => _ = expected.pop()
      else => {}
    }

    expect tester.verdicts() == expected
    if stroke.types_a_character { quiet = 0ms }
  }
}

test "an answer about an altered file waits to be confirmed" {
  var tester = new_tester()
  io.save("trial", "edited")
  tester.press("ff")
  expect tester.verdicts() == [] and tester.screen.contains("The trial file was altered")
  match each("y", "t") {
    "y" => {
      tester.press("y")
      expect tester.verdicts() == [:failed]
    }
    else => {
      tester.press("t")
      expect tester.verdicts() == [] and trial_file() == "a=2\nb=2\nc=2\nd=2\n"
    }
  }

  expect tester.screen.contains("hunt/replaced-") and not tester.screen.contains("was altered")
}

test "while an answer waits to be confirmed, no other key moves the hunt, and Esc drops it" {
  var tester = new_tester()
  tester.press("f")
  io.save("trial", "edited")
  tester.press("wufc\tr")
  expect tester.verdicts() == [:failed] and tester.screen.contains(`record "works" anyway`)
  tester.press("\x1by")
  expect tester.verdicts() == [:failed] and trial_file() == "edited"
  expect not tester.screen.contains("was altered")
}

test "an undo that can't be saved doesn't count" {
  var tester = new_tester()
  tester.press("f")
  Fs.free_bytes = 0
  tester.press("u")
  expect tester.verdicts() == [:failed] and tester.screen.contains("didn't count")
  expect trial_file() == "a=1\nb=1\nc=1\nd=1\n"
}

test "an answer that can't be saved doesn't count, and can be given again" {
  var tester = new_tester()
  room = replace(edit Fs.free_bytes, 0)
  tester.press("f")
  expect tester.verdicts() == [] and tester.screen.contains("didn't count")
  Fs.free_bytes = room
  tester.press("f")
  expect tester.verdicts() == [:failed]
}

test "a trial that couldn't be written can't be answered" {
  var tester = new_tester()
  io.save("trial", "edited")
  tester.press("f")
  Fs.denied = ["trial"]
  tester.press("ywy")
  expect tester.verdicts() == [:failed] and tester.screen.contains("Not recorded")
  Fs.denied = []
  tester.press("tw")
  expect tester.verdicts() == [:failed, :worked]
}

test "an unconfirmed result becomes minimal once its unclear trials are repeated and work" {
  var tester = new_tester()
  tester.press("fwfcc")
  expect tester.screen.contains("Unconfirmed") and tester.screen.contains("r repeat trial 4")
  tester.press("wrc")
  expect tester.screen.contains("Unconfirmed") and tester.screen.contains("r repeat trial 5")
  tester.press("rw")
  expect tester.screen.contains("Unconfirmed") and tester.screen.contains("r repeat trial 6")
  tester.press("rw")
  expect tester.screen.contains("Minimal") and trial_file() == "a=2\nb=2\nc=1\nd=1\n"
}

test "only the panel of a minimal or an unconfirmed result mentions --fix" {
  var tester = new_tester(working: "a=1\n", broken: "a=2\n")
  (keys, shown, is_mentioned) = each(
    ("fw", "Minimal", true),
    ("fc", "Unconfirmed", true),
    ("ff", "No result", false),
    ("w", "No result", false),
    ("fcr", "You asked to repeat", false),
  )
  tester.press(keys)
  expect tester.screen.contains(shown) and tester.screen.contains("--fix FILE") == is_mentioned
  expect not report.in_full(tester.state.desk.hunt).contains("--fix")
}

// Returns the screen's lines, with one space between words.
fn Tester.rows(self) -> List<Text> { @screen.lines().map(line => line.words().list().join(" ")) }

test "a result lists its changes, and the real answer for each removal" {
  var tester = new_tester()
  tester.press("fwwfcw")
  expect tester.screen.contains("Unconfirmed") and trial_file() == "a=1\nb=1\nc=2\nd=2\n"
  expect tester.rows().filter(row => row.contains(" 1 → 2") or row.starts_with("trial ")) == [
    "3 c 1 → 2",
    "4 d 1 → 2",
    "trial 4 fails with just this set",
    "trial 6 works without c",
    "trial 5 can't tell without d",
  ]
}

test "a long name's row shows its end" {
  var tester = new_tester(working: working_manifests, broken: broken_manifests)
  (keys, start) = each(("", "…ners"), ("\t\t", "…ers"))
  tester.press(keys)
  expect tester.screen.contains("2  {start}.app.env.DB_HOST.value  a → b")
}

test "a long name loses its start in a result and in an answer, but not in the report" {
  name = "{"début.".repeat(50)}end"
  var tester = new_tester(working: "{name}=1\n", broken: "{name}=2\n")
  tester.press("fw")
  expect tester.rows().any(row => row.contains("works without …") and row.ends_with("début.end"))
  expect tester.summary().count(name) == 2
  tester.press("\t")
  expect tester.screen.contains("│ …") and tester.screen.contains("début.end")
}

test "if the working configuration fails, that's the trial that's offered again" {
  var tester = new_tester()
  tester.press("ffr")
  expect tester.screen.contains("You asked to repeat") and trial_file() == "a=1\nb=1\nc=1\nd=1\n"
}

test "any answered trial can be repeated from the list, and the repeat canceled" {
  var tester = new_tester()
  tester.press("\t")
  expect tester.screen.contains("No trial has been answered")
  tester.press("\t\tfwf\tw")
  expect tester.verdicts().size == 3 and tester.screen.contains("a, b, c, d")
  tester.press("r")
  expect tester.screen.contains("You asked to repeat") and trial_file() == "a=2\nb=2\nc=2\nd=2\n"
  tester.press("\x1b")
  expect trial_file() == "a=2\nb=1\nc=1\nd=1\n"
  tester.press("\trf\t")
  expect tester.screen.contains("replaced by 4")
}

const down = "\x1b[B"

test "settings can be tied and separated in the middle of a hunt" {
  var tester = new_tester()
  tester.press("fwc\t\t g")
  expect tester.screen.contains("First mark two")
  tester.session.send_keys("{down}{down} g")
  tester.render()
  expect tester.screen.contains("tied to 1") and tester.screen.contains("The trial has changed")
  expect trial_file() == "a=2\nb=2\nc=2\nd=1\n" and tester.verdicts().size == 3

  tester.session.send_keys("\t\t{down}{down}r")
  tester.render()
  expect tester.screen.contains("splits a group") and tester.screen.contains("can't be repeated")

  tester.press("\ts")
  expect not tester.screen.contains("tied to") and trial_file() == "a=1\nb=1\nc=2\nd=2\n"
}

test "only the selected group is separated" {
  var tester = new_tester()
  tester.session.send_keys("\t\t {down} g{down} {down} g")
  tester.render()
  expect tester.state.desk.hunt.groups.leaders == [0, 0, 2, 2]
  tester.press("s")
  expect tester.state.desk.hunt.groups.leaders == [0, 0, 2, 3]
}

type Extent = Int where 1 <= it <= 100

test "whatever is pressed, the disk and the trial file agree with the screen" (
  choices: List<u8>,
  size: (Extent, Extent),
) {
  var tester = new_tester(size)
  for choice in choices.first_items(60) {
    events = tester.session.active_events()
    _ = tasks.sleep(1s)
    tester.session.send_event(events[choice % events.size])
    tester.render()
    if tester.session.has_quit() { break }

    at_hand = tester.state.desk
    restored = (storage.load_hunt(at_hand.places) else panic("it isn't saved")).restore(
      at_hand.hunt.comparison.value
    )
    expect restored.trials == at_hand.hunt.trials and restored.step() == at_hand.step
    if at_hand.step is :ask(question) {
      values = question.changes.map(is_changed => if is_changed { 2 } else { 1 })
      expect trial_file() == "a={values[0]}\nb={values[1]}\nc={values[2]}\nd={values[3]}\n"
      for at, leader in at_hand.hunt.groups.leaders { expect values[at] == values[leader] }
    }
  }
}

test "an answer waits while the trial file is a link to a configuration" {
  var tester = new_tester()
  io.remove("trial")
  file_details.make_symlink("good", "trial")
  tester.press("fy")
  expect tester.verdicts() == [] and tester.screen.contains("Not recorded")
  tester.press("t")
  expect tester.screen.contains("can't be WORKING") and trial_file() == "a=1\nb=1\nc=1\nd=1\n"
}

test "an answer waits while the trial file is a link to its kept copy" {
  io.save("trial", "mine=1\n")
  var tester = new_tester()
  io.remove("trial")
  file_details.make_symlink("hunt/replaced-6e9507703daa", "trial")
  for keys in ["fy", "t", "\t\t \x1b[B g"] {
    _ = tasks.sleep(1s)
    tester.session.send_keys(keys)
    tester.render()
    expect tester.verdicts() == [] and trial_file() == "mine=1\n"
    expect tester.rows().join(" ").contains("can't be a copy that the hunt has kept")
  }
}

test "an answer isn't confirmed once the trial file has become a link that can't be written" {
  io.save("trial", "mine=1\n")
  var tester = new_tester()
  io.remove("trial")
  tester.press("f")
  file_details.make_symlink(each("good", "hunt/replaced-6e9507703daa"), "trial")
  tester.press("y")
  expect tester.verdicts() == [] and tester.screen.contains("Not recorded")
}

// Files of these lines have many sets of changes that make the same bytes.
table Piece | text: Str {
  one       | "a=1\n"
  two       | "a=2\n"
  other     | "b=1\n"
  words     | "x y\n"
}

data Sample { pieces: List<Piece>, is_unended: Bool } where pieces.size <= 6

fn Sample.file(self) -> Text {
  file = @pieces.map(piece => piece.text).join("")
  if @is_unended { file.trim_end() } else { file }
}

type Row = Size where it < 8
type Move = answer([Verdict; 3]) | undo | retry | repeat(Row) | tie(Row, Row) | separate(Row)
type Moves = List<Move> where it.size <= 16

fn to_row(at: Size) -> Text { "\x1b[H" + down.repeat(at) }

// There's a pause before each of these.
fn Move.keys(self) -> List<Text> {
  match self {
    :answer(verdicts) => verdicts.map(verdict => "{verdict.words[..1]}")
    :undo => ["u"]
    :retry => ["r"]
    :repeat(at) => ["\t{to_row(at)}r"]
    :tie(a, b) => ["\t\t{to_row(a)} {to_row(b)} g"]
    :separate(at) => ["\t\t{to_row(at)}s"]
  }
}

// `tested` has each file that was answered, as it was in the trial file, with its answer.
fn Tester.check_files(self, tested: [(Text, Verdict)], was_requested: Bool) {
  expect tested.size == @verdicts().size
  if @screen.contains("Does it work?") {
    expect was_requested or not tested.any(answer => answer.0 == trial_file())
  }

  :done(:minimal(found) | :unconfirmed(found)) = @state.desk.step else return
  leaders = @state.desk.hunt.groups.leaders
  var files: List<Text> = [trial_file()]
  for removed, leader in leaders {
    if not found[removed] or leader != removed { continue }
    rest = List.filled_by(found.size, at => found[at] and leaders[at] != leader)
    files.push(@state.desk.hunt.comparison.file_with(rest).utf8_lossy())
  }

  cited =
    files.map(file => tested.find_last_where(answer => answer.0 == file) else panic("untested"))
  seen = cited.map(at => tested[at].1)
  expect seen[0] == :failed and not seen[1..].has(:failed)
  expect @screen.contains("Minimal") == not seen.has(:unclear)
  rows = @rows().filter(row => row.starts_with("trial ") and row[6].is_digit())
  expect rows.map(row => "{row.cut_text(" with").0}")
    == cited.map(at => "trial {at + 1} {tested[at].1.words}")
}

test "no file comes up twice unasked, and a result cites the latest test of each of its files" (
  working: Sample,
  broken: Sample,
  moves: Moves,
) {
  if working.file() == broken.file() { return }
  var tester = new_tester((100, 50), working.file(), broken.file())
  tester.press("fw")
  var tested: List<(Text, Verdict)> = [(broken.file(), :failed), (working.file(), :worked)]
  var requested: Text? = none
  tester.check_files(tested, false)
  for move in moves {
    for keys in move.keys() {
      (file, shown) = (trial_file(), copy tester.screen)
      _ = tasks.sleep(1s)
      tester.session.send_keys(keys)
      tester.render()
      while tester.state.page is not :trial { tester.press("\t") }

      match move {
        :answer(_) => if shown.contains("Does it work?") {
          tested.push((file, Verdict.all.filter(verdict => verdict.words.starts_with(keys))[0]))
          requested = none
        }
        :undo => requested = tested.pop()?.0
        :retry => for at, answer in tested {
          if not shown.contains("r repeat trial {at + 1} ") { continue }
          expect tester.screen.contains("Does it work?") and trial_file() == answer.0
          requested = answer.0
        }
        :repeat(at) => if not tester.screen.contains("can't be repeated") {
          requested = tested.first_items(at + 1).last()?.0
        }
        :tie(_, _) | :separate(_) => {}
      }

      tester.check_files(tested, requested == trial_file())
    }
  }
}
