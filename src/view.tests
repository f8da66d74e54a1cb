// A Session runs the view with no terminal.
import io
import system { FakeDisk }
import tasks
import ./comparison
import ./desk { Desk, Places }
import ./groups { Groups }
import ./hunt { Hunt }

with Fs, Disk, FileInfo, FileControl = FakeDisk.new()

data Tester { state: App, session: ui.Session, screen: Text = "" }

fn new_tester(size: (Int, Int) = (80, 24)) -> Tester {
  io.make_folders("hunt")
  compared = comparison.compare_in_any_format("a=1\nb=1\nc=1\nd=1\n", "a=2\nb=2\nc=2\nd=2\n")
  first = Hunt.new(Groups.new(4))
  var state = App {
    desk: Desk.new(Places { trial_file: "trial", folder: "hunt" }, compared, first),
    trial_name: "trial",
    folder_name: "hunt",
  }

  state.begin(first, is_resumed: false)
  var tester = Tester { state, session: ui.Session.new(size) }
  tester.render()
  tester
}

fn Tester.render(edit self) {
  frame = @session.render((edit provider) => with ui.View = edit provider { show(edit @state) })
  @screen = frame.text()
}

fn Tester.press(edit self, keys: Str, pause: Duration = 1s) {
  for key in keys.chars {
    _ = tasks.sleep(pause)
    @session.send_keys("{key}")
    @render()
  }
}

fn Tester.verdicts(self) -> List<Verdict> { @state.desk.hunt.trials.map(trial => trial.verdict) }

fn trial_file() -> Text {
  io.read_text("trial") catch e { panic("can't read it: {e}") }
}

test "the screen lists the changes that are in the trial file" {
  var tester = new_tester()
  tester.press("fwc")
  expect tester.verdicts() == [:failed, :worked, :unclear]
  expect trial_file() == "a=1\nb=1\nc=2\nd=2\n" and tester.screen.contains("□□■■")
  expect tester.screen.contains("3  c ") and not tester.screen.contains("2  b ")
}

test "a key that's held down answers or undoes only once" {
  var tester = new_tester()
  tester.press("fw")
  tester.press("w", pause: 600ms)
  tester.press("w".repeat(50), pause: 30ms)
  expect tester.verdicts() == [:failed, :worked] and tester.screen.contains("counted only once")
  tester.press("uuuu", pause: 30ms)
  expect tester.verdicts() == [:failed] and trial_file() == "a=1\nb=1\nc=1\nd=1\n"
}

test "an answer about an altered file waits to be confirmed" {
  var tester = new_tester()
  io.save("trial", "edited")
  tester.press("ff")
  expect tester.verdicts() == [] and tester.screen.contains("The trial file was altered")
  match each("y", "t") {
    "y" => {
      tester.press("y")
      expect tester.verdicts() == [:failed]
    }
    else => {
      tester.press("t")
      expect tester.verdicts() == [] and trial_file() == "a=2\nb=2\nc=2\nd=2\n"
    }
  }

  expect tester.screen.contains("hunt/replaced-") and not tester.screen.contains("was altered")
}

test "an answer that can't be saved doesn't count, and can be given again" {
  var tester = new_tester()
  room = replace(edit Fs.free_bytes, 0)
  tester.press("f")
  expect tester.verdicts() == [] and tester.screen.contains("didn't count")
  Fs.free_bytes = room
  tester.press("f")
  expect tester.verdicts() == [:failed]
}

test "a trial that couldn't be written can't be answered" {
  var tester = new_tester()
  io.save("trial", "edited")
  tester.press("f")
  Fs.denied = ["trial"]
  tester.press("ywy")
  expect tester.verdicts() == [:failed] and tester.screen.contains("Not recorded")
  Fs.denied = []
  tester.press("tw")
  expect tester.verdicts() == [:failed, :worked]
}

test "an unconfirmed result becomes minimal once its unclear trials are repeated and work" {
  var tester = new_tester()
  tester.press("fwfcc")
  expect tester.screen.contains("Unconfirmed") and tester.screen.contains("r repeat trial 4")
  tester.press("wrc")
  expect tester.screen.contains("Unconfirmed") and tester.screen.contains("r repeat trial 5")
  tester.press("rw")
  expect tester.screen.contains("Unconfirmed") and tester.screen.contains("r repeat trial 6")
  tester.press("rw")
  expect tester.screen.contains("Minimal") and trial_file() == "a=2\nb=2\nc=1\nd=1\n"
}

test "any answered trial can be repeated from the list, and the repeat canceled" {
  var tester = new_tester()
  tester.press("\t")
  expect tester.screen.contains("No trial has been answered")
  tester.press("\tfwf\tw")
  expect tester.verdicts().size == 3 and tester.screen.contains("a, b, c, d")
  tester.press("r")
  expect tester.screen.contains("You asked to repeat") and trial_file() == "a=2\nb=2\nc=2\nd=2\n"
  tester.press("\x1b")
  expect trial_file() == "a=2\nb=1\nc=1\nd=1\n"
  tester.press("\trf\t")
  expect tester.screen.contains("replaced by 4")
}
