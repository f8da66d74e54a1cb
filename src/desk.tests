// Writing trials and fixes on a fake disk, with the checks and the copies that come first.
import file_details
import io
import system { FakeDisk }
import ./fixed_file { write_fix }
import ./groups { Groups }
import ./helpers { comparison_of, locked_places }
import ./places { Unfit }

with Fs, Disk, FileInfo, FileControl = FakeDisk.new()

const working = "a=1\nb=1\n"
const broken = "a=2\nb=2\n"

fn new_desk(is_private: Bool = false) -> Desk {
  io.save("good", working)
  io.save("bad", broken)
  Desk.new(locked_places(is_private), Hunt.new(comparison_of(working, broken), Groups.new(2)))
}

fn started_desk() -> Desk {
  var desk = new_desk()
  _ = desk.move_to(desk.hunt)
  desk
}

fn Desk.saved_answers(self) -> Size {
  (storage.load_hunt(@places) else panic("it isn't saved")).restore(
    @hunt.comparison.value
  ).trials.size
}

test "each answer is saved, and the trial file follows the hunt to its result" {
  var desk = started_desk()
  expect io.read("trial") == broken
  for at, (verdict, expected) in [
    (Verdict.failed, working),
    (Verdict.worked, "a=2\nb=1\n"),
    (Verdict.worked, "a=1\nb=2\n"),
  ] {
    expect desk.answer(verdict) == :replaced
    expect io.read("trial") == expected and desk.saved_answers() == at + 1
  }

  expect desk.answer(:failed) == :same and desk.step is :done(_)
  expect io.list_names("hunt") == ["hunt.json"]
}

test "an answer that can't be saved changes nothing" {
  var desk = started_desk()
  Fs.free_bytes = 0
  expect desk.answer(:failed) fails :not_saved(_)
  expect desk.hunt.trials.is_empty() and desk.is_written and desk.is_trial_file_intact()
}

test "an answer stays saved if the next trial can't be written" {
  var desk = started_desk()
  Fs.denied = ["trial"]
  expect desk.answer(:failed) fails :not_written(_)
  expect desk.saved_answers() == 1 and not desk.is_written
  Fs.denied = []
  expect desk.write_again() == :replaced and desk.is_written and io.read("trial") == working
}

test "what someone else put in the trial file is noticed, and kept" {
  var desk = started_desk()
  io.save("trial", "mine")
  expect not desk.is_trial_file_intact()
  :kept(name) = desk.answer(:failed) else panic("it was lost")
  expect io.read("hunt/{name}") == "mine" and io.read("trial") == working
}

test "a trial file that's a copy of the working file isn't kept" {
  io.save("trial", working)
  var desk = new_desk()
  expect desk.move_to(desk.hunt) == :replaced
}

test "a private trial file stays private" {
  var desk = new_desk(is_private: true)
  _ = desk.move_to(desk.hunt)
  _ = desk.answer(:failed)
  expect file_details.metadata("trial", true)?.mode == 0o600
}

test "a trial that was put up and never answered isn't kept as someone else's" {
  var desk = started_desk()
  for verdict in [Verdict.failed, Verdict.worked] { _ = desk.answer(verdict) }
  var next = desk.hunt
  next.undo()
  expect desk.move_to(next) == :replaced and io.list_names("hunt") == ["hunt.json"]
}

test "the trial file is left alone if what it holds can't be kept" {
  var desk = started_desk()
  io.save("trial", "mine")
  Fs.denied = ["hunt"]
  expect desk.write_again() fails :not_written(_)
  expect io.read("trial") == "mine"
}

test "each edit is kept by itself, even one that looks like a trial" {
  var desk = started_desk()
  _ = desk.answer(:failed)
  edits: List<Text> = ["a=1\nb=3\n", "a=3\nb=1\n"]
  for edited in edits {
    io.save("trial", edited)
    _ = desk.answer(:worked)
  }

  kept = io.list_names("hunt")
    .filter(name => name != "hunt.json")
    .map(name => io.read_text("hunt/{name}"))
  expect kept.sorted() == edits
}

test "a trial file that becomes a link to one of the hunt's files isn't written through" {
  var desk = started_desk()
  for verdict in [Verdict.failed, Verdict.worked] { _ = desk.answer(verdict) }
  io.remove("trial")
  file_details.make_symlink(each("good", "bad", "hunt/hunt.json"), "trial")
  expect desk.write_again() fails :not_written(_)
  expect io.read("good") == working and io.read("bad") == broken and desk.saved_answers() == 2

  io.remove("trial")
  expect desk.write_again() == :replaced and io.read("trial") == "a=2\nb=1\n"
}

test "a configuration that was moved onto the trial file is kept, since it's the last copy" {
  var desk = started_desk()
  for verdict in [Verdict.failed, Verdict.worked] { _ = desk.answer(verdict) }
  (name, contents) = each(("good", working), ("bad", broken))
  io.rename("./{name}", "trial")
  if each(false, true) { io.save("./{name}", "something else") }
  :kept(kept) = desk.write_again() else panic("it was lost")
  expect io.read("hunt/{kept}") == contents
}

const remaining = [false, true]
const fixed = "a=1\nb=2\n"

test "a new fixed file is private just if a trial file would be, and an old one keeps its mode" {
  is_private = each(false, true)
  desk = new_desk(is_private)
  if each(false, true) { file_details.make_symlink("not there yet", "new") }
  io.save("open", "old")
  io.save_private("secret", "old")
  modes: List<(Path, Int)> = [
    ("new", if is_private { 0o600 } else { 0o644 }),
    ("open", 0o644),
    ("secret", 0o600),
  ]
  for (file, mode) in modes {
    expect write_fix(desk.places, desk.hunt, file, remaining) is none
    expect io.read(file) == fixed and file_details.metadata(file, true)?.mode == mode
  }
}

test "a fix isn't written through a link to a configuration or the saved hunt" {
  desk = started_desk()
  file_details.make_symlink(each("good", "bad", "hunt/hunt.json"), "fixed")
  expect write_fix(desk.places, desk.hunt, "fixed", remaining) fails Unfit.needed(:fix)
  expect io.read("good") == working and io.read("bad") == broken and desk.saved_answers() == 0
}

test "a fix that reaches the trial file by a link keeps the last copy of a configuration" {
  desk = started_desk()
  io.rename("good", "trial")
  file_details.make_symlink("trial", "fixed")
  kept = write_fix(desk.places, desk.hunt, "fixed", remaining) else panic("it was lost")
  expect io.read("hunt/{kept}") == working and io.read("trial") == fixed
}

test "a fix doesn't take the place of an open hunt's missing trial file" {
  desk = new_desk()
  _lock = io.lock("hunt/")
  expect write_fix(desk.places, desk.hunt, "trial", remaining) fails :in_use
  expect not io.exists("trial")
}
