// whichbroke WORKING BROKEN TRIAL
//
// Reads the two configurations, starts or resumes the hunt, and runs it on the terminal.
import cli
import file_details
import io
import printf
import screen_io { ScreenIo }
import system
import terminal
import extra/term_ui as ui
import ./app { App }
import ./comparison
import ./copies
import ./declared
import ./desk { Desk }
import ./edition { Edition }
import ./fix
import ./fixed_file { write_fix }
import ./formats { Format }
import ./groups { Groups }
import ./hunt { Hunt }
import ./phrases { change_count }
import ./places { Places, Unfit }
import ./report
import ./saved { SavedHunt }
import ./storage { load_hunt }
import ./view

// Finds which of the differences between WORKING and BROKEN cause a failure. It writes one trial at
// a time to TRIAL, and you test each by hand. Run the same command again to carry on.
data Options {
  working: cli.File,
  broken: cli.File,
  trial: cli.File,
  together: List<Text>,  // settings that always change together, as in 'tls.cert,tls.key' or 'DB_*'
  hunt: cli.File?,       // the folder that keeps the answers (default: hunt)
  format: Format?,       // how to compare the files, if not by the first format that fits both
  report: Bool,          // print the result and every trial, and change nothing
  fix: cli.File?,        // write BROKEN to FILE with the result's changes taken back
} where not report or fix is none, "--fix and --report can't be given together"

Options is cli.Cli {
  working as "WORKING",
  broken as "BROKEN",
  trial as "TRIAL",
  together as "--together NAMES",
  hunt as "--hunt FOLDER",
  format as "--format",
  fix as "--fix FILE"
}

// Nothing but these writes, renames or removes a file. The lock only opens the hunt's folder.
claim never uses files except [
  files.read,
  io.make_folders,
  io.lock,
  storage.save_hunt,
  copies.keep_copy,
  storage.write_configuration,
]

// Nothing gets round the checks that come before a write.
claim never uses storage.write_configuration except [Desk.replace_trial_file, write_fix]
claim never uses copies.make_way except [Desk.replace_trial_file, write_fix]
claim never uses storage.save_hunt except [Desk.move_to]
claim never uses write_fix except [give_fix]

// Nothing gets round App's claims, by changing a copy of its desk or by making another App.
claim never uses Desk.move_to except [App.begin, App.move_to, App.answer, App.confirm_doubted]
claim never uses App.new except [start]
claim never uses App.begin except [start]

// How long the program has to finish after a signal such as SIGTERM.
const time_to_stop = 5s

type Refusal { reason: Text }

fn main() -> u8 {
  options = cli.read<Options>("whichbroke") catch e { return cli.report(e) }
  run(options) catch e {
    reason = match e {
      Refusal(refusal) => refusal.reason
      io.Error(problem) => "{problem}"
      saved.Mismatch(mismatch) => "can't use the hunt in {folder_name(options)}: {mismatch.reason}."
        + " To start another, name a new folder with --hunt"
      declared.UnknownSetting(unknown) => "--together: no setting called \"{unknown.pattern}\" was found, with the files read as {unknown.format.title}"
      Unfit(unfit) => "{unfit}"
      fix.NoResult(lack) => "can't write a fix: {lack.reason}"
      desk.Trouble(:not_saved(problem)) => "can't save the hunt: {problem}"
      desk.Trouble(:not_written(problem)) => "can't write the trial: {problem}"
    }

    io.report(1, "whichbroke: {system.unquoted_line(reason)}")
  }
}

fn folder_name(options: Options) -> Text { options.hunt?.text() else "hunt" }

fn run(options: Options) -> u8 {
  working = io.read(options.working.path())
  broken = io.read(options.broken.path())
  if working == broken {
    fail Refusal { reason: "the two configurations are the same" }
  }

  var places = Places {
    working: options.working.path(),
    broken: options.broken.path(),
    trial_file: options.trial.path(),
    folder: if options.hunt is some(folder) { folder.path() } else { "hunt" },
    is_private: is_private(options.working.path()) or is_private(options.broken.path()),
  }

  if options.report or options.fix is not none {
    earlier = load_hunt(places)
      else fail Refusal { reason: "there's no hunt in {folder_name(options)}" }
    current = open_hunt(working, broken, options.format, earlier)
    match options.fix {
      some(file) => give_fix(Desk.new(places, current), file, folder_name(options))
      none => io.write_stdout(report.in_full(current))
    }

    return 0
  }

  places.check_trial_file()
  if not Terminal.is_terminal(:input) or not Terminal.is_terminal(:output) {
    fail Refusal { reason: "a hunt needs a terminal. To print one, use --report" }
  }

  io.make_folders(places.folder)
  _lock = places.lock() catch io.Error { reason: :busy, .. } {
    fail Refusal { reason: "the hunt in {folder_name(options)} is already open" }
  }

  var state = start(options, places, working, broken)
  ending = run_on_screen(edit state) catch e {
    fail Refusal { reason: "can't use the terminal: {e}" }
  }

  if ending is :interrupted { return 130 }  // as a shell reports Ctrl-C

  io.write_stdout(report.summary(state.desk.hunt))
  0
}

// Writes the fixed file, and says what's known about it.
fn give_fix(at_hand: Desk, file: cli.File, folder: Str) {
  // Nothing is written without a result.
  claim if at_hand.step is not :done(:minimal(_) | :unconfirmed(_)) { write_fix never called }

  // The file that's written is the fixed one, and the answer that's printed is for that file.
  claim if succeeds {
    write_fix(
      at_hand.places,
      at_hand.hunt,
      file.path(),
      fix.remaining_changes(at_hand.step),
    ) returned _
  }

  claim if succeeds {
    io.printed() is some(lines)
      and lines.ends_with(
        "\n{fix.latest_answer(at_hand.hunt, fix.remaining_changes(at_hand.step))}\n"
      )
  }

  remaining = fix.remaining_changes(at_hand.step)
  kept = write_fix(at_hand.places, at_hand.hunt, file.path(), remaining) catch e {
    fail Refusal { reason: "can't write a fix: {e}" }
  }

  name = printf.replace_control_chars(file.text())
  taken_back = change_count(remaining.count(remains => not remains))
  answer = fix.latest_answer(at_hand.hunt, remaining)
  io.write_stdout("Wrote {name}: the broken configuration without {taken_back}.\n{answer}\n")
  for warning in fix.warnings(at_hand.hunt.comparison.value, remaining) {
    io.print_error("whichbroke: {warning}")
  }

  if kept is some(copy_name) {
    io.print_error("whichbroke: what {name} held is kept in {folder}/{copy_name}")
  }
}

// A configuration that others can't read may have secrets, and so may the trials that are made of
// it.
fn is_private(path: Path) -> Bool {
  file_details.metadata(path, true) is some(details) and details.mode & 0o004 == 0
}

// Returns the earlier hunt, or else a new one.
fn open_hunt(working: [u8], broken: [u8], asked: Format?, earlier: SavedHunt?) -> Hunt {
  claim if succeeds and earlier is some(hunted) {
    hunted.holds(result) and hunted.check_files(working, broken) succeeds
  }

  // It carries on with the differences that it began with, even if a new hunt would have others.
  claim if succeeds and earlier is some(hunted) { hunted.is_about(result.comparison.value) }

  claim if succeeds and earlier is none {
    every members in result.comparison.anchor_ties() { result.groups.ties_all(members) }
  }

  if earlier is some(hunted) { hunted.check_files(working, broken) }
  edition = earlier?.edition() else Edition.latest()
  compared = if (asked else earlier?.format) is some(format) {
    comparison.compare(format, working, broken, edition)
      else fail Refusal { reason: "the files can't both be read as {format.title}" }
  } else {
    comparison.compare_in_any_format(working, broken, edition)
  }

  if earlier is some(hunted) {
    hunted.restore(compared)
  } else {
    tied = Groups.tying(compared.differences.size, compared.anchor_ties())
    Hunt.new(compared, tied)
  }
}

fn start(options: Options, places: Places, working: [u8], broken: [u8]) -> App {
  // The hunt that comes up keeps every group that the command line declares.
  claim if succeeds {
    every declaration in options.together {
      declared.is_kept(declaration, result.desk.hunt.comparison.value, result.desk.hunt.groups)
    }
  }

  // It has the answers that were saved, the groups, and the open repeat unless that's now split.
  claim if succeeds {
    any load_hunt(from) returned earlier {
      from == places and match earlier {
        some(hunted) => any saved_hunt: Hunt {
          hunted.holds(saved_hunt) and result.desk.hunt.carries_on(saved_hunt)
        }
        none => result.desk.hunt.trials.is_empty()
      }
    }
  }

  earlier = load_hunt(places)
  current = open_hunt(working, broken, options.format, earlier)
  var tied = current.groups
  declared.tie_all(edit tied, current.comparison.value, options.together)
  var first = current
  first.regroup(tied)

  var state = App.new(
    Desk.new(places, current),
    trial_name: printf.replace_control_chars(options.trial.text()),
    folder_name: printf.replace_control_chars(folder_name(options)),
  )
  state.begin(first, is_resumed: earlier is not none)
  state
}

// Takes over the terminal, runs the view until it ends, and then puts the terminal back.
fn run_on_screen(edit state: App) -> ui.Ending {
  // Without the mouse, the user can select and copy what's on the screen.
  options = ui.Options { uses_mouse: false }
  (ending, received) = terminal.full_screen(time_to_stop, screen => with ScreenIo = screen.io() {
    ui.run(edit state, options, (edit draft, edit provider) => with ui.View = edit provider {
      view.show(edit draft)
    })
  })

  // If a signal stopped the program, it exits by that signal once main has returned.
  if received is some(signal) { Signals.exit_with_signal(signal) }
  ending
}
