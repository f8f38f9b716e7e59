// judged WARNINGS
//
// Asks for a verdict on each of a code checker's warnings, and remembers it from run to run.
import cli
import io
import printf
import screen_io { ScreenIo }
import terminal
import time { Date }
import extra/term_ui as ui
import ./desk { Desk }
import ./dossier { Dossier }
import ./filters { Filter }
import ./report
import ./sources
import ./store
import ./survey
import ./view { Screen, WaitDays }
import ./warnings

// The store is only read or written once this run has locked it, and nothing else is ever written.
claim before store.load(folder) {
  (any store.lock(locked) returned _ { locked == folder })
    or any store.lock_to_read(locked) returned held { locked == folder and held is not none }
}

claim before store.save(_, _) { store.lock returned _ }
claim before store.save_together(_, _) { store.lock returned _ }

claim never uses files except [
  files.read,
  store.lock,
  store.lock_to_read,
  store.save,
  store.save_together,
]

// Asks about each new, altered or expired warning in a code checker's output. Run it in the folder
// that the checker ran in.
data Options {
  warnings: cli.File,
  store: cli.File?,        // the folder for the verdicts, in place of .judged
  wait: WaitDays = 30,     // how many days a wait lasts
  only: cli.AnyText?,      // a filter, such as "unused in:src !in:src/old"
  print: report.TabName?,  // print this tab's rows, and exit with 3 if there are any
}

Options is cli.Cli {
  warnings as "WARNINGS",
  store as "--store FOLDER",
  wait as "--wait DAYS",
  only as "--only TEXT",
  print as "--print TAB"
}

fn Options.folder(self) -> Path {
  if @store is some(chosen) { chosen.path() } else { ".judged" }
}

fn Options.filter(self) -> Filter { Filter(@only?.text() else "") }

// How long the program has to finish after a signal such as SIGTERM.
const time_to_stop = 5s

type Failure { message: LogLine }

fn load_verdicts(folder: Path) -> Map<Text, Dossier> {
  store.load(folder) catch e {
    fail Failure { message: "can't read the verdicts in {folder}: {e}" }
  }
}

// Holds the store only while it reads it, so that a slow reader of the output keeps nobody out.
fn load_to_print(folder: Path) -> Map<Text, Dossier> {
  lock = store.lock_to_read(folder) catch e {
    fail Failure { message: "can't open the verdicts in {folder}: {e}" }
  }

  if lock is none { Map() } else { load_verdicts(folder) }
}

fn open_desk(list: Path, folder: Path, take saved: Map<Text, Dossier>) -> Desk {
  proved require every path, dossier in saved { dossier.path == path }

  found = survey.take_survey(list, saved) catch e {
    fail Failure { message: "can't read the warnings: {e}" }
  }

  Desk(found, folder, today())
}

// Each verdict is saved as it's given, so a panic has nothing to undo.
fn run_on_screen(edit desk: Desk, take screen: Screen) -> ui.Ending {
  (ending, received) = terminal.full_screen(time_to_stop, device => with ScreenIo = device.io() {
    ui.run_without_undo((edit provider) => with ui.View = edit provider {
      view.show(edit screen, edit desk, today())
    })
  }) catch e {
    fail Failure { message: "can't use the terminal: {e}" }
  }

  // If a signal stopped the program, it exits by that signal once main has returned.
  if received is some(signal) { Signals.exit_with_signal(signal) }
  ending
}

fn today() -> Date { time.date(Clock.now()) }

// Returns the exit code.
fn run(options: Options) -> u8 {
  // The report comes before the save, so that if it's lost, the next run makes it again.
  claim before Desk.close(closed) {
    any report.summary(reported) returned text {
      reported.survey.gone == closed.survey.gone and io.write_stdout(text) returned _
    }
  }

  // No verdict is given until the renames have been saved.
  claim before run_on_screen(opened, _) {
    any store.save_together(_, saved) returned _ { saved == opened.survey.renames }
  }

  folder = options.folder()
  _lock = store.lock(folder) catch e {
    fail Failure { message: "can't open the verdicts in {folder}: {e}" }
  }

  var desk = open_desk(options.warnings.path(), folder, load_verdicts(folder))
  store.save_together(folder, desk.survey.renames) catch e {
    fail Failure { message: "can't move the verdicts of renamed files: {e}" }
  }

  ending = run_on_screen(edit desk, Screen(options.wait, options.filter()))

  io.write_stdout(report.summary(desk)) catch e {
    fail Failure { message: "can't print the report: {e}" }
  }

  desk.close() catch e {
    fail Failure { message: "can't save this run's warnings: {e}" }
  }

  match ending {
    :quit => 0
    :interrupted => 130  // as a shell reports Ctrl-C
  }
}

// Returns the exit code.
fn print_tab(options: Options, tab: report.TabName) -> u8 {
  // The store is neither created nor changed.
  claim never uses files except [files.read, store.lock_to_read]

  // With no filter, the queue only passes if each warning in the list has a verdict that stands.
  claim if succeeds and result == 0 and tab is :queue and options.only is none {
    any warnings.parse(_) returned listing {
      any open_desk returned desk {
        every listed in listing.warnings { has_settled(desk, listed) }
      }
    }
  }

  folder = options.folder()
  desk = open_desk(options.warnings.path(), folder, load_to_print(folder))
  filter = options.filter()
  rows = report.rows(desk, tab, filter)
  io.write_stdout(report.printable(rows)) catch e {
    fail Failure { message: "can't print the warnings: {e}" }
  }

  cautions = report.cautions(desk.survey)
  for caution in cautions { io.print_error(printf.replace_control_chars(caution)) }
  prove if rows.is_empty() and tab is :queue and filter.is_empty() { desk.is_all_judged() }
  if not cautions.is_empty() { 1 } else if rows.is_empty() { 0 } else { 3 }
}

// Says that the warning has a case in its file's dossier, which isn't in the queue.
spec fn has_settled(desk: Desk, listed: warnings.Listed) -> Bool {
  any sources.path_in_project(spelled) returned path {
    spelled == listed.path and any dossier in desk.survey.dossiers, each in dossier.cases {
      dossier.path == path
        and each.warning == listed.warning
        and each.standing(desk.opened_on) is not :queued
    }
  }
}

fn main() -> u8 {
  options = cli.read<Options>("judged") catch e { return cli.report(e) }
  (if options.print is some(tab) { print_tab(options, tab) } else { run(options) }) catch failure {
    io.report(1, "judged: {failure.message}")
  }
}
