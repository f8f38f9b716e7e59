// judged WARNINGS
//
// Asks for a verdict on each of a code checker's warnings, and remembers it from run to run.
import cli
import io
import screen_io { ScreenIo }
import terminal
import time { Date }
import extra/term_ui as ui
import ./desk { Desk }
import ./filters { Filter }
import ./report
import ./store
import ./survey
import ./view { Screen, WaitDays }

// The store is only read or written once this run has locked it, and nothing else is ever written.
claim before store.load(folder) {
  any store.lock(locked) returned _ { locked == folder }
}

claim before store.save(_, _) { store.lock returned _ }
claim never uses files except [files.read, store.lock, store.save]

// Asks about each new, altered or expired warning in a code checker's output. Run it in the folder
// that the checker ran in.
data Options {
  warnings: cli.File,
  store: cli.File?,     // the folder for the verdicts, in place of .judged
  wait: WaitDays = 30,  // how many days a wait lasts
  only: Text = "",      // a filter, such as "unused in:src !in:src/old"
}

Options is cli.Cli {
  warnings as "WARNINGS", store as "--store FOLDER", wait as "--wait DAYS", only as "--only TEXT"
}

// How long the program has to finish after a signal such as SIGTERM.
const time_to_stop = 5s

type Failure { message: LogLine }

fn open_desk(list: Path, folder: Path) -> Desk {
  saved = store.load(folder) catch e {
    fail Failure { message: "can't read the verdicts in {folder}: {e}" }
  }

  found = survey.take_survey(list, saved) catch e {
    fail Failure { message: "can't read the warnings: {e}" }
  }

  Desk(found, folder, today())
}

// Each verdict is saved as it's given, so a panic has nothing to undo.
fn run_on_screen(edit desk: Desk, take screen: Screen) -> ui.Ending {
  (ending, received) = terminal.full_screen(time_to_stop, device => with ScreenIo = device.io() {
    ui.run_without_undo((edit provider) => with ui.View = edit provider {
      view.show(edit screen, edit desk, today())
    })
  }) catch e {
    fail Failure { message: "can't use the terminal: {e}" }
  }

  // If a signal stopped the program, it exits by that signal once main has returned.
  if received is some(signal) { Signals.exit_with_signal(signal) }
  ending
}

fn today() -> Date { time.date(Clock.now()) }

fn run(options: Options) -> ui.Ending {
  // The report comes before the save, so that if it's lost, the next run makes it again.
  claim before Desk.close(closed) {
    any report.summary(reported) returned text {
      reported.survey.gone == closed.survey.gone and io.write_stdout(text) returned _
    }
  }

  folder: Path = if options.store is some(chosen) { chosen.path() } else { ".judged" }
  _lock = store.lock(folder) catch e {
    fail Failure { message: "can't open the verdicts in {folder}: {e}" }
  }

  var desk = open_desk(options.warnings.path(), folder)
  ending = run_on_screen(edit desk, Screen(options.wait, Filter(options.only)))

  io.write_stdout(report.summary(desk)) catch e {
    fail Failure { message: "can't print the report: {e}" }
  }

  desk.close() catch e {
    fail Failure { message: "can't save this run's warnings: {e}" }
  }

  ending
}

fn main() -> u8 {
  options = cli.read<Options>("judged") catch e { return cli.report(e) }
  ending = run(options) catch failure { return io.report(1, "judged: {failure.message}") }
  match ending {
    :quit => 0
    :interrupted => 130  // as a shell reports Ctrl-C
  }
}
