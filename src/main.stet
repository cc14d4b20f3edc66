// taxnest FILE [--print] [--report FILE]
//
// Shows the workbook in FILE on the terminal until the user quits, or prints its calculations.
import cli
import io
import screen_io { ScreenIo }
import system
import terminal
import extra/term_ui as ui
import ./app { App }
import ./saved
import ./store { Failure, Printer, Store }
import ./view
import ./workbook { Workbook }
import ./worked

// Shows how the nesting of charges and taxes decides an invoice's total.
data Options {
  file: cli.File,     // the workbook, which is saved as it changes
  print: Bool,        // print the worked calculations, and exit
  report: cli.File?,  // where the p key prints them (default: worked-calculations.txt)
}

Options is cli.Cli { file as "FILE" }

// How long the program has to finish after a signal such as SIGTERM.
const time_to_stop = 5s

const save_interval = 250ms

// How often the file is read, to see that what was saved is still in it.
const check_interval = 1s

// All that one run on the screen keeps. `save_problem` is why the last save failed, if it did.
type Session { app: App, file: Store, printer: Printer, save_problem: Text? = none }

spec fn Session.is_saved(self) -> Bool {
  @file.saved_book == @app.book and @file.last_save is not :gone
}

// A file is only written by an update, which first looks at what's there.
claim never uses files except [io.read, io.update]

fn print_report(file: Store) {
  if file.is_new() {
    fail Failure { message: "can't read the workbook: there's no such file" }
  }

  io.write_stdout(worked.report(file.saved_book.value)) catch e {
    fail Failure { message: "can't print: {e}" }
  }
}

fn save_changes(path: Path, edit session: Session) {
  claim session.app.book == old session.app.book
  claim session.is_saved() or session.save_problem is not none

  session.save_problem = none
  if not session.file.is_behind(session.app.book.value) { return }
  session.file.save(path, session.app.book) catch failure { session.save_problem = failure.message }
}

fn save_now(path: Path, edit session: Session) {
  session.file.check_last_save(path)
  save_changes(path, edit session)
}

// Work goes on after a save has failed. The warning stays up, and the save is tried again.
fn autosave(path: Path, edit session: Session) {
  if session.file.last_save is :in_file and ui.every("check", check_interval) {
    session.file.check_last_save(path)
  }

  if session.file.is_behind(session.app.book.value) and ui.every("save", save_interval) {
    save_changes(path, edit session)
  }

  if session.save_problem is some(problem) { view.show_save_problem(problem) }
}

fn print_if_requested(path: Path, report: Path, edit session: Session) {
  request = session.app.report_request.take() else return

  // Printing can take minutes, and the timers that save don't run meanwhile.
  save_now(path, edit session)

  edit app = session.app
  app.notice = :done("Printed every worked calculation to {report.display()}.")
  session.printer.print(report, app.book.value, may_replace: request is :agreed) catch e {
    match e {
      store.OtherReport(_) => app.ask(:replace_report(report.display()))
      Failure(failure) => app.notice = :refused("Not printed: {failure.message}.")
    }
  }
}

// Takes over the terminal, runs the view until it ends, and then puts the terminal back.
fn run_on_screen(path: Path, report: Path, edit session: Session) -> ui.Ending {
  // However it ends, the work has been saved, or else it's printed and the program fails.
  claim session.is_saved() or (fails and print_unsaved(session.app.book.value) called)

  (ending, received) = terminal.full_screen(time_to_stop, screen => with ScreenIo = screen.io() {
    ui.run(edit session, (edit draft, edit provider) => with ui.View = edit provider {
      view.show(edit draft.app)
      print_if_requested(path, report, edit draft)
      autosave(path, edit draft)
    })
  }) catch e {
    save_or_print(path, edit session)
    fail Failure { message: "can't use the terminal: {e}" }
  }

  // If a signal stopped the program, it exits by that signal once main has returned.
  if received is some(signal) { Signals.exit_with_signal(signal) }
  save_or_print(path, edit session)
  ending
}

fn print_unsaved(book: Workbook) { Console.print(saved.encode(book)) }

// This is the last chance to keep the user's work, however the program is ending.
fn save_or_print(path: Path, edit session: Session) {
  save_now(path, edit session)
  problem = session.save_problem else return
  print_unsaved(session.app.book.value)
  fail Failure { message: "can't save the workbook, so it's printed above: {problem}" }
}

fn run(options: Options) -> u8 {
  path = options.file.path()
  file = Store.open(path)
  if options.print {
    print_report(file)
    return 0
  }

  var session = Session { app: App.new(file.saved_book.value), file, printer: Printer.new() }
  report: Path = options.report?.path() else "worked-calculations.txt"
  match run_on_screen(path, report, edit session) {
    :quit => 0
    :interrupted => 130  // as a shell reports Ctrl-C
  }
}

pub fn main() -> u8 {
  options = cli.read<Options>("taxnest") catch e { return cli.report(e) }
  run(options) catch failure {
    io.report(1, "taxnest: {system.unquoted_line(failure.message)}")
  }
}
