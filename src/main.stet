// taxnest FILE [--print]
//
// Shows the workbook in FILE on the terminal until the user quits, or prints its calculations.
import cli
import io
import json
import screen_io { ScreenIo }
import system
import terminal
import extra/term_ui as ui
import ./app { App }
import ./outline
import ./saved
import ./view
import ./workbook { Workbook }
import ./worked

// Shows how the nesting of charges and taxes decides an invoice's total.
data Options {
  file: cli.File,  // the workbook
  print: Bool,     // print the worked calculations, and exit
}

Options is cli.Cli { file as "FILE" }

// How long the program has to finish after a signal such as SIGTERM.
const time_to_stop = 5s

type Failure { message: Text }

fn decode(bytes: [u8]) -> Workbook {
  saved.decode(bytes) catch e {
    reason = match e {
      json.Error(problem) => "{problem}"
      outline.Refusal(problem) => "{problem}"
      workbook.Conflict(problem) => "{problem}"
    }

    fail Failure { message: "that file isn't a valid workbook: {reason}" }
  }
}

// Only a file that's missing gives a new workbook.
fn load(path: Path) -> Workbook {
  bytes = io.read(path) catch e {
    if e.reason is :missing { return Workbook.starter() }
    fail Failure { message: "can't read the workbook: {e}" }
  }

  decode(bytes)
}

fn print_report(path: Path) {
  bytes = io.read(path) catch e { fail Failure { message: "can't read the workbook: {e}" } }
  report = worked.report(decode(bytes))
  io.write_stdout(report) catch e { fail Failure { message: "can't print: {e}" } }
}

// Takes over the terminal, runs the view until it ends, and then puts the terminal back.
fn run_on_screen(edit app: App) -> ui.Ending {
  (ending, received) = terminal.full_screen(time_to_stop, screen => with ScreenIo = screen.io() {
    ui.run(edit app, (edit draft, edit provider) => with ui.View = edit provider {
      view.show(edit draft)
    })
  }) catch e {
    fail Failure { message: "can't use the terminal: {e}" }
  }

  // If a signal stopped the program, it exits by that signal once main has returned.
  if received is some(signal) { Signals.exit_with_signal(signal) }
  ending
}

fn run(options: Options) -> u8 {
  if options.print {
    print_report(options.file.path())
    return 0
  }

  var app = App.new(load(options.file.path()))
  match run_on_screen(edit app) {
    :quit => 0
    :interrupted => 130  // as a shell reports Ctrl-C
  }
}

fn main() -> u8 {
  options = cli.read<Options>("taxnest") catch e { return cli.report(e) }
  run(options) catch failure {
    io.report(1, "taxnest: {system.unquoted_line(failure.message)}")
  }
}
