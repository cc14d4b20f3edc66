// Runs the whole program on a simulated machine, to see what its questions do to the files.
import tasks
import extra/tui
import server/scenarios { HostProcess, read_file, start_command, write_file }
import ./main as program
import ./saved
import ./worked

const example: [u8] = embed "../examples/two-states.json"
const report = "worked-calculations.txt"

fn start() -> HostProcess { start_command("book.json", has_terminal: true) }

// Types the keys, leaves time for a save, and returns the text on the screen.
fn press(run: HostProcess, keys: Str) -> Text {
  run.type_text(keys)
  _ = tasks.sleep(500ms)
  var screen = tui.Pane.new(80, 24, 0)
  _ = screen.push(run.terminal_output())
  screen.frame(0).text()
}

fn fresh_report() -> Text {
  worked.report(saved.decode(read_file("book.json") else panic("the workbook is gone")))
}

// Adds a line to the report, and returns all that's in it then.
fn add_note() -> Text {
  noted = "{read_file(report) else ""}My note\n"
  write_file(report, noted)
  noted
}

fn asks_to_replace(screen: Str) -> Bool { screen.contains("Replace {report}?") }

test "p asks before it prints over my note" with scenarios {
  scenarios.run(program.main, autostart: false, files: [("book.json", example)], () => {
    run = start()
    expect press(run, "p").contains("Printed every")
    noted = add_note()
    screen = press(run, "p")
    expect read_file(report) == noted
    expect asks_to_replace(screen)

    declined = press(run, "n")
    expect not asks_to_replace(declined) and not declined.contains("New sample invoice")
    expect not declined.contains("Printed every") and read_file(report) == noted

    expect asks_to_replace(press(run, "wp"))
    printed = press(run, "y")
    expect printed.contains("Printed every") and printed.contains("Worked calculation: Small order")
    expect read_file(report) == fresh_report()
  })
}
