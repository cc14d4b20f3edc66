// Runs the whole program on a simulated machine, to see what its questions do to the files.
import random
import tasks
import extra/tui
import server/scenarios { HostProcess, read_file, start_command, write_file }
import ./examples { example_file }
import ./main as program
import ./saved
import ./typing { bottom, ctrl_c, down, top }
import ./worked

const report = "worked-calculations.txt"

fn start() -> HostProcess { start_command("book.json", has_terminal: true) }

// Types the keys, leaves time for a save, and returns the text on the screen.
fn type_into(run: HostProcess, keys: Str) -> Text {
  run.type_text(keys)
  _ = tasks.sleep(500ms)
  var screen = tui.Pane.new(80, 24, 0)
  _ = screen.push(run.terminal_output())
  screen.frame(0).text()
}

fn fresh_report() -> Text {
  worked.report(saved.decode(read_file("book.json") else panic("the workbook is gone")))
}

// Adds a line to the report, and returns all that's in it then.
fn add_note() -> Text {
  noted = "{read_file(report) else ""}My note\n"
  write_file(report, noted)
  noted
}

fn asks_to_replace(screen: Str) -> Bool { screen.contains("Replace {report}?") }

test "p asks before it prints over my note" with scenarios {
  scenarios.run(program.main, autostart: false, files: [("book.json", example_file)], () => {
    run = start()
    expect type_into(run, "p").contains("Printed every")
    noted = add_note()
    screen = type_into(run, "p")
    expect read_file(report) == noted
    expect asks_to_replace(screen)

    declined = type_into(run, "n")
    expect not asks_to_replace(declined) and not declined.contains("New sample invoice")
    expect not declined.contains("Printed every") and read_file(report) == noted

    expect asks_to_replace(type_into(run, "wp"))
    printed = type_into(run, "y")
    expect printed.contains("Printed every") and printed.contains("Worked calculation: Small order")
    expect read_file(report) == fresh_report()
  })
}

test "p prints at once over its own last report, or over the same one" with scenarios {
  scenarios.run(program.main, autostart: false, files: [("book.json", example_file)], () => {
    run = start()
    expect type_into(run, "p").contains("Printed every") and read_file(report) == fresh_report()
    expect type_into(run, "{bottom}m{down}{down}\rp").contains("Printed every")
    expect read_file(report) == fresh_report() and fresh_report().contains("1.538,43")
    run.type_text("q")
    expect run.wait_for_exit(1s) == 0
    expect type_into(start(), "p").contains("Printed every")
  })
}

test "a file that stops being a report while the question is open is left alone" with scenarios {
  scenarios.run(program.main, autostart: false, files: [("book.json", example_file)], () => {
    run = start()
    _ = type_into(run, "p")
    _ = add_note()
    expect asks_to_replace(type_into(run, "p"))
    write_file(report, "Shopping list")
    expect type_into(run, "y").contains("holds something else")
      and read_file(report) == "Shopping list"
  })
}

test "of two runs that print different reports at once, one prints and the other asks"
    with scenarios {
  scenarios.run(program.main, autostart: false, files: [("book.json", example_file)], () => {
    runs = [start(), start_command("new.json", has_terminal: true)]
    for run in runs { run.type_text("p") }
    asks = runs.map(run => asks_to_replace(type_into(run, "")))
    expect asks[0] != asks[1] and (read_file(report) == fresh_report()) == asks[1]
  })
}

// What I do at the keys, and what I do to the report in an editor.
type Step = print | agree | edit_book | hang_up | add_a_note | change_a_word | write_other | remove

test "whatever happens to the report, p replaces it unasked only if nothing of mine is lost"
    with scenarios {
  set_time_limit(120s)
  seed = each(0..12)
  scenarios.run(program.main, autostart: false, files: [("book.json", example_file)], () => {
    steps = Step.all[..] + [:print, :print, :print, :print, :agree, :agree, :add_a_note, :remove]
    var rng = random.new(u64(seed)), run = start()
    var expected: Text? = none, last_printed: Text? = none, is_asking = false
    for _ in 0..50 {
      step = steps[rng.below(steps.size)]
      is_other = expected is some(text) and not text.starts_with("Worked calculations")
      var keys = "", prints = false
      match step {
        :print => {
          is_safe = expected is none or expected == last_printed or expected == fresh_report()
          (keys, prints) = ("p", not is_asking and is_safe)
          is_asking = not is_asking and not is_safe and not is_other
        }
        :agree => (keys, prints, is_asking) = ("y", is_asking and not is_other, false)
        :edit_book => (keys, is_asking) = ("{top}{down}r", false)
        :hang_up => {
          run.signal(:hup)
          expect run.wait_for_exit(10s) is not none
          (run, last_printed, is_asking) = (start(), none, false)
        }
        :add_a_note => expected = expected.map(text => "{text}My note\n")
        :change_a_word => expected = expected.map(text => text.replace("Step", "Item"))
        :write_other => expected = "Shopping list\n"
        :remove => expected = none
      }

      if step is :add_a_note | :change_a_word | :write_other | :remove {
        if expected is some(text) {
          write_file(report, text)
        } else {
          scenarios.remove_file(report)
        }
      }

      screen = type_into(run, keys)
      if prints { (expected, last_printed) = (fresh_report(), fresh_report()) }
      expect read_file(report) == expected
      expect asks_to_replace(screen) == is_asking
    }
  })
}

test "a removal that I never answer leaves the file as it was" with scenarios {
  (keys, ending) = (each("X", "D", "{bottom}x"), each("qq", ctrl_c, "hangup"))
  scenarios.run(program.main, autostart: false, files: [("book.json", example_file)], () => {
    run = start()
    _ = type_into(run, keys)
    if ending == "hangup" { run.signal(:hup) } else { run.type_text(ending) }
    code = run.wait_for_exit(10s)
    expect read_file("book.json") == example_file.utf8()
    expect code == match ending {
      "qq" => 0
      "hangup" => 129
      else => 130
    }
  })
}
