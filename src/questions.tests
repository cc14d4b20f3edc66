// The program's questions. To see what they do to the files, some tests run the whole program on a
// simulated machine.
import random
import tasks
import extra/term_ui as ui
import extra/tui
import server/scenarios { HostProcess, read_file, start_command, write_file }
import ./app { App, Question }
import ./examples { example_app, example_book, example_file, screen_after }
import ./main as program
import ./saved
import ./typing {
  bottom, click, ctrl_c, delete, down, f1, has_row, left, page_up, paste, press, right, shift_tab,
  top, up, wheel_up, with_alt,
}
import ./view
import ./worked

const report = "worked-calculations.txt"

fn start() -> HostProcess { start_command("book.json", has_terminal: true) }

// Types the keys, leaves time for a save, and returns the text on the screen.
fn type_into(run: HostProcess, keys: Str) -> Text {
  run.type_text(keys)
  _ = tasks.sleep(500ms)
  var screen = tui.Pane.new(80, 24, 0)
  _ = screen.push(run.terminal_output())
  screen.frame(0).text()
}

fn fresh_report() -> Text {
  worked.report(saved.decode(read_file("book.json") else panic("the workbook is gone")))
}

// Adds a line to the report, and returns all that's in it then.
fn add_note() -> Text {
  noted = "{read_file(report) else ""}My note\n"
  write_file(report, noted)
  noted
}

fn asks_to_replace(screen: Str) -> Bool { screen.contains("Replace {report}?") }

test "p asks before it prints over my note" with scenarios {
  scenarios.run(program.main, autostart: false, files: [("book.json", example_file)], () => {
    run = start()
    expect type_into(run, "p").contains("Printed every")
    noted = add_note()
    screen = type_into(run, "p")
    expect read_file(report) == noted
    expect asks_to_replace(screen)

    declined = type_into(run, "n")
    expect not asks_to_replace(declined) and not declined.contains("New sample invoice")
    expect not declined.contains("Printed every") and read_file(report) == noted

    expect asks_to_replace(type_into(run, "wp"))
    printed = type_into(run, "y")
    expect printed.contains("Printed every") and printed.contains("Worked calculation: Small order")
    expect read_file(report) == fresh_report()
  })
}

test "p prints at once over its own last report, or over the same one" with scenarios {
  scenarios.run(program.main, autostart: false, files: [("book.json", example_file)], () => {
    run = start()
    expect type_into(run, "p").contains("Printed every") and read_file(report) == fresh_report()
    expect type_into(run, "{bottom}m{down}{down}\rp").contains("Printed every")
    expect read_file(report) == fresh_report() and fresh_report().contains("1.538,43")
    run.type_text("q")
    expect run.wait_for_exit(1s) == 0
    expect type_into(start(), "p").contains("Printed every")
  })
}

test "a file that stops being a report while the question is open is left alone" with scenarios {
  scenarios.run(program.main, autostart: false, files: [("book.json", example_file)], () => {
    run = start()
    _ = type_into(run, "p")
    _ = add_note()
    expect asks_to_replace(type_into(run, "p"))
    write_file(report, "Shopping list")
    expect type_into(run, "y").contains("holds something else")
      and read_file(report) == "Shopping list"
  })
}

test "of two runs that print different reports at once, one prints and the other asks"
    with scenarios {
  scenarios.run(program.main, autostart: false, files: [("book.json", example_file)], () => {
    runs = [start(), start_command("new.json", has_terminal: true)]
    for run in runs { run.type_text("p") }
    asks = runs.map(run => asks_to_replace(type_into(run, "")))
    expect asks[0] != asks[1] and (read_file(report) == fresh_report()) == asks[1]
  })
}

// What I do at the keys, and what I do to the report in an editor.
type Step = print | agree | edit_book | hang_up | add_a_note | change_a_word | write_other | remove

test "whatever happens to the report, p replaces it unasked only if nothing of mine is lost"
    with scenarios {
  set_time_limit(120s)
  seed = each(0..12)
  scenarios.run(program.main, autostart: false, files: [("book.json", example_file)], () => {
    steps = Step.all[..] + [:print, :print, :print, :print, :agree, :agree, :add_a_note, :remove]
    var rng = random.new(u64(seed)), run = start()
    var expected: Text? = none, last_printed: Text? = none, is_asking = false
    for _ in 0..50 {
      step = steps[rng.below(steps.size)]
      is_other = expected is some(text) and not text.starts_with("Worked calculations")
      var keys = "", prints = false
      match step {
        :print => {
          is_safe = expected is none or expected == last_printed or expected == fresh_report()
          (keys, prints) = ("p", not is_asking and is_safe)
          is_asking = not is_asking and not is_safe and not is_other
        }
        :agree => (keys, prints, is_asking) = ("y", is_asking and not is_other, false)
        :edit_book => (keys, is_asking) = ("{top}{down}r", false)
        :hang_up => {
          run.signal(:hup)
          expect run.wait_for_exit(10s) is not none
          (run, last_printed, is_asking) = (start(), none, false)
        }
        :add_a_note => expected = expected.map(text => "{text}My note\n")
        :change_a_word => expected = expected.map(text => text.replace("Step", "Item"))
        :write_other => expected = "Shopping list\n"
        :remove => expected = none
      }

      if step is :add_a_note | :change_a_word | :write_other | :remove {
        if expected is some(text) {
          write_file(report, text)
        } else {
          scenarios.remove_file(report)
        }
      }

      screen = type_into(run, keys)
      if prints { (expected, last_printed) = (fresh_report(), fresh_report()) }
      expect read_file(report) == expected
      expect asks_to_replace(screen) == is_asking
    }
  })
}

test "a removal that I never answer leaves the file as it was" with scenarios {
  (keys, ending) = (each("X", "D", "{bottom}x"), each("qq", ctrl_c, "hangup"))
  scenarios.run(program.main, autostart: false, files: [("book.json", example_file)], () => {
    run = start()
    _ = type_into(run, keys)
    if ending == "hangup" { run.signal(:hup) } else { run.type_text(ending) }
    code = run.wait_for_exit(10s)
    expect read_file("book.json") == example_file.utf8()
    expect code == match ending {
      "qq" => 0
      "hangup" => 129
      else => 130
    }
  })
}

test "X asks about the state, and the last one is refused with no question" {
  var app = example_app()
  expect press(edit app, "X").contains("Remove the state São Paulo?")
  expect press(edit app, "q") == screen_after("")
  _ = press(edit app, "XY")
  expect app.book.states.map(state => state.name) == ["Bahia"]
  expect press(edit app, "X").contains("at least one state") and app.question is none
  expect has_row(press(edit app, "u"), "Total 1.504,28") and app.book.value == example_book()
}

test "x asks about a charge's last line, but not about a tax" {
  var app = example_app()
  screen = press(edit app, "{down.repeat(7)}x", (each(60, 80), 24))
  expect screen.contains("Remove the charge Freight?")
    and screen.contains("every state and invoice")
  expect screen.contains("Press y to go ahead, or any other key to cancel.")
  expect has_row(press(edit app, "y"), "Total 1.404,28")
  expect has_row(press(edit app, "u"), "Total 1.504,28")
  expect has_row(screen_after("{down}x"), "Total 1.504,28 1.376,62")
}

test "any key but y declines a question, and does nothing else" {
  question = each(
    Question.remove(:state(0)),
    :remove(:sample(0)),
    :remove(:charge(1)),
    :replace_report("report.txt"),
  )

  var keys: List<Text> = [
    up,
    down,
    left,
    right,
    delete,
    shift_tab,
    page_up,
    f1,
    with_alt("y"),
    paste("y"),
  ]
  for code in 0..128 { keys.push("{Char(u8(code))}") }

  var before = example_app()
  _ = press(edit before, down.repeat(7))
  for key in keys {
    if key is "y" | "Y" or key == ctrl_c { continue }
    var app = App { ..before, question }, session = ui.Session.new((80, 24))
    session.send_keys(key)
    _ = session.render((edit provider) => with ui.View = edit provider { view.show(edit app) })
    expect app == before and not session.has_quit()
  }
}

test "the mouse neither answers a question nor selects another row behind it" {
  click_or_wheel = each(click(0, 5), wheel_up(0, 5))
  asked = "{down.repeat(7)}x"
  expect screen_after(asked + click_or_wheel) == screen_after(asked)
  expect screen_after("{asked}{click_or_wheel}y") == screen_after("{asked}y")
}
