// Runs the whole program on a simulated machine, to see that printing costs no work.
import tasks
import unix { SignalKind }
import server/scenarios { main_host, read_file, start_command, write_file }
import ./examples { example_file }
import ./main as program
import ./typing { down }
import ./worked

const report = "worked-calculations.txt"

// What has become of my edit by the time that I print.
type Work = just_made | saved | just_removed | not_saved

// Returns what the workbook's file holds after the signal, and the work that was printed.
fn kept_after(work: Work, keys: Str, signal: SignalKind) -> (Text?, Text?) {
  write_file("book.json", example_file)
  run = start_command("book.json", has_terminal: true)
  _ = tasks.sleep(500ms)
  if work is :not_saved { write_file("book.json", "Someone else's") }
  run.type_text("{down}i")
  _ = tasks.sleep(if work is :just_made { 10ms } else { 500ms })
  if work is :just_removed { scenarios.remove_file("book.json") }

  run.type_text(keys)
  _ = tasks.sleep(2s)
  run.signal(signal)
  expect run.wait_for_exit(10s) is not none
  expect not run.terminal_output().contains("Printed every")
  printed = run.terminal_output().cut('{').1.map(json => Text(json))
  (read_file("book.json"), printed)
}

test "however a run ends while p is still going, it keeps just what it would have without p"
    with scenarios {
  set_time_limit(120s)
  (work, signal) = (each(Work.all), each(SignalKind.term, :hup, :int, :kill))
  scenarios.run(program.main, autostart: false, () => {
    write_file(report, worked.heading)
    main_host().set_disk_fault(:stalled(report))
    expect kept_after(work, "p", signal) == kept_after(work, "", signal)
    main_host().set_disk_fault(:ok)
    expect read_file(report) == worked.heading
  })
}

test "p prints while saving fails" with scenarios {
  scenarios.run(program.main, autostart: false, files: [("book.json", example_file)], () => {
    run = start_command("book.json", has_terminal: true)
    _ = tasks.sleep(500ms)
    write_file("book.json", "Someone else's")
    run.type_text("{down}i")
    _ = tasks.sleep(500ms)
    expect run.terminal_output().contains("Not saved")
    run.type_text("p")
    _ = tasks.sleep(500ms)
    expect read_file(report) is some(text) and text.contains("= Total   1.518,47")
    expect read_file("book.json") == "Someone else's"
  })
}
