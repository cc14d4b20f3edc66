// Making a tax the same in every state, typed into the examples, against figures worked out by
// hand.
import tasks
import server/scenarios { read_file, start_command }
import ./app { App }
import ./examples { example_app, example_book, special_app, special_book, special_file }
import ./main as program
import ./saved
import ./sketch { sketch_of }
import ./typing { bottom, expect_page, expect_refusal, expect_screen, press, row, top }

// Returns the keys that select the tax on this row, and give it a rate.
fn set_rate(at: Size, rate: Str) -> Text { "{row(at)}\r\r{rate}\r" }

test "a new rate reaches the other state, and I stay where I was" {
  var app = example_app()
  expect_screen(edit app, "{set_rate(1, "6,5")}a", [
    "Made IPI the same: 1 state changed. ←→",
    "Total 1.504,28 1.459,60",
  ])
  expect app.state == 0 and app.cursor_row() == 1
  expect_screen(edit app, "\t", ["IPI 147,98 96,19", "Total 1.627,77 1.575,98", "72.352,06"])
}

test "a is undone and redone in one step, and is a copy that's made once" {
  var app = example_app()
  expect_screen(edit app, "{set_rate(1, "6,5")}au", ["Total 1.504,28 1.459,60"])
  expect_screen(edit app, "\t", ["Total 1.627,77"])
  expect app.book.states[1].previous is none
  _ = press(edit app, "U")
  expect_page(app, "v", ["Total 1.459,60 1.575,98"])
  _ = press(edit app, "{set_rate(1, "10")}")
  expect_page(app, "v", ["Total 1.504,28 1.575,98"])
}

test "the tax keeps its place, and the selected state its previous arrangement" {
  var app = example_app()
  before = sketch_of(app.book.states[1].outline)
  expect_screen(edit app, "{row(2)}a\t", [
    "ICMS 303,36 258,04",
    "FECP 29,60 28,67",
    "Total 1.627,77 1.576,89",
  ])
  expect sketch_of(app.outline()) == before.replace("ICMS 20,5", "ICMS 18")
  expect app.book.states[0].previous is none
}

test "with nothing to change, a says why, and I can still redo" {
  var app = example_app()
  expect_screen(edit app, "{set_rate(1, "6,5")}u{row(3)}a", [
    "Nothing to change: the states that have PIS already agree.",
  ])
  expect_screen(edit app, "{bottom}a", ["select a tax"])
  expect_screen(edit app, "{top}a", ["select a tax"])
  expect_screen(edit app, "\t{row(3)}a", ["Nothing to change: no other state has FECP."])
  expect app.book.value == example_book() and app.past.is_empty()
  expect_screen(edit app, "U", ["Total 1.504,28 1.459,60"])
}

test "marks and a reduction are copied, and so is clearing one" {
  var app = example_app()
  expect_screen(edit app, "{row(4)}irrb\r20\r\ra\t", [
    "PIS 17,27 15,94",
    "COFINS 79,56 58,72",
    "Total 1.627,77 1.596,29",
  ])
  expect_screen(edit app, "\t{row(4)}b\r0\r\ra\t", [
    "COFINS 58,72 73,41",
    "Total 1.596,29 1.617,14",
  ])
}

test "a state keeps its own spellings, and those that lack the tax are counted and left alone" {
  var app = special_app()
  expect_screen(edit app, "sMinas\r{row(3)}\rIcms\r12\r{row(1)}b0\r\r-\r\ricms-st\r\r", [
    "Total 1.662,08",
  ])
  expect_screen(edit app, "\t{row(1)}a", [
    "Made ICMS-ST the same: 1 state changed. 2 states lack it.",
  ])
  expect_screen(edit app, "a", ["already agree. 2 states lack it."])
  expect_screen(edit app, "\t\t\t", [
    "*icms-st 18% ≈ margin 40%, less Icms",
    "icms-st 253,54 212,20",
    "Icms 142,75 142,75",
    "Total 1.662,08 1.620,74",
  ])
  expect app.book.states[..3] == special_book().states
}

test "the next run has what a did, and every state's previous arrangement" with scenarios {
  scenarios.run(program.main, autostart: false, files: [("book.json", special_file)], () => {
    run = start_command("book.json", has_terminal: true)
    run.type_text("\t{set_rate(1, "5")}\t\t{set_rate(2, "5")}a")
    _ = tasks.sleep(500ms)
    run.type_text("q")
    expect run.wait_for_exit(1s) == 0 and run.terminal_output().contains("1 state changed")

    var app = App.new(saved.decode(read_file("book.json") else panic("the workbook is gone")))
    expect_screen(edit app, "", ["Total 1.653,57 1.573,65"])
    expect_screen(edit app, "\t", ["Total 1.362,62 1.305,23"])
    expect_screen(edit app, "\t", ["Total 1.584,14 1.513,35"])
  })
}

test "if one state would reach 100%, no state changes, and I'm told which" {
  var app = example_app()
  expect_screen(edit app, "\tsAcre\r\t\t{row(3)}x\t\t{set_rate(2, "88,75")}", ["Changed ICMS."])
  expect_refusal(app, "a", "in Acre, self-inclusive rates must stay under 100%")
  expect_screen(edit app, "{set_rate(2, "88,749999")}a", ["2 states changed"])
}

test "if one state can't deduct the same tax, no state changes, and I'm told which" {
  var app = special_app()
  expect_screen(edit app, "\t{row(1)}b\r\rICMS\r", ["Changed IPI: less ICMS."])
  expect_refusal(app, "a", "in Substitution, only one of ICMS-ST and IPI can deduct ICMS.")

  app = example_app()
  expect_screen(edit app, "\t{row(1)}b\r\rFECP\r", ["Changed IPI: less FECP."])
  expect_refusal(app, "a", "in São Paulo, IPI can deduct FECP only while")
}

test "the help explains a" {
  var app = example_app()
  expect_page(app, "?", ["a make it the same in every state that has it"])
}
