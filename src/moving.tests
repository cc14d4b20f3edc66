// Moving a row or counting it again, and what's selected meanwhile and afterward.
import ./app { App }
import ./examples { example_app, screen_after }
import ./sketch { nested, sketch_of, workbook_of }
import ./typing {
  bottom, click, down, escape, expect_screen, has_row, left, outline_after, press, right, row,
  selected_name, slipping_click, top, up,
}

test "COFINS is still selected after I cancel its move, and after I move it" {
  var app = example_app()
  expect_screen(edit app, "{row(4)}m{escape}i", [
    "COFINS no longer counts",
    "PIS 1,65% incl.",
    "Total 1.504,28 1.494,25",
  ])
  expect_screen(edit app, "u{left}i", ["COFINS no longer counts", "Total 1.251,51 1.243,29"])
}

test "undoing a move selects the row that I moved" {
  var app = example_app()
  expect_screen(edit app, "{bottom}m{down}\ru", ["Total 1.504,28"])
  expect app.cursor_row() == 7
}

// Three shared bases, an empty one, and a charge with two lines.
const crowded = "A 1 & B 2; .C 3 & D 4 & E 5; ..Goods; .F 6; .Discount; G 7 & H 8; .Goods; Freight"

test "whichever row I move, however and wherever, it stays selected, also after Esc or an undo" {
  set_time_limit(120s)
  var start = App.new(workbook_of(crowded)), moves: List<Text> = [left, right], made = 0
  _ = press(edit start, row(each(1..=12)))
  for key in ["m", "c"] {
    if key == "c" and start.selected_charge() is none { continue }
    for base in 0..=4 {
      for ending in ["\r", escape] { moves.push("{key}{row(base)}{ending}") }
    }
  }

  for keys in moves {
    var app = copy start

    // A row is still held if it can't go there.
    _ = press(edit app, keys + escape)
    expect selected_name(app) == selected_name(start)
    if app.book != start.book {
      made += 1
      _ = press(edit app, "{top}u")
    }

    expect app.book == start.book and app.cursor == start.cursor
  }

  expect made > 0
}

test "during a move, a click on & COFINS chooses its base" {
  var app = example_app()
  expect_screen(edit app, "{bottom}m{click(4)}\r", [
    "Moved Freight under PIS & COFINS.",
    "Total 1.504,28 1.552,10",
  ])
  expect_screen(edit app, "u", ["Total 1.504,28"])
  expect selected_name(app) == "Freight"
}

test "during a move, no click chooses a tax that's further down" {
  var app = example_app()
  expect_screen(edit app, "{bottom}tISS\r5\r{top}fInsurance\r10\r\r\rm{click(5)}", [
    "Not here: it's already there.",
  ])
  expect app.cursor is none
  expect_screen(edit app, "{click(4)}\r", [
    "Moved Insurance under PIS & COFINS.",
    "ISS 5,00 5,00",
    "Total 1.519,28 1.524,07",
  ])
}

test "from any base, a click chooses the clicked tax's base, and an arrow the next one" {
  set_time_limit(120s)

  // For each row of the crowded outline, the row at which its own base starts. A charge has none.
  base_rows: List<Size?> = [0, 1, 1, 3, 3, 3, none, 7, none, 9, 9, none, none]
  bases: List<Size> = [0, 1, 3, 7, 9]
  from = each(0..bases.size)
  var start = App.new(workbook_of(crowded))
  _ = press(edit start, "{bottom}{each("m", "c")}{row(from)}")

  var choices: List<(Text, Size)> = [
    (up, bases[max(from - 1, 0)]),
    (down, bases[min(from + 1, bases.size - 1)]),
  ]
  for at, base in base_rows {
    for column in [2, 10, 38] { choices.push((click(at, column), base else bases[from])) }
    choices.push((click(at, with_ctrl: true), base else bases[from]))
    choices.push((slipping_click(at), base else bases[from]))
  }

  for (keys, chosen) in choices {
    var app = copy start
    _ = press(edit app, keys)
    expect app == App { ..start, cursor: start.rows()[chosen] }
  }
}

test "a click chooses the tax that's shown there, when the outline has scrolled" {
  var app = App.new(workbook_of(crowded))
  screen = press(edit app, "{row(11)}m", (80, 14))
  expect screen.lines()[2].contains("& E 5%")
  expect press(edit app, click(0), (80, 14)).contains("Move Goods under C & D & E?")
}

test "moving freight recalculates every invoice beside the previous arrangement" {
  screen = screen_after("{down.repeat(7)}{right}")
  expect screen.contains("Moved Freight under IPI.")
  expect has_row(screen, "IPI 127,66 137,66 +10,00")
  expect has_row(screen, "Total 1.504,28 1.514,28 +10,00")
  expect has_row(screen, "Pallet 69.898,09 70.112,09 +214,00")
}

test "the arrows nest a line and take it out" {
  expect outline_after(nested, "{down.repeat(4)}{right}")
    == "A 10; .B 20 in; ..Goods; ..Discount; Freight"
  expect outline_after(nested, "{down.repeat(3)}{left}{left}")
    == "A 10; .B 20 in; .Discount; Goods; Freight"
}

test "a long move is previewed, and then compared with where it started" {
  var app = App.new(workbook_of(nested))
  preview = press(edit app, "{down.repeat(5)}m{down}{down}{down}")
  expect preview.contains("Move Freight under B?") and has_row(preview, "Total 1.420,00 1.457,50")
  expect sketch_of(app.outline()) == nested

  expect has_row(press(edit app, "\r"), "Total 1.420,00 1.457,50 +37,50")
  expect app.book.states[0].previous.map(sketch_of) == nested
}

test "a move can be canceled, or can go back up" {
  expect outline_after(nested, "{down.repeat(5)}m{down}{escape}") == nested
  expect outline_after(nested, "{down.repeat(3)}m{up}{up}\r")
    == "A 10; .B 20 in; .Discount; Goods; Freight"
}

test "a charge that's counted again is billed once, and its extra line can be removed" {
  var app = App.new(workbook_of("A 10; .Goods; B 5; Freight; Discount"))
  screen = press(edit app, "{down.repeat(2)}c{down}\r")
  expect screen.contains("Goods (again)") and has_row(screen, "Total 1.150,00 1.200,00 +50,00")
  _ = press(edit app, "x")
  expect sketch_of(app.outline()) == "A 10; .Goods; B 5; Freight; Discount"
}

test "c asks before it counts Freight again, and x takes that line away without asking" {
  var app = example_app()
  asked = press(edit app, "{bottom}c{down}", (80, 28))
  expect asked.contains("Also count Freight under IPI?")
    and has_row(asked, "Total 1.504,28 1.514,28")
  expect press(edit app, "\r", (80, 28)).contains("Also counted Freight under IPI.")

  removed = press(edit app, "x", (80, 28))
  expect removed.contains("Removed one of the lines for Freight.") and app.question is none
  expect has_row(removed, "Total 1.514,28 1.504,28")
}
