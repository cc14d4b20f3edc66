// How the invoice panels fit long invoices and large amounts on the screen.
import ./app { App }
import ./examples { example_after, screen_after }
import ./sketch { nested, workbook_of }
import ./typing { bottom, down, frame_after, has_row, press, right }

test "a long invoice keeps its total in sight, and a long form its refusal" {
  var app = App.new(workbook_of(nested))
  for part in 0..30 { _ = press(edit app, "gPart {part}\r1\r") }
  screen = press(edit app, "")
  expect has_row(screen, "Total 1.450,00")
    and has_row(screen, "B 250,00")
    and screen.contains(" more")

  screen_with_form = press(edit app, "n{"\r".repeat(34)}")
  expect screen_with_form.contains("it needs a name")
    and has_row(screen_with_form, "│ Part 29 1,00")
}

test "a large invoice doesn't cut off the changes on an ordinary terminal" {
  screen = screen_after("]N\r12.000.000\r900.000\r\r[{bottom}m{down}{down}")
  expect has_row(screen, "Total 1.504,28 1.538,43 +34,15")
  expect has_row(screen, "18.634.792,97 18.942.110,04 +307.317,07")
}

test "an amount is shown whole or not at all, and 80 columns show all that are under a billion" {
  (digits, columns, rate) = (each(1..=16), each(60, 72, 80, 100), each("0", "11", "900"))
  var app = App.new(workbook_of(nested))
  screen = press(edit app, "N\r{"7".repeat(digits)}\r\r0\r{down}\r\r{rate}\r", (columns, 24))
  pair = Pair.of(app.book.value, 0, 0)
  rows = pair.rows() + [pair.total_row("Sample")]
  amounts = rows.flat_map(row => row.in_columns(Column.all).cells)

  // Any other number in the panels is just digits, or a rate.
  for word in screen.lines()[1..20].join(" ").replace("│", " ").words() {
    if word[0] is '+' | '-' | '0'..='9' and word.to_int() is none and not word.has('%') {
      expect amounts.has(Text(word))
    }
  }

  fits = columns >= 80 and amounts.all(amount => amount.trim_prefix("+").size <= 14)
  for row in rows {
    all_cells = "{row.previous} {row.now} {row.change}"
    expect has_row(screen, if fits { all_cells.trim() } else { row.now })
  }
}

// Returns the first word of each stretch of yellow text.
fn yellow_titles(frame: tui.Frame) -> List<Text> {
  frame.runs()
    .flat_map(runs => runs.filter(run => run.style.color is :yellow))
    .filter_map(run => Text(try run.text.words().first()))
}

test "large amounts push out Previous and then Change, and the rows that changed stay yellow" {
  var app = example_after("{bottom}{right}")
  large = frame_after(edit app, "N\r12.000.000.000\r\r\r", (60, 28))
  expect has_row(large.text(), "R$ Now Change") and has_row(large.text(), "Total Now Change")
  expect has_row(large.text(), "Total 17.738.359.237,86 +10,00")
  expect not large.text().contains("Previous")
  expect yellow_titles(large) == ["IPI", "Total", "Small", "Pallet"]

  larger = frame_after(edit app, "N\r12.000.000.000.000.000\r\r\r", (60, 28))
  expect has_row(larger.text(), "Total 17.738.359.201.773.872,01│")
  expect has_row(larger.text(), "R$ Now│") and not larger.text().contains("Change ")
  expect yellow_titles(larger) == ["IPI", "Total", "Small", "Pallet"]
}
