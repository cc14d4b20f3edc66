// What's selected during a move, and after it.
import ./app { App }
import ./saved
import ./typing { bottom, down, escape, expect_screen, left, row }

const example: [u8] = embed "../examples/two-states.json"

test "COFINS is still selected after I cancel its move, and after I move it" {
  var app = App.new(saved.decode(example))
  expect_screen(edit app, "{row(4)}m{escape}i", [
    "COFINS no longer counts",
    "PIS 1,65% incl.",
    "Total 1.504,28 1.494,25",
  ])
  expect_screen(edit app, "u{left}i", ["COFINS no longer counts", "Total 1.251,51 1.243,29"])
}

test "undoing a move selects the row that I moved" {
  var app = App.new(saved.decode(example))
  expect_screen(edit app, "{bottom}m{down}\ru", ["Total 1.504,28"])
  expect app.cursor_row() == 7
}
