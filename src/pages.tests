// Scrolling the pages sideways.
import ./saved
import ./typing { bottom, down, has_row, left, press, right, row }

const example: [u8] = embed "../examples/two-states.json"

test "seven states scroll one at a time, beside the rows' names" {
  size = (each(80, 60), 28)
  var app = App.new(saved.decode(example))
  screen = press(edit app, "sPará\rsAcre\rsGoiás\rsCeará\rsPiauí\rv{right}", size)
  for cells in [
    "R$ Bahia",
    "Discount -50,00",
    "IPI 147,98",
    "Total 1.627,77",
    "against Piauí +123,49",
  ] {
    expect has_row(screen, cells)
  }

  expect screen.contains("← 1 more") and screen.contains("more →")

  last = press(edit app, right.repeat(9), size)
  expect has_row(last, "Ceará Piauí │") and has_row(last, "1.504,28 │")
  expect not last.contains("more →")
  expect has_row(press(edit app, left.repeat(6), size), "R$ São Paulo Bahia")
}

test "a narrow worked page marks the amounts that it cuts at the left" {
  var app = App.new(saved.decode(example))
  whole = press(edit app, "{bottom}m{down}{down}\r]w", (60, 28))
  expect has_row(whole, "Goods 48.250,90") and has_row(whole, "Discount -2.412,55")

  // This page fits in 60 columns, so it only scrolls once a name is longer.
  expect press(edit app, right, (60, 28)) == whole
  cut = press(edit app, "q{row(1)}\rImposto sobre Produtos Industrializados\r\rw{right}", (60, 28))
  expect cut.contains("│…66… (exactly 11612382/3025)")
}
