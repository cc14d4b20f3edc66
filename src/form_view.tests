// How a form fits long names and large amounts on the screen.
import ./examples { example_app }
import ./typing { bottom, down, escape, has_row, press, top }
import ./workbook { Charge, Workbook }

test "a form tells long names apart" {
  var app = example_app()
  _ = press(
    edit app,
    "{bottom}\rFrete rodoviário municipal\r\r\r\rfFrete rodoviário interestadual\r\r\r\r",
  )
  screen = press(edit app, "N")
  expect has_row(screen, "│ Frete rodoviário municipal 100,00")
  expect has_row(screen, "│ Frete rodoviário interestadual 0,00")

  long_name = "Pedido de revenda para Feira de Santana"
  _ = press(edit app, escape)
  _ = press(edit app, "]N{long_name}\r\r\r\r\r")
  expect has_row(press(edit app, "{top}{down.repeat(5)}\r"), "│ {long_name} 48.250,90")
}

test "a form shows amounts whole, and from 80 columns, names of up to 40 columns" {
  set_time_limit(120s)
  (width, letters, columns) = (each(2, 18, 20, 38, 40), each("aé", "税"), each(60, 80, 81, 120))
  name = letters.repeat(width / 2)
  largest = "92.233.720.368.547.758,07"
  var app = App.new(Workbook.starter())
  _ = press(edit app, "N{name}\r\r\r\r{down}\r{name}\r{largest}\r")

  // With many fields, a scrollbar takes a column.
  for more in 0..each(0, 12) {
    charge = app.book.charges[1]
    app.add_charge(Charge { ..charge, name: "Part {more}" })
    app.set_sample(
      app.book.samples.size,
      "Order {more}",
      app.book.charges.map(other => other.amounts[0]),
    )
  }

  for (keys, amount) in [
    ("N", largest),
    ("n", largest),
    ("{top}{down}\r", largest),
    ("g", "0,00"),
  ] {
    screen = press(edit app, keys, (columns, 24))
    expect has_row(screen, if columns >= 80 { "│ {name} {amount} " } else { " {amount} " })
    app.form = none
  }
}
