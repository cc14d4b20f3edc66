// The outline's rows on the screen, and the words that describe the selected one.
import ./examples { screen_after }
import ./sketch { nested, workbook_of }
import ./typing { bottom, down, press, singly_spaced }

test "the selected row is explained in words" {
  expect screen_after(down.repeat(2))
    .contains("ICMS is 18% of Goods, Discount, PIS, COFINS, ICMS; rounded half up.")
  expect screen_after(down.repeat(5))
    .contains("Goods (price) is in the base of IPI, ICMS, PIS, COFINS,")
  expect screen_after(down.repeat(7)).contains("Freight (freight) is in no tax's base")
}

test "a deep line's name stays in sight" {
  var app = App.new(workbook_of(nested))
  for tax in 0..20 { _ = press(edit app, "tT{tax}\r1\r") }
  expect press(edit app, bottom).contains("22 │ Goods")
}

test "however long its names, a row shows that it has settings, and its description gives them" {
  (outer, inner) = ("a".repeat(40), "b".repeat(40))
  var app =
    App.new(workbook_of("{outer} 10 +40 -51,11 <{inner}; .{inner} 1; ..Goods; Freight; Discount"))
  size = (each(60, 80), 24)
  screen = press(edit app, "", size)
  expect screen.contains("│ *aaa") and screen.contains("│ bbb")
  expect singly_spaced(press(edit app, down, size))
    .contains("With margin 40%, reduction 51,11%, less {inner}:")
}
