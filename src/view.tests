// A Session runs the view with no terminal.
import ./saved

const example: [u8] = embed "../examples/two-states.json"
const down = "\x1b[B"

fn example_app() -> App { App.new(saved.decode(example)) }

// Types the keys, and returns the text on the screen.
fn press(edit app: App, keys: Str) -> Text {
  var session = ui.Session.new((80, 24))
  session.send_keys(keys, uses_alt: false)
  session.render((edit provider) => with ui.View = edit provider { show(edit app) }).text()
}

fn screen_after(keys: Str) -> Text {
  var app = example_app()
  press(edit app, keys)
}

test "the screen has the outline, one invoice's lines, and every invoice's total" {
  screen = screen_after("")
  expect screen.contains("│ │ │ & COFINS 7,6% incl. ≈") and screen.contains("│ │ │ │ Goods")
  expect screen.contains("229,79") and screen.contains("1.504,28") and screen.contains("Collected")
}

test "the selected row is explained in words" {
  expect screen_after(down.repeat(2))
    .contains("ICMS is 18% of Goods, Discount, PIS, COFINS, ICMS; rounded half up.")
  expect screen_after(down.repeat(5))
    .contains("Goods (price) is in the base of IPI, ICMS, PIS, COFINS,")
  expect screen_after(down.repeat(7)).contains("Freight (freight) is in no tax's base")
}

test "keys turn to the other states and invoices, and wrap around" {
  expect screen_after(each("\t", "\x1b[Z")).contains("1.627,77")
  expect screen_after("\t\t") == screen_after("")
  expect screen_after(each("]", "[[")).contains("48.250,90")
}
