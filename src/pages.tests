// What the pages show, and how they scroll.
import ./comparison { across_states }
import ./examples { example_app, screen_after }
import ./sketch { workbook_of }
import ./typing {
  bottom, down, escape, expect_screen, has_row, left, press, right, row, singly_spaced,
}

test "seven states scroll one at a time, beside the rows' names" {
  size = (each(80, 60), 28)
  var app = example_app()
  screen = press(edit app, "sPará\rsAcre\rsGoiás\rsCeará\rsPiauí\rv{right}", size)
  for cells in [
    "R$ Bahia",
    "Discount -50,00",
    "IPI 147,98",
    "Total 1.627,77",
    "against Piauí +123,49",
  ] {
    expect has_row(screen, cells)
  }

  expect screen.contains("← 1 more") and screen.contains("more →")

  last = press(edit app, right.repeat(9), size)
  expect has_row(last, "Ceará Piauí │") and has_row(last, "1.504,28 │")
  expect not last.contains("more →")
  expect has_row(press(edit app, left.repeat(6), size), "R$ São Paulo Bahia")
}

test "a narrow worked page marks the amounts that it cuts at the left" {
  var app = example_app()
  uncut = press(edit app, "{bottom}m{down}{down}\r]w", (60, 28))
  expect has_row(uncut, "Goods 48.250,90") and has_row(uncut, "Discount -2.412,55")

  // This page fits in 60 columns, so it only scrolls once a name is longer.
  expect press(edit app, right, (60, 28)) == uncut
  cut = press(edit app, "q{row(1)}\rImposto sobre Produtos Industrializados\r\rw{right}", (60, 28))
  expect cut.contains("│…66… (exactly 11612382/3025)")
}

// Returns what's inside the page's borders, from the top.
fn rows_on(screen: Str) -> List<Text> {
  screen.lines().filter_map(line => Text(try (try line.strip_prefix("│")).strip_suffix("│")))
}

fn cells_of(line: Str) -> List<Text> {
  line.split_text("  ").map(cell => Text(cell.trim())).filter(cell => not cell.is_empty())
}

// Expects the table of all states to start at the state `first`, and returns how many it shows.
fn expect_states_from(app: App, screen: Str, first: Size, width: Int) -> Size {
  uncut = across_states(app.book.value, app.sample, app.state)
    .rows()
    .map(line => [line.title] + line.cells)
  widths = List.filled_by(uncut[0].size, at => width_of(uncut.map(cells => cells[at])))
  shown = rows_on(screen).map(cells_of)
  end = first + shown[0].size - 1
  needed = widths[0] + widths[first + 1..end + 1].sum(column => column + 2)
  expect end > first and (needed <= width or end == first + 1)
  expect end == app.book.states.size or needed + 2 + widths[end + 1] > width
  expect screen.contains("← {first} more") == (first > 0)
  expect screen.contains("{app.book.states.size - end} more →") == (end < app.book.states.size)

  for at, cells in uncut {
    expected =
      ([Text(cells[0].trim())] + cells[first + 1..end + 1]).filter(cell => not cell.is_empty())
    expect shown[at].size == expected.size
    for column, cell in shown[at] {
      if cell == expected[column] { continue }
      expect needed > width
        and cell.strip_suffix("…") is some(start)
        and expected[column].starts_with(start)

      // The rows' names give way first, and an amount only if it would leave them no room at all.
      expect column == 0 or shown[uncut.size - 1][0].ends_with("…")
      expect column == 0 or at == 0 or tui.display_width(expected[column]) + 3 > width
    }
  }

  end - first
}

fn expect_cuts_marked(lines: [Text], screen: Str) {
  rows = rows_on(screen)
  for at, line in lines {
    (uncut, shown) = (line.trim(), rows[at].trim())
    if shown == uncut { continue }
    middle = shown.trim_prefix("…").trim_suffix("…").trim()
    expect not uncut.is_empty() and uncut.contains(middle)
    expect shown.starts_with("…") or (shown.ends_with("…") and uncut.starts_with(middle))
    expect shown.ends_with("…") or uncut.ends_with(middle)
  }
}

type NameSize = Int where 0 <= it <= 30
type Digits = Int where 1 <= it <= 16
type Columns = Int where 25 <= it <= 130

test "however I scroll, an amount on a page is whole, absent or marked as cut" (
  state_sizes: List<NameSize>,
  tax_size: NameSize,
  is_wide: Bool,
  digits: Digits,
  columns: Columns,
) {
  set_time_limit(120s)
  letters = if is_wide { "税" } else { "aé" }
  var app = App.new(workbook_of("A 18 in; .Goods; .Discount; Freight"))
  _ = press(edit app, "N\r{"7".repeat(digits)}\r\r5\r{down}\rT{letters.repeat(tax_size)}\r7\r")
  for at, size in state_sizes.first_items(6) {
    _ = press(edit app, "sS{at}{letters.repeat(size)}\r\r\r{at + 10}\r")
  }

  // The borders and the scrollbar take three columns.
  size = (Int(columns), 60)
  width = columns - 3
  var screens: List<Text> = [press(edit app, "v", size)]
  for first in 0..app.book.states.size {
    if first + expect_states_from(app, screens[first], first, width) == app.book.states.size {
      break
    }

    screens.push(press(edit app, right, size))
  }

  expect press(edit app, right, size) == screens[screens.size - 1]
  for first in reverse 0..screens.size {
    expect press(edit app, left, size) == screens[max(first - 1, 0)]
  }

  for (page, lines) in [(Page.worked, worked_lines(app, width)), (Page.help, help_lines())] {
    app.open_page(page)
    for _ in 0..=width_of(lines) / 20 { expect_cuts_marked(lines, press(edit app, right, size)) }
  }
}

test "a line is marked even if all that it has lost is its first sign" {
  name = "A".repeat(each(14..=18))
  var app = App.new(workbook_of("{name} 18 in; .Goods; .Discount; Freight"))
  screen = press(edit app, "w{right}", (50, 60))
  expect app.sideways_steps == 1
  expect_cuts_marked(worked_lines(app, 47), screen)
}

test "the worked calculation scrolls, and follows the selected invoice" {
  expect screen_after("w").contains("Base = 950,00 ÷ (100% - 1,65% - 7,6%)")
  expect has_row(screen_after("w]{bottom}"), "= Total 69.898,09")
  expect screen_after("w{escape}") == screen_after("")
}

test "a wide screen has the previous calculation beside the new one" {
  var app = example_app()
  screen = press(edit app, "{down.repeat(7)}{right}w", (140, 60))
  expect has_row(screen, "PREVIOUS NOW") and has_row(screen, "= Total 1.504,28 = Total 1.514,28")
  expect screen.contains("IPI = 10% × 1.276,62") and screen.contains("IPI = 10% × 1.376,62")
}

test "the states are side by side, and scroll if there are many" {
  expect has_row(screen_after("v{bottom}"), "Total 1.504,28 1.627,77")
  many = "sAcre\rsPará\rsGoiás\rv"
  expect not screen_after(many).lines()[2].contains("Goiás")
  expect screen_after("{many}{right.repeat(9)}").lines()[2].contains("Goiás")
}

test "the help fits an ordinary terminal's width" {
  expect screen_after("?").contains("Arranging")
  expect width_of(help_lines()) <= 77
}

test "a state with no total has no amounts in the table of all states, and doesn't order its rows" {
  var app = example_app()
  expect press(edit app, "{row(5)}{left}", (80, 28)).contains("No total: the discounts under PIS")
  expect_screen(edit app, "", ["No total: the discounts under PIS exceed the", "rest of its base."])

  expect rows_on(press(edit app, "v", (80, 28))).map(singly_spaced).first_items(21) == [
    "R$ São Paulo Bahia",
    "Goods - 1.000,00",
    "Freight - 100,00",
    "Discount - -50,00",
    "IPI - 147,98",
    "rate 10%",
    "base 1.479,79",
    "ICMS - 303,36",
    "rate 20,5% incl.",
    "base 1.479,780645…",
    "FECP - 29,60",
    "rate 2% incl.",
    "base 1.479,780645…",
    "PIS - 17,27",
    "rate 1,65% incl.",
    "base 1.046,831955…",
    "COFINS - 79,56",
    "rate 7,6% incl.",
    "base 1.046,831955…",
    "Total no total 1.627,77",
    "against São Paulo",
  ]
}
