import ./numbers { Rate, show_centavos }
import ./outline { Line, Mark, Tax }
import ./sketch { outline_of }

fn items_of(goods: Int, freight: Int, discount: Int) -> List<Item> {
  [
    Item { name: "Goods", centavos: goods },
    Item { name: "Freight", centavos: freight },
    Item { name: "Discount", centavos: -discount },
  ]
}

// Returns the lines after the three charges, and the total.
fn billed(sketch: Str, items: [Item]) -> Text {
  invoice = Invoice.of(outline_of(sketch), items)
  lines = invoice.lines[3..].map(line => "{line.subject.title()} {show_centavos(line.centavos)}")
  "{lines.join("; ")} = {show_centavos(invoice.total)}"
}

test "a charge in several bases is billed once" {
  expect billed("A 10; .Goods; .Freight; B 5; .Freight; Freight", items_of(1000_00, 100_00, 50_00))
    == "A 110,00; B 5,00 = 1.165,00"
}

test "marking the taxes changes the total, and a difference line keeps unmarked ones honest" {
  items = items_of(1_00, 0, 0)
  expect billed("A 0,4 & B 0,4; .Goods", items) == "A 0,00; B 0,00 = 1,00"
  expect billed("A 0,4 exact & B 0,4 exact; .Goods", items)
    == "A 0,00; B 0,00; Rounding difference 0,01 = 1,01"
  expect billed("A 0,5 exact & B 0,5 exact; .Goods", items)
    == "A 0,01; B 0,01; Rounding difference -0,01 = 1,01"
}

test "discounts that exceed a base or the invoice leave it with no total" {
  items = items_of(100, 0, 101)
  expect billed("A 10; .Goods; .Discount", items) fails :negative_base("A")
  expect billed("", items) fails :negative_total
  expect billed("A 10; .Goods; .Discount", items_of(100, 0, 100)) == "A 0,00 = 0,00"
}

test "there's no tax on a negative base, and the innermost one is blamed" {
  items = items_of(1000_00, 100_00, 50_00)
  expect billed("IPI 10; .Discount; Goods", items) fails :negative_base("IPI")
  expect billed("A 10; .Freight; .B 900; ..Discount; Goods", items) fails :negative_base("B")
}

test "a reduction of 100% doesn't excuse a negative sum" {
  expect billed("A 10 -100; .Discount; Goods", items_of(1000_00, 0, 50_00)) fails :negative_base(
    "A"
  )
}

test "the largest margin gives an exact total" {
  expect billed("A 100 +9223372036854,775807; .Goods", items_of(1_000_000_00, 0, 0))
    == "A 92.233.720.369.547.758,07 = 92.233.720.370.547.758,07"
}

test "taxes can make up for a discount that exceeds the charges" {
  expect billed("A 10; .B 50; ..Goods; .Discount", items_of(100, 0, 140)) == "A 0,01; B 0,50 = 0,11"
}

test "the largest amounts and the nearest rate give an exact total" {
  most = Int.max_value()
  expect billed("A 99,999999 in; .Goods; .Freight", items_of(most, most, 0))
    .ends_with("= 18.446.744.073.709.551.614.000.000,00")
}

type Depth = Int where 0 <= it <= 3
type Hundredths = Int where 0 <= it <= 2400
type Drawn = goods(Depth) | freight(Depth) | discount(Depth) | tax(Depth, Hundredths, Bool, Mark)

// Builds an outline from any list, by bringing a line up to the deepest level that it can have.
fn lines_from(drawn: [Drawn]) -> List<Line> {
  var lines = List<Line>(), max_depth = 0
  for at, choice in drawn {
    line = match choice {
      :goods(depth) => Line { depth, entry: :charge("Goods") }
      :freight(depth) => Line { depth, entry: :charge("Freight") }
      :discount(depth) => Line { depth, entry: :charge("Discount") }
      :tax(depth, hundredths, is_self_inclusive, mark) => {
        rate = Rate.units(hundredths * 10_000)
        Line { depth, entry: :taxes([Tax { name: "T{at}", rate, is_self_inclusive, mark }]) }
      }
    }

    depth = min(line.depth, max_depth)
    max_depth = if line.entry is :taxes(_) { depth + 1 } else { depth }
    lines.push(Line { ..line, depth })
  }

  lines
}

test "a difference is at most half a centavo for each unrounded tax and the total" (
  drawn: List<Drawn>,
  goods: u32,
  freight: u16,
) {
  // Few drawn outlines have enough unrounded taxes for a difference, so some get three more.
  more = sketch.lines_of(each("", "A 1,65 exact & B 7,6 exact & C 0,37 exact; .Goods; .Freight"))
  arrangement = Outline.of(lines_from(drawn.first_items(20)) + more) catch :reaches_100_percent(_) {
    return
  }

  invoice = Invoice.of(arrangement, items_of(goods, freight, 0))
  unrounded = outline.taxes_in(arrangement.lines).count(tax => tax.mark is :exact)
  if invoice.lines.first_where(line => line.subject is :difference)?.centavos is some(difference) {
    expect unrounded >= 2 and difference.abs().to_int() is some(size) and 2 * size <= unrounded + 1
  }
}
