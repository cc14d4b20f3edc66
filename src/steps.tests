import ./numbers { show_exact }
import ./sketch { outline_of }

const items = [
  Item { name: "Goods", centavos: 1000_00 },
  Item { name: "Freight", centavos: 100_00 },
  Item { name: "Discount", centavos: -50_00 },
]

// Returns each tax with its amount and its base.
fn taxes(sketch: Str) -> List<Text> {
  steps_for(outline_of(sketch), items).flat_map(
    step => step.levies.map(
      levy => "{levy.tax.name} {show_exact(levy.amount)} of {show_exact(levy.base)}"
    )
  )
}

test "nesting decides what is taxed" {
  expect taxes("IPI 10; .Goods; Freight; Discount") == ["IPI 100,00 of 1.000,00"]
  expect taxes("IPI 10; .Goods; .Freight; Discount") == ["IPI 110,00 of 1.100,00"]
  expect taxes("IPI 10; .Goods; .Freight; .Discount") == ["IPI 105,00 of 1.050,00"]
  expect taxes("IPI 10; Goods") == ["IPI 0,00 of 0,00"]
}

test "a tax counts toward the taxes that it's under, and not those beside it" {
  expect taxes("A 10; .B 20; ..Goods") == ["A 120,00 of 1.200,00", "B 200,00 of 1.000,00"]
  expect taxes("A 10; .Goods; B 20; .Goods") == ["A 100,00 of 1.000,00", "B 200,00 of 1.000,00"]
}

test "a self-inclusive tax is its rate of the total that includes it" {
  expect taxes("ICMS 20 in; .Goods") == ["ICMS 250,00 of 1.250,00"]
  expect taxes("ICMS 18 in; .Goods") == ["ICMS 219,51 of 1.219,512195…"]
}

test "taxes that share a base are solved together" {
  expect taxes("A 15 in & B 5 in & C 10; .Goods")
    == ["A 187,50 of 1.250,00", "B 62,50 of 1.250,00", "C 125,00 of 1.250,00"]
}

test "a charge counts once in a base, however many lines it has there" {
  expect taxes("A 10; .Goods; .B 20; ..Goods")[0] == "A 120,00 of 1.200,00"
}

test "only a marked tax is rounded before it goes into another base" {
  expect taxes("A 50; .B 18 in; ..Goods")[0] == "A 609,76 of 1.219,51"
  expect taxes("A 50 exact; .B 18 in exact; ..Goods")[0] == "A 609,756097… of 1.219,512195…"
}

test "each mark treats half a centavo in its own way" {
  expect taxes("A 0,025 & B 0,025 half_even & C 0,035 down & D 0,025 exact; .Freight")
    == ["A 0,03 of 100,00", "B 0,02 of 100,00", "C 0,03 of 100,00", "D 0,025 of 100,00"]
}

test "a base is the whole with the tax's own margin and reduction, and isn't rounded" {
  expect taxes("A 10 +40 & B 10 -25 & C 10 +40 -25 & D 10; .Goods")
    == ["A 140,00 of 1.400,00", "B 75,00 of 750,00", "C 105,00 of 1.050,00", "D 100,00 of 1.000,00"]
  expect taxes("A 1000 +0,004; .Freight") == ["A 1.000,04 of 100,004"]
  expect taxes("A 250 in -100; .Goods") == ["A 0,00 of 0,00"]
}

test "a self-inclusive tax is in the whole, and its margin isn't in another tax's base" {
  expect taxes("C 10; .A 20 in +100 -50 & B 10; ..Goods")
    == ["C 137,50 of 1.375,00", "A 250,00 of 1.250,00", "B 125,00 of 1.250,00"]
  expect taxes("C 10; .A 10 in +100; ..Goods") == ["C 125,00 of 1.250,00", "A 250,00 of 2.500,00"]
}

test "a deducted tax counts as it's marked, and stays in the base" {
  expect taxes("A 50 <B exact; .B 18 in; ..Goods")
    == ["A 390,245 of 1.219,51", "B 219,51 of 1.219,512195…"]
  expect taxes("A 50 <b exact; .B 18 in exact; ..Goods")[0] == "A 390,243902… of 1.219,512195…"
}

test "a tax is rounded only after its deduction, and is never below zero" {
  expect taxes("A 0,008 <B; .B 0,004 exact; ..Freight")[0] == "A 0,00 of 100,004"
  expect taxes("A 1 <B; .B 10; ..Goods")[0] == "A 0,00 of 1.100,00"
}

test "a self-inclusive tax counts in its whole after its deduction" {
  expect taxes("A 20 in <B; .B 10; ..Goods")[0] == "A 150,00 of 1.250,00"
  expect taxes("A 5 in <B & C 12 in; .B 10; ..Goods")[..2]
    == ["A 0,00 of 1.250,00", "C 150,00 of 1.250,00"]
}

test "each tax that rises above zero can lift another" {
  expect taxes("A 20 in & B 20 in <X & C 20 in <Y; .X 40 & Y 47; ..Goods")[..3]
    == ["A 500,00 of 2.500,00", "B 100,00 of 2.500,00", "C 30,00 of 2.500,00"]
}

type Percentage = Int where 0 <= it <= 24
data Drawn { rate: Percentage, deducted_rate: Percentage }

test "a whole is always found, and has just its taxes in it" (drawn: [Drawn; 4]) {
  var outer = List<Text>(), inner = List<Text>()
  for at, tax in drawn {
    outer.push("A{at} {tax.rate} in <B{at}")
    inner.push("B{at} {3 * tax.deducted_rate}")
  }

  charge = each("; ..Goods", "; ..Discount", "; ..Freight; .Discount", "")
  step = steps_for(outline_of("{outer.join(" & ")}; .{inner.join(" & ")}{charge}"), items)[0]
  expect step.whole == fraction.sum(step.levies.map(levy => levy.exact)).plus(step.nested)
}
