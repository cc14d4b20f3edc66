import ./sketch { outline_of, sketch_of, workbook_of }

const taxed = "A 10; .Goods; .Freight; Discount"
const untaxed = "Goods; Freight; Discount"

// Returns the first state's outline, and its previous one.
fn outlines(book: Workbook) -> (Text, Text?) {
  (sketch_of(book.states[0].outline), book.states[0].previous.map(sketch_of))
}

test "the starter has no rates" { expect outlines(Workbook.starter()) == (untaxed, none) }

test "a change keeps the previous arrangement, and no change leaves it alone" {
  book = Workbook.starter().rearranged(0, outline_of(taxed))
  expect outlines(book) == (taxed, untaxed)
  expect book.rearranged(0, outline_of(taxed)) == book
}

test "an outline can't drop a charge or invent one" {
  arrangement = outline_of(each("Goods; Freight", "Goods; Freight; Discount; Tip"))
  expect Workbook.starter().rearranged(0, arrangement) fails Conflict.other_charges(_)
}

test "nor can a previous one" {
  previous =
    outline_of(each("Goods; Freight", "Goods; Freight; Discount; Tip", "goods; Freight; Discount"))
  state = State { name: "Bahia", outline: outline_of(untaxed), previous }
  expect Workbook.starter().with_state(1, state) fails Conflict.other_charges("Bahia")
}

test "a charge is added, renamed and removed in every arrangement" {
  before = Workbook.starter().rearranged(0, outline_of(taxed))
  added = before.with_charge(3, Charge { name: "Crate", kind: :price, amounts: [5] })
  expect outlines(added) == ("{taxed}; Crate", "{untaxed}; Crate")
  expect added.without_charge(3) == before

  renamed = before.with_charge(0, Charge { ..before.charges[0], name: "Bolts" })
  expect outlines(renamed) == ("A 10; .Bolts; .Freight; Discount", "Bolts; Freight; Discount")
}

test "each sample invoice has its own amounts" {
  book = Workbook.starter().with_sample(1, "Large", [9000, 0, 0.01])
  expect book.items(0).map(item => item.centavos) == [1000_00, 100_00, -50_00]
  expect book.items(1).map(item => item.centavos) == [9000_00, 0, -1]
  expect book.without_sample(0).items(0) == book.items(1)
}

test "the last state and the last sample invoice stay" {
  expect Workbook.starter().without_state(0) fails Conflict.none_left
  expect Workbook.starter().without_sample(0) fails Conflict.none_left
}

test "a name can't be used twice" {
  book = workbook_of(taxed)
  expect book.with_sample(1, "sample", [0, 0, 0]) fails Conflict.repeated(_)
  expect book.with_state(1, book.states[0]) fails Conflict.repeated(_)
  expect book.with_charge(each(0, 3), book.charges[1]) fails Conflict.repeated(_)
}

test "a charge that takes another's name is refused for that, and not for their rates" {
  book = workbook_of("A 60 in; .Goods; B 60 in; .Freight; Discount")
  expect book.with_charge(1, Charge { ..book.charges[1], name: "Goods" }) fails Conflict.repeated(
    "Goods"
  )
}

test "a charge is only ever refused for its name, in any outline" {
  sketches = [
    taxed,
    "A 60 in; .Goods; B 60 in; .Freight; C 60 in; .Discount",
    "A 50 in; .B 49 in; ..Goods; .C 49 in; ..Freight; ..Discount",
    "A 99 in; .Goods; .Freight; B 99 in; .Discount; Goods; C 99 in; .D 99 in",
  ]
  book = workbook_of(each(sketches)).rearranged(0, outline_of(each(sketches)))
  (at, name) = (each(0..=3), each("Goods", "Freight", "Discount", "goods", "A", "Bolts"))
  charge = Charge { name, kind: :price, amounts: [1] }
  owner = book.charges.find_where(other => other.name.equals_no_case_ascii(name))
  if owner is none or owner == at {
    expect book.with_charge(at, charge).charges[at] == charge
  } else {
    expect book.with_charge(at, charge) fails Conflict.repeated(_)
  }
}

// Returns a state whose tax A has this rate, and had a rate of 1% before.
fn state_with(name: Name, rate: Int) -> State {
  State {
    name,
    outline: outline_of("A {rate}; .B 50 in; ..Goods; Freight; Discount"),
    previous: outline_of("A 1; .Goods; Freight; Discount"),
  }
}

test "matching a tax gives a new previous arrangement only to the states that change" {
  lacking = State { ..state_with("Pará", 5), outline: outline_of(untaxed) }
  states = [state_with("Acre", 5), state_with("Bahia", 9), state_with("Ceará", 9), lacking]
  starter = Workbook.starter()
  book = Workbook.of(starter.samples, starter.charges, states)
  expect book.with_tax_matched(1, Tax { name: "A", rate: 9 })
    == book.with_state(0, State { ..state_with("Acre", 9), previous: states[0].outline })
}

test "a match is refused for the first state that can't take it" {
  book = workbook_of("A 50 in; .Goods; Freight; Discount")
    .with_state(1, State { name: "Acre", outline: outline_of(taxed) })
    .with_state(2, state_with("Bahia", 5))
    .with_state(3, state_with("Ceará", 5))
  expect book.with_tax_matched(
    0,
    book.states[0].outline.lines[0].taxes()[0],
  ) fails Conflict.in_state("Bahia", :reaches_100_percent(_))
}
