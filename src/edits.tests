import ./sketch { outline_of, sketch_of }

const vat = Tax { name: "T", rate: 1 }

// Returns the outline, and the line that's selected in it.
fn shown(edited: Edited) -> (Text, Size?) { (sketch_of(edited.outline), edited.spot?.line) }

test "a charge moves into a base, out of one, and across" {
  before = outline_of("A 1; .B 1; ..Goods; ..Freight; .Discount; C 1")
  expect shown(move(before, 4, 1)) == ("A 1; .B 1; ..Goods; ..Freight; ..Discount; C 1", 4)
  expect shown(move(before, 2, 0)) == ("A 1; .B 1; ..Freight; .Goods; .Discount; C 1", 3)
  expect shown(move(before, 3, none)) == ("A 1; .B 1; ..Goods; .Discount; Freight; C 1", 4)
  expect shown(move(before, 3, 5)) == ("A 1; .B 1; ..Goods; .Discount; C 1; .Freight", 5)
}

test "a tax moves with its base, but not into it" {
  before = outline_of("C 1; A 1; .B 1; ..Goods")
  expect shown(move(before, 1, 0)) == ("C 1; .A 1; ..B 1; ...Goods", 1)
  expect move(before, 1, each(1, 2)) fails :into_itself
  expect move(before, 3, 2) fails :already_there
}

test "an edit that brings self-inclusive rates to 100% is refused" {
  before = outline_of("A 60 in; .Goods; B 40 in; .Freight")
  expect move(before, 2, 0) fails :reaches_100_percent(_)
  expect add_charge(before, "Goods", 2) fails :reaches_100_percent(_)
  expect join(outline_of("A 60 in; .B 40 in"), 0) fails :reaches_100_percent(_)
}

test "a charge can be added to a second base" {
  before = outline_of("A 1; .Goods; B 1")
  expect shown(add_charge(before, "Goods", 2)) == ("A 1; .Goods; B 1; .Goods", 3)
  expect add_charge(before, "Goods", 0) fails :already_there
}

test "a tax is added over one line or over all, and removing it undoes that" {
  before = outline_of("Goods; A 1; .Freight")
  expect shown(add_tax(before, vat, 1)) == ("Goods; T 1; .A 1; ..Freight", 1)
  expect shown(add_tax(before, vat, none)) == ("T 1; .Goods; .A 1; ..Freight", 0)
  at: Size = each(0..3)
  expect remove(add_tax(before, vat, at).outline, Spot { line: at }).outline == before
}

test "taxes join to share a base, and split again" {
  before = outline_of("A 1; .B 1 & C 1; ..Goods; Freight")
  joined = join(before, 0).outline
  expect sketch_of(joined) == "A 1 & B 1 & C 1; .Goods; Freight"
  expect split(joined, Spot { line: 0 }).outline == before
  expect sketch_of(replace_tax(joined, Spot { line: 0, tax: 1 }, vat).outline)
    == "A 1 & T 1 & C 1; .Goods; Freight"
}

test "joining never puts a charge in a base that it wasn't in" {
  expect join(outline_of(each("A 1; .B 1; .Goods", "A 1; .Goods", "A 1")), 0) fails :nothing_to_join
}

test "a charge is renamed or removed on all of its lines" {
  before = outline_of("A 1; .Goods; Goods; Freight")
  expect sketch_of(rename_charge(before, "Goods", "Bolts")) == "A 1; .Bolts; Bolts; Freight"
  expect sketch_of(without_charge(before, "Goods")) == "A 1; Freight"
}

test "a deducted tax can't leave the one that deducts it, which can itself be removed" {
  before = outline_of("A 1 <B; .B 1; ..Goods")
  expect move(before, 1, none) fails :deducts_outside("A", "B")
  expect remove(before, Spot { line: 1 }) fails :deducts_outside("A", "B")
  expect join(before, 0) fails :deducts_outside("A", "B")
  expect sketch_of(remove(before, Spot { line: 0 }).outline) == "B 1; .Goods"
}

test "a tax that's deducted is split and joined, and keeps its own settings" {
  before = outline_of("A 1 <B; .B 1 +2 -3 <D & C 1; ..D 1")
  apart = split(before, Spot { line: 1 }).outline
  expect sketch_of(apart) == "A 1 <B; .B 1 +2 -3 <D; ..C 1; ...D 1"
  expect join(apart, 1).outline == before
}

test "a deduction follows its tax's new name, and not that of a charge" {
  before = outline_of("A 1 <b; .B 1 <C; ..C 1; ..B")
  expect sketch_of(rename_tax(before, "B", "D")) == "A 1 <D; .D 1 <C; ..C 1; ..B"
  expect sketch_of(rename_charge(before, "B", "D")) == "A 1 <b; .B 1 <C; ..C 1; ..D"
  expect rename_tax(before, "B", each("a", "C")) fails :repeated_tax(_)
}

// Returns the outline once it has been matched to the first tax of `model`.
fn after_matching(sketch: Str, model: Str) -> Text {
  sketch_of(match_tax(outline_of(sketch), outline_of(model).lines[0].taxes()[0]))
}

test "a matched tax gains and loses every setting, and keeps its place and its spellings" {
  plain = "C 1; .D 1 & Icms 7; ..b 1; ...Goods; Freight"
  full = "C 1; .D 1 & Icms 18 in +40 -10 <b down; ..b 1; ...Goods; Freight"
  expect after_matching(plain, "ICMS 18 in +40 -10 <B down; .B 2") == full
  expect after_matching(full, "ICMS 7") == plain
  expect after_matching("A 1 <B; .B 1; .c 1", "A 1 <C; .C 1") == "A 1 <c; .B 1; .c 1"
}

test "matching leaves alone a tax that agrees, any other tax, and a charge of that name" {
  sketch = each("a 5 <b; .B 1", "B 1; .Goods", "C 1; .A")
  expect after_matching(sketch, "A 5 <B; .B 2") == sketch
}

test "a match is refused if it would break one of the outline's rules" {
  expect after_matching("A 1; .B 40 in; ..Goods", "A 60 in") fails :reaches_100_percent(_)
  expect after_matching(
    each("A 1", "A 1 & B 1", "B 1; .A 1", "A 1; .B"),
    "A 1 <B; .B 1",
  ) fails :deducts_outside("A", "B")
  expect after_matching("A 1; .C 1 <B; ..B 1", "A 1 <B; .B 1") fails :deducted_twice("B", _)
}
