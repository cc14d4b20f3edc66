// What the calculation's claims come to for a workbook's own charges. Nothing here runs.
import ../invoice { Invoice }
import ../names { Name }
import ../outline { Line, Outline, holds_charge }
import ../steps { Item }
import ../workbook { Workbook, lists_just }

spec fn is_arrangement_in(book: Workbook, arrangement: Outline) -> Bool {
  any state in book.states {
    state.outline == arrangement or state.previous == arrangement
  }
}

// However many lines a charge has in an outline, present or previous, it has one on the invoice.
pub proof fn each_charge_is_billed_once(
  book: Workbook,
  arrangement: Outline,
  sample: Size,
  name: Name,
) {
  require is_arrangement_in(book, arrangement) and sample < book.samples.size
  claim if Invoice.of(arrangement, book.items(sample)) returns billed {
    billed.lines.count(line => line.subject == :charge(name))
      == if arrangement.lines.any(line => line.entry == :charge(name)) { 1 } else { 0 }
  }

  if Invoice.of(arrangement, book.items(sample)) returns billed {
    items = book.items(sample)
    one_item_for_each_charge(book, sample, name)
    prove lists_just(arrangement, book.charges)
    prove billed.lines[..items.size].count(line => line.subject == :charge(name))
      == items.count(item => item.name == name)
    prove billed.lines[items.size..].count(line => line.subject == :charge(name)) == 0
  }
}

// However many lines a charge has under a tax, it counts once in that tax's base.
pub proof fn each_charge_is_taxed_once(
  book: Workbook,
  arrangement: Outline,
  sample: Size,
  name: Name,
  tax: Size,
) {
  require is_arrangement_in(book, arrangement) and sample < book.samples.size
  require tax < arrangement.lines.size
  claim if Invoice.of(arrangement, book.items(sample)) returns billed {
    billed.steps[tax].items.count(item => item.name == name)
      == if holds_charge(arrangement.lines, tax, name) { 1 } else { 0 }
  }

  if Invoice.of(arrangement, book.items(sample)) succeeds {
    one_item_for_each_charge(book, sample, name)
    prove lists_just(arrangement, book.charges)
    count_in_base(book.items(sample), arrangement.lines, tax, name)
  }
}

proof fn one_item_for_each_charge(book: Workbook, sample: Size, name: Name) {
  require sample < book.samples.size
  claim if book.items(sample) returns items {
    items.count(item => item.name == name)
      == if book.charges.any(charge => charge.name == name) { 1 } else { 0 }
  }
}

proof fn count_in_base(items: [Item], lines: [Line], tax: Size, name: Name) {
  claim items.filter(item => holds_charge(lines, tax, item.name)).count(item => item.name == name)
    == if holds_charge(lines, tax, name) { items.count(item => item.name == name) } else { 0 }
}
