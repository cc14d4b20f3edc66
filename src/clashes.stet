// Keeps apart the names of an invoice's lines: its charges, its taxes, and those that it adds
// itself. This is a rule of the forms and not of a Workbook, since a file that breaks it still
// opens.
import unicode { name_key }
import ./outline { Outline }
import ./workbook { Workbook }

// Here and below, `key` is a name's `name_key`.
pub spec fn is_reserved(key: Str) -> Bool {
  key == name_key("Total") or key == name_key("= Total") or key == name_key("Rounding difference")
}

pub spec fn is_charge(book: Workbook, key: Str) -> Bool {
  any charge in book.charges { name_key(charge.name) == key }
}

pub spec fn has_tax(arrangement: Outline, key: Str) -> Bool {
  any line in arrangement.lines {
    any tax in line.taxes() { name_key(tax.name) == key }
  }
}

pub spec fn is_tax(book: Workbook, key: Str) -> Bool {
  any state in book.states {
    has_tax(state.outline, key) or (state.previous is some(previous) and has_tax(previous, key))
  }
}

// Whether lines of two kinds go by this name.
pub spec fn is_ambiguous(book: Workbook, key: Str) -> Bool {
  (is_charge(book, key) and is_tax(book, key))
    or (is_reserved(key) and (is_charge(book, key) or is_tax(book, key)))
}
