// Keeps apart the names of an invoice's lines: its charges, its taxes, and those that it adds
// itself. This is a rule of the forms and not of a Workbook, since a file that breaks it still
// opens.
import unicode { name_key }
import ./invoice { OwnLine }
import ./names { Name }
import ./outline { Outline }
import ./workbook { Workbook }

// What already has a name.
pub type Clash =
  | own_line(OwnLine)
  | charge(Name)
  | tax(name: Name, state: Name)
  | previous_tax(name: Name, state: Name)

pub Clash is Shown {
  fn text(self) -> Text {
    match self {
      :own_line(line) => "\"{line.title}\" is one of an invoice's own lines"
      :charge(name) => "{name} is a charge"
      :tax(name, state) => "{name} is a tax in {state}"
      :previous_tax(name, state) => "{name} is a tax in {state}'s previous arrangement"
    }
  }
}

// Here and below, `key` is a name's `name_key`, which is in lower case. These are spelled apart
// from OwnLine's titles on purpose, so that the claims check those.
pub spec fn is_reserved(key: Str) -> Bool {
  key == "total" or key == "= total" or key == "rounding difference"
}

pub spec fn is_charge(book: Workbook, key: Str) -> Bool {
  any charge in book.charges { name_key(charge.name) == key }
}

pub spec fn has_tax(arrangement: Outline, key: Str) -> Bool {
  any line in arrangement.lines {
    any tax in line.taxes() { name_key(tax.name) == key }
  }
}

pub spec fn is_tax(book: Workbook, key: Str) -> Bool {
  any state in book.states {
    has_tax(state.outline, key) or (state.previous is some(previous) and has_tax(previous, key))
  }
}

// Whether lines of two kinds go by this name.
pub spec fn is_ambiguous(book: Workbook, key: Str) -> Bool {
  (is_charge(book, key) and is_tax(book, key))
    or (is_reserved(key) and (is_charge(book, key) or is_tax(book, key)))
}

pub spec fn keeps_names_apart(before: Workbook, after: Workbook) -> Bool {
  every key: Text {
    if is_ambiguous(after, key) { is_ambiguous(before, key) }
  }
}

pub spec fn has_no_new_tax(before: Workbook, after: Workbook) -> Bool {
  every key: Text {
    if is_tax(after, key) { is_tax(before, key) }
  }
}

pub fn check_charge_name(book: Workbook, name: Name) {
  spec wanted = name_key(name)
  claim fails == (is_reserved(wanted) or is_tax(book, wanted))

  // The reason is a true one, and a previous arrangement is only named if no present one would do.
  claim if fails Clash.own_line(_) { is_reserved(wanted) }
  claim if fails Clash.tax(_, owner) {
    any state in book.states { state.name == owner and has_tax(state.outline, wanted) }
  }

  claim if fails Clash.previous_tax(_, owner) {
    (every state in book.states { not has_tax(state.outline, wanted) })
      and any state in book.states {
        state.name == owner and state.previous is some(previous) and has_tax(previous, wanted)
      }
  }

  key = name_key(name)
  if own_line(key) is some(line) { fail Clash.own_line(line) }
  for state in book.states {
    if find_tax(state.outline, key) is some(tax) { fail Clash.tax(tax, state.name) }
  }

  for state in book.states {
    if state.previous is some(previous) and find_tax(previous, key) is some(tax) {
      fail Clash.previous_tax(tax, state.name)
    }
  }
}

pub fn check_tax_name(book: Workbook, name: Name) {
  spec wanted = name_key(name)
  claim fails == (is_reserved(wanted) or is_charge(book, wanted))
  claim if fails Clash.own_line(_) { is_reserved(wanted) }
  claim if fails Clash.charge(_) { is_charge(book, wanted) }

  key = name_key(name)
  if own_line(key) is some(line) { fail Clash.own_line(line) }
  for charge in book.charges {
    if name_key(charge.name) == key { fail Clash.charge(charge.name) }
  }
}

const own_keys: List<Text> = OwnLine.all.map(line => name_key(line.title))

fn own_line(key: Str) -> OwnLine? { OwnLine.all[try own_keys.find_where(own => own == key)] }

fn find_tax(arrangement: Outline, key: Str) -> Name? {
  claim (result is not none) == has_tax(arrangement, key)

  for line in arrangement.lines {
    for tax in line.taxes() {
      if name_key(tax.name) == key { return tax.name }
    }
  }

  none
}
