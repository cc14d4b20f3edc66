// An outline of charges and taxes. A tax starts from a whole, which is what's nested under it and
// the self-inclusive taxes on its line. Its base is that whole, after any margin and reduction.
import big { Integer }
import ./names { Name, are_distinct, first_repeat, is_same_name }
import ./numbers { Rate, Reduction, full_share, show_rate, show_share, full_rate, full_share_units }

// Whether a tax is a marked step, at which its amount is rounded to a centavo.
pub table Mark | rounding: Round? | title: Str {
  half_up      | :half_up         | "half up"
  half_even    | :half_even       | "half even"
  down         | :down            | "down"
  exact        | none             | "exact"
}

pub data Tax {
  name: Name,
  rate: Rate,
  is_self_inclusive: Bool = false,
  mark: Mark = :half_up,
  // The tax's base is the whole that it starts from × (100% + margin) × (100% - reduction).
  margin: Rate? = none,
  reduction: Reduction? = none,
  // The tax that this one deducts.
  less: Name? = none,
}

pub fn Tax.has_own_base(self) -> Bool { @margin is not none or @reduction is not none }

pub fn Tax.deducts(self, name: Str) -> Bool { @less is some(own) and is_same_name(own, name) }

// Lists the margin, the reduction and the deduction in words, if any is set.
pub fn Tax.settings(self) -> Text? {
  var parts = List<Text>()
  if @margin is some(margin) { parts.push("margin {show_rate(margin)}") }
  if @reduction is some(reduction) { parts.push("reduction {show_rate(reduction)}") }
  if @less is some(name) { parts.push("less {name}") }
  if parts.is_empty() { none } else { parts.join(", ") }
}

// (100% + margin) × (100% - reduction), each in a Rate's units.
pub spec fn Tax.base_units(self) -> Int {
  (full_rate + (@margin?.units else 0)) * (full_rate - (@reduction?.units else 0))
}

pub spec fn Tax.share_units(self) -> Int { @rate.units * @base_units() }

// Returns the tax's rate as a share of its whole, which is how it counts toward the 100% limit.
pub fn Tax.share(self) -> Integer {
  claim result.value() == @share_units()

  Integer.from_int(full_rate)
    .add_int(@margin?.units else 0)
    .mul_int(full_rate - (@reduction?.units else 0))
    .mul_int(@rate.units)
}

// The taxes that share one base.
pub type Taxes = List<Tax> where it.size > 0

// A charge is known by its name, and may have several lines.
pub type Entry = charge(Name) | taxes(Taxes)

// The lines that are nested under a line are the deeper ones that directly follow it.
pub data Line { depth: Size, entry: Entry }

pub type Refusal =
  | reaches_100_percent(List<Tax>)
  | repeated_tax(Name)
  | under_no_tax
  | deducts_outside(tax: Name, deducted: Name)
  | deducted_twice(deducted: Name, by: List<Tax>)

pub Refusal is Shown {
  fn text(self) -> Text {
    match self {
      :reaches_100_percent(taxes) => {
        rates = taxes.map(tax => "{tax.name} {show_share(tax.share())}").join(" + ")
        "self-inclusive rates must stay under 100% of the amount, and {rates} wouldn't"
      }
      :repeated_tax(name) => "there would be two taxes called {name}"
      :under_no_tax => "a line can only be nested under a tax"
      :deducts_outside(tax, deducted) =>
        "{tax} can deduct {deducted} only while that's a tax nested under it"
      :deducted_twice(deducted, taxes) =>
        "only one of {taxes.map(tax => Text(tax.name)).join(" and ")} can deduct {deducted}"
    }
  }
}

pub type Outline { pub readonly lines: List<Line> }
  claim is_well_nested(@lines)
  claim are_distinct(tax_names(@lines))

  // A tax is deducted at most once, and only by a tax that it's nested under.
  claim are_distinct(deducted_names(@lines)) and deducts_only_nested(@lines)

  // Every base leaves something for what's nested under it.
  claim every line in @lines { inclusive_units(line.taxes()) < full_share_units() }

  // So do all the bases that one charge is in, taken together.
  claim every line in @lines {
    if line.entry is :charge(name) {
      inclusive_units_over(@lines, name, @lines.size) < full_share_units()
    }
  }

// Whether every line is at the top of the outline, or one level under a tax.
pub spec fn is_well_nested(lines: [Line]) -> Bool {
  every at, line in lines { line.depth <= max_depth_at(lines, at) }
}

pub spec fn max_depth_at(lines: [Line], at: Int) -> Int {
  above = lines.get(at - 1) else return 0
  if above.entry is :taxes(_) { above.depth + 1 } else { above.depth }
}

pub spec fn tax_names(lines: [Line]) -> List<Name> {
  lines.flat_map(line => copy line.taxes()).map(tax => tax.name)
}

pub spec fn deducted_names(lines: [Line]) -> List<Name> {
  lines.flat_map(line => copy line.taxes()).filter_map(tax => tax.less)
}

pub spec fn deducts_only_nested(lines: [Line]) -> Bool {
  every at, line in lines {
    every tax in line.taxes() {
      if tax.less is some(deducted) { holds_tax(lines, at, deducted) }
    }
  }
}

// Whether self-inclusive rates reach 100% on one base, or over one charge.
pub spec fn reaches_100_percent(lines: [Line]) -> Bool {
  any line in lines {
    inclusive_units(line.taxes()) >= full_share_units()
      or (line.entry is :charge(name)
        and inclusive_units_over(lines, name, lines.size) >= full_share_units())
  }
}

// The sum of the self-inclusive rates among `taxes`, as shares.
pub spec fn inclusive_units(taxes: [Tax]) -> Int {
  taxes.sum(tax => if tax.is_self_inclusive { tax.share_units() } else { 0 })
}

// Whether the line at `inner` is nested under the one at `outer`, at any depth.
pub spec fn is_under(lines: [Line], inner: Int, outer: Int) -> Bool {
  0 <= outer < inner < lines.size
    and every between in outer + 1..=inner { lines[between].depth > lines[outer].depth }
}

// Whether this charge is nested under the line at `outer`.
pub spec fn holds_charge(lines: [Line], outer: Int, charge: Str) -> Bool {
  any inner in 0..lines.size {
    is_under(lines, inner, outer) and lines[inner].is_charge(charge)
  }
}

// Whether this tax is nested under the line at `outer`.
pub spec fn holds_tax(lines: [Line], outer: Int, name: Name) -> Bool {
  any inner in 0..lines.size { is_under(lines, inner, outer) and lines[inner].has_tax(name) }
}

// The sum of the self-inclusive rates that apply to this charge, among the first `count` lines.
pub spec fn inclusive_units_over(lines: [Line], charge: Str, count: Int) -> Int {
  if not 0 < count <= lines.size { return 0 }
  at = count - 1
  here = if holds_charge(lines, at, charge) { inclusive_units(lines[at].taxes()) } else { 0 }
  inclusive_units_over(lines, charge, at) + here
}

pub fn Line.taxes(self) -> [Tax] {
  match @entry {
    :charge(_) => []
    :taxes(taxes) => taxes
  }
}

pub fn Line.is_charge(self, name: Str) -> Bool { @entry is :charge(own) and own == name }

pub fn Line.has_tax(self, name: Str) -> Bool { @taxes().any(tax => is_same_name(tax.name, name)) }

// Every outline is made here, so every change and every file goes through these rules.
pub fn Outline.of(take lines: List<Line>) -> Outline {
  claim if succeeds { result.lines == old lines }
  claim succeeds
    == (is_well_nested(old lines)
      and are_distinct(tax_names(old lines))
      and deducts_only_nested(old lines)
      and are_distinct(deducted_names(old lines))
      and not reaches_100_percent(old lines))

  // The reason that's given is a true one.
  claim if fails Refusal.under_no_tax { not is_well_nested(old lines) }
  claim if fails Refusal.repeated_tax(_) { not are_distinct(tax_names(old lines)) }
  claim if fails Refusal.deducts_outside(_, _) { not deducts_only_nested(old lines) }
  claim if fails Refusal.deducted_twice(_, _) { not are_distinct(deducted_names(old lines)) }
  claim if fails Refusal.reaches_100_percent(_) { reaches_100_percent(old lines) }

  var max_depth = 0
  for at, line in lines {
    invariant max_depth == max_depth_at(lines, at)

    if line.depth > max_depth { fail Refusal.under_no_tax }
    max_depth = if line.entry is :taxes(_) { line.depth + 1 } else { line.depth }
  }

  if first_repeat(taxes_in(lines).map(tax => tax.name)) is some(name) {
    fail Refusal.repeated_tax(name)
  }

  check_deductions(lines)
  check_rates(lines)
  Outline { lines }
}

fn check_deductions(lines: [Line]) {
  claim succeeds == (deducts_only_nested(lines) and are_distinct(deducted_names(lines)))
  claim if fails Refusal.deducts_outside(_, _) { not deducts_only_nested(lines) }
  claim if fails Refusal.deducted_twice(_, _) { not are_distinct(deducted_names(lines)) }
  claim succeeds or fails Refusal.deducts_outside(_, _) or fails Refusal.deducted_twice(_, _)

  for at, line in lines {
    for tax in line.taxes() {
      if tax.less is some(deducted) and not has_tax_under(lines, at, deducted) {
        fail Refusal.deducts_outside(tax.name, deducted)
      }
    }
  }

  taxes = taxes_in(lines)
  if first_repeat(taxes.filter_map(tax => tax.less)) is some(deducted) {
    fail Refusal.deducted_twice(deducted, taxes.filter(tax => tax.deducts(deducted)))
  }
}

fn check_rates(lines: [Line]) {
  claim fails == reaches_100_percent(lines)
  claim succeeds or fails Refusal.reaches_100_percent(_)

  for line in lines { _ = inclusive_rate(line.taxes()) }
  charges = charges_in(lines)
  for at, name in charges {
    invariant every done in charges[..at] {
      inclusive_units_over(lines, done, lines.size) < full_share_units()
    }

    _ = inclusive_rate(taxes_over(lines, name))
  }
}

// Adds up the self-inclusive rates, as shares, and refuses them if they reach 100%.
pub fn inclusive_rate(taxes: [Tax]) -> Integer {
  claim fails == (inclusive_units(taxes) >= full_share_units())
  claim if succeeds {
    result.value() == inclusive_units(taxes) and 0 <= result.value() < full_share_units()
  }

  var total = Integer.from_int(0)
  for tax in taxes {
    if tax.is_self_inclusive { total = total.add(tax.share()) }
  }

  if total.compare(full_share()) >= 0 {
    fail Refusal.reaches_100_percent(taxes.filter(tax => tax.is_self_inclusive))
  }

  total
}

// Returns the position after the last line that's nested under the one at `at`.
pub fn end_of(lines: [Line], at: Size) -> Size {
  require at < lines.size
  claim at < result <= lines.size
  claim every inner in 0..lines.size { is_under(lines, inner, at) == (at < inner < result) }

  var end = at + 1
  while end < lines.size and lines[end].depth > lines[at].depth { end += 1 }
  end
}

pub fn nested_under(lines: [Line], at: Size) -> [Line] {
  require at < lines.size

  lines[at + 1..end_of(lines, at)]
}

pub fn has_charge_under(lines: [Line], at: Size, charge: Str) -> Bool {
  require at < lines.size
  claim result == holds_charge(lines, at, charge)

  nested_under(lines, at).any(inner => inner.is_charge(charge))
}

fn has_tax_under(lines: [Line], at: Size, name: Name) -> Bool {
  require at < lines.size
  claim result == holds_tax(lines, at, name)

  nested_under(lines, at).any(inner => inner.has_tax(name))
}

pub fn taxes_in(lines: [Line]) -> List<Tax> { lines.flat_map(line => copy line.taxes()) }

// Whether any tax that goes by this name, in whatever case, is spelled just like it.
pub spec fn is_spelled_as_in(lines: [Line], name: Name) -> Bool {
  every line in lines {
    every tax in line.taxes() {
      if is_same_name(tax.name, name) { tax.name == name }
    }
  }
}

// Spells a tax's name as the outline does. One that no tax has is left for `Outline.of` to refuse.
pub fn spelling_in(lines: [Line], name: Name) -> Name {
  claim result == name or is_same_name(result, name)
  claim if are_distinct(tax_names(lines)) { is_spelled_as_in(lines, result) }

  taxes_in(lines).first_where(tax => is_same_name(tax.name, name))?.name else name
}

// Returns each charge once, however many lines it has.
pub fn charges_in(lines: [Line]) -> List<Name> {
  claim every line in lines {
    if line.entry is :charge(name) { result.has(name) }
  }

  claim every name in result { lines.any(line => line.is_charge(name)) }

  var found = Set<Name>()
  for line in lines {
    if line.entry is :charge(name) { found.add(name) }
  }

  found.keys()
}

// Returns the taxes that have this charge in their base.
pub fn taxes_over(lines: [Line], charge: Str) -> List<Tax> {
  claim inclusive_units(result) == inclusive_units_over(lines, charge, lines.size)

  var over = List<Tax>()
  for at, line in lines {
    if has_charge_under(lines, at, charge) { over.extend(line.taxes()) }
  }

  over
}
