// Works out each tax from what's nested under it. All amounts are in centavos.
part proofs/steps

import big { Integer }
import ./fraction { Fraction, sum_bottom, sum_top }
import ./names { Name, is_same_name }
import ./numbers { Rate, Reduction, full_rate, full_share, full_share_units }
import ./outline { Line, Outline, Tax, holds_charge, inclusive_units }

// A charge on one invoice. A discount's amount is negative.
pub data Item { name: Name, centavos: Int }

// A tax on one invoice.
pub data Levy {
  tax: Tax,
  base: Fraction,
  deducted: Fraction,
  // Whether `deducted` is more than the tax's rate of its base.
  is_held_at_zero: Bool,
  exact: Fraction,
  // `exact`, after any rounding that the tax is marked for.
  amount: Fraction,
}

pub fn Levy.is_in_whole(self) -> Bool { @tax.is_self_inclusive and not @is_held_at_zero }

// The calculation for one base, which is one line of the outline. A charge's line has an empty
// step.
pub data Step {
  items: List<Item>,
  inner_levies: List<Levy>,
  // The sum of those items and levies.
  nested: Fraction,
  // That sum, with the self-inclusive taxes of this step.
  whole: Fraction,
  levies: List<Levy>,
}

pub fn amounts_of(items: [Item], levies: [Levy]) -> List<Fraction> {
  // Other claims add these up, so this one says that nothing is left out, changed or repeated.
  claim result.size == items.size + levies.size
  claim every at, item in items { result[at].equals(item.centavos, 1) }
  claim every at, levy in levies { result[items.size + at] == levy.amount }

  items.map(item => Fraction.from_integer(Integer.from_int(item.centavos)))
    + levies.map(levy => levy.amount)
}

// Whether none of these taxes pays the customer.
pub spec fn has_no_refund(levies: [Levy]) -> Bool {
  every levy in levies { levy.amount.top() >= 0 }
}

pub fn sum_of(items: [Item], levies: [Levy]) -> Fraction {
  claim result.is_sum_of(amounts_of(items, levies))
  claim if items.sum(item => item.centavos) >= 0 and has_no_refund(levies) { result.top() >= 0 }

  amounts = amounts_of(items, levies)
  spec floors = items.map(item => item.centavos) + levies.map(_ => 0)
  prove if has_no_refund(levies) { sum_top(amounts) >= floors.sum() * sum_bottom(amounts) } by {
    fraction.sum_is_at_least(amounts, floors)
  }

  fraction.sum(amounts)
}

// Whether `whole` is `nested` and the self-inclusive taxes, after their deductions and unrounded.
spec fn includes_itself(whole: Fraction, nested: Fraction, levies: [Levy]) -> Bool {
  whole.is_sum_of(inclusive_amounts(levies) + [nested])
}

spec fn inclusive_amounts(levies: [Levy]) -> List<Fraction> {
  levies.filter(levy => levy.tax.is_self_inclusive).map(levy => levy.exact)
}

spec fn is_base_of(base: Fraction, whole: Fraction, tax: Tax) -> Bool {
  base.equals(whole.top() * tax.base_units(), whole.bottom() * full_rate * full_rate)
}

// Whether `deducted` is the tax that this one deducts, as it counts in a base, or else is nothing.
spec fn is_deduction_of(deducted: Fraction, tax: Tax, inner_levies: [Levy]) -> Bool {
  name = tax.less else return deducted.top() == 0
  any inner in inner_levies {
    is_same_name(inner.tax.name, name) and inner.amount == deducted
  }
}

// Whether the levy is its rate of its base, less what it deducts, or is held at zero if that's
// negative.
spec fn is_rate_less_deduction(levy: Levy) -> Bool {
  (base, deducted) = (levy.base, levy.deducted)
  top = base.top() * levy.tax.rate.units * deducted.bottom()
    - deducted.top() * base.bottom() * full_rate
  levy.is_held_at_zero == (top < 0)
    and levy.exact.equals(max(top, 0), base.bottom() * full_rate * deducted.bottom())
}

// Whether the levy is worked out exactly on its own base, and is then rounded only if it's marked.
spec fn is_levied_on(levy: Levy, whole: Fraction, inner_levies: [Levy]) -> Bool {
  is_base_of(levy.base, whole, levy.tax)
    and is_deduction_of(levy.deducted, levy.tax, inner_levies)
    and is_rate_less_deduction(levy)
    and if levy.tax.mark.rounding is some(rounding) {
      levy.amount.bottom() == 1
        and big.is_rounded_quotient(
          levy.amount.top(),
          levy.exact.top(),
          levy.exact.bottom(),
          rounding,
        )
    } else {
      levy.amount == levy.exact
    }
}

// Whether the step has the right arithmetic for these taxes.
spec fn is_worked_out(step: Step, taxes: [Tax]) -> Bool {
  step.nested.is_sum_of(amounts_of(step.items, step.inner_levies))
    and includes_itself(step.whole, step.nested, step.levies)
    and step.levies.size == taxes.size
    and every at in 0..taxes.size {
      step.levies[at].tax == taxes[at]
        and is_levied_on(step.levies[at], step.whole, step.inner_levies)
    }
}

pub fn with_margin(amount: Fraction, margin: Rate?) -> Fraction {
  added = margin else return amount
  all = Integer.from_int(full_rate)
  amount.times(all.add_int(added.units), all)
}

fn with_reduction(amount: Fraction, reduction: Reduction?) -> Fraction {
  removed = reduction else return amount
  amount.scaled(full_rate - removed.units, full_rate)
}

fn base_of(whole: Fraction, tax: Tax) -> Fraction {
  claim is_base_of(result, whole, tax)

  raised = with_margin(whole, tax.margin)
  base = with_reduction(raised, tax.reduction)
  proof substitute(
    raised,
    whole.top() * (full_rate + (tax.margin?.units else 0)),
    whole.bottom() * full_rate,
    base,
    full_rate - (tax.reduction?.units else 0),
    0,
    full_rate,
  )
  base
}

fn deduction_of(tax: Tax, inner_levies: [Levy]) -> Fraction {
  claim is_deduction_of(result, tax, inner_levies)

  name = tax.less else return Fraction.zero()
  inner_levies.first_where(inner => is_same_name(inner.tax.name, name))?.amount
    else panic("in an Outline, a deducted tax is nested under the one that deducts it")
}

pub fn rate_of(base: Fraction, tax: Tax) -> Fraction { base.scaled(tax.rate.units, full_rate) }

fn levy_on(whole: Fraction, tax: Tax, inner_levies: [Levy]) -> Levy {
  claim result.tax == tax and is_levied_on(result, whole, inner_levies)

  // No tax pays the customer.
  claim result.amount.top() >= 0

  base = base_of(whole, tax)
  deducted = deduction_of(tax, inner_levies)
  gross = rate_of(base, tax)
  left = gross.minus(deducted)
  proof sum_in_other_terms(
    left,
    deducted,
    gross,
    base.top() * tax.rate.units,
    base.bottom() * full_rate,
  )
  is_held_at_zero = left.is_negative()
  exact = if is_held_at_zero { Fraction.zero() } else { left }
  amount = if tax.mark.rounding is some(rounding) {
    Fraction.from_integer(exact.rounded(rounding))
  } else {
    exact
  }

  Levy { tax, base, deducted, is_held_at_zero, exact, amount }
}

// Whether `whole` is (`nested` - `deductions`) ÷ (100% - `share`).
spec fn is_grossed_up(
  whole: Fraction,
  nested: Fraction,
  deductions: [Fraction],
  share: Int,
) -> Bool {
  whole.equals(
    (nested.top() * sum_bottom(deductions) - sum_top(deductions) * nested.bottom())
      * full_share_units(),
    nested.bottom() * sum_bottom(deductions) * (full_share_units() - share),
  )
}

// The self-inclusive taxes that are supposed not to be held at zero, and what each deducts.
data Guess { taxes: List<Tax>, deductions: List<Fraction> }

fn whole_with(guess: Guess, nested: Fraction) -> Fraction {
  claim is_grossed_up(result, nested, guess.deductions, inclusive_units(guess.taxes))

  deductions = guess.deductions
  inclusive = outline.inclusive_rate(guess.taxes) catch _ { panic("an Outline has no such rates") }
  deducted = fraction.sum(deductions)
  left = nested.minus(deducted)
  whole = left.times(full_share(), full_share().sub(inclusive))
  proof substitute(
    left,
    nested.top() * sum_bottom(deductions) - sum_top(deductions) * nested.bottom(),
    nested.bottom() * sum_bottom(deductions),
    whole,
    full_share_units(),
    0,
    full_share_units() - inclusive.value(),
  )
  whole
}

fn work_out(taxes: [Tax], take items: List<Item>, take inner_levies: List<Levy>) -> Step {
  proved require inclusive_units(taxes) < full_share_units()
  claim result.items == old items and result.inner_levies == old inner_levies
  claim is_worked_out(result, taxes)
  claim has_no_refund(result.levies)
  claim if result.items.sum(item => item.centavos) >= 0 and has_no_refund(result.inner_levies) {
    result.nested.top() >= 0
  }

  nested = sum_of(items, inner_levies)

  // Which taxes are held at zero depends on the whole, so this guesses, and corrects the guess. No
  // guess gives too large a whole, and each gives at least that of the last. So after the first
  // correction, taxes only come back in, and it soon ends.
  inclusive = taxes.filter(tax => tax.is_self_inclusive)
  var guess = Guess {
    taxes: inclusive,
    deductions: inclusive.map(tax => deduction_of(tax, inner_levies)),
  }

  loop {
    whole = whole_with(guess, nested)
    levies = taxes.map(tax => levy_on(whole, tax, inner_levies))
    counted = levies.filter(levy => levy.is_in_whole())
    found = Guess {
      taxes: counted.map(levy => levy.tax),
      deductions: counted.map(levy => levy.deducted),
    }

    if found == guess {
      proof right_guess_includes_itself(whole, nested, levies)
      return Step { items, inner_levies, nested, whole, levies }
    }

    guess = found
  }
}

pub fn levies_of(steps: [Step]) -> List<Levy> {
  // Other claims find a base's taxes and an invoice's with this, so it can't drop or repeat one.
  claim result.size == steps.sum(step => step.levies.size)
  claim every step in steps {
    every levy in step.levies { result.has(levy) }
  }

  claim if every step in steps { has_no_refund(step.levies) } { has_no_refund(result) }

  steps.flat_map(step => step.levies)
}

// Whether the base of the line at `at` has just the charges and the taxes that are nested under it,
// each of them once, and its arithmetic is right. `later` has the steps of the lines below it.
spec fn is_right(step: Step, later: [Step], lines: [Line], at: Int, items: [Item]) -> Bool {
  0 <= at < lines.size
    and later.size == lines.size - at - 1
    and step.items == items.filter(item => holds_charge(lines, at, item.name))
    and step.inner_levies == levies_of(later[..outline.end_of(lines, at) - at - 1])
    and is_worked_out(step, lines[at].taxes())
}

pub spec fn are_right(steps: [Step], lines: [Line], items: [Item]) -> Bool {
  steps.size == lines.size
    and every at, step in steps { is_right(step, steps[at + 1..], lines, at, items) }
}

fn step_at(arrangement: Outline, at: Size, items: [Item], later: [Step]) -> Step {
  proved require at < arrangement.lines.size and later.size == arrangement.lines.size - at - 1
  claim is_right(result, later, arrangement.lines, at, items)
  claim has_no_refund(result.levies)
  claim if covers_discounts(arrangement.lines, items)
      and (every step in later { has_no_refund(step.levies) }) {
    result.nested.top() >= 0
  }

  lines = arrangement.lines
  work_out(
    lines[at].taxes(),
    items.filter(item => outline.has_charge_under(lines, at, item.name)),
    levies_of(later[..outline.end_of(lines, at) - at - 1]),
  )
}

// Whether the charges under each line add up to at least nothing, once its discounts are taken off.
pub spec fn covers_discounts(lines: [Line], items: [Item]) -> Bool {
  every at in 0..lines.size {
    items.filter(item => holds_charge(lines, at, item.name)).sum(item => item.centavos) >= 0
  }
}

// Returns a step for each of the outline's lines, even if its nested sum is negative.
pub fn steps_for(arrangement: Outline, items: [Item]) -> List<Step> {
  claim are_right(result, arrangement.lines, items)
  claim every step in result { has_no_refund(step.levies) }
  claim if covers_discounts(arrangement.lines, items) {
    every step in result { step.nested.top() >= 0 }
  }

  var steps = List<Step>()

  // What's nested under a line comes after it, so from the end, each base's taxes are ready.
  for at in reverse 0..arrangement.lines.size {
    invariant every offset, done in steps {
      is_right(done, steps[offset + 1..], arrangement.lines, at + offset, items)
    }

    steps.insert(0, step_at(arrangement, at, items, steps))
  }

  steps
}
