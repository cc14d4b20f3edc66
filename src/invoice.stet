// Bills the charges and the taxes, in lines that add up. All amounts are in centavos.
import big { Integer }
import ./fraction { Fraction }
import ./names { Name }
import ./outline { Outline }
import ./steps {
  Item, Levy, Step, amounts_of, covers_discounts, has_no_refund, levies_of, steps_for,
}

// The lines that an invoice adds to its charges and taxes. No form gives their titles to another.
pub table OwnLine | title: Str {
  total           | "Total"
  worked_total    | "= Total"
  difference      | "Rounding difference"
}

pub type Subject =
  | charge(Name)
  | tax(Name)
  // What showing unrounded taxes to the centavo has left out of the total.
  | difference

pub fn Subject.title(self) -> Str {
  match self {
    :charge(name) | :tax(name) => name
    :difference => OwnLine.difference.title
  }
}

pub data Billed { subject: Subject, centavos: Integer }

pub type Invoice {
  pub readonly steps: List<Step>,
  pub readonly lines: List<Billed>,
  pub readonly exact_total: Fraction,
  pub readonly total: Integer,
}
  // The printed lines add up to the total.
  claim @lines.sum(line => line.centavos.value()) == @total.value()

  // The total is rounded once, to the nearest centavo, and the seller never ends up paying.
  claim big.is_rounded_quotient(@total.value(), @exact_total.top(), @exact_total.bottom(), :half_up)
  claim @total.value() >= 0

  // No tax pays the customer.
  claim every step in @steps { has_no_refund(step.levies) }

// Why an invoice has no total.
pub type Problem = negative_base(Name) | negative_total

pub Problem is Shown {
  fn text(self) -> Text {
    match self {
      :negative_base(tax) => "the discounts under {tax} exceed the rest of its base"
      :negative_total => "the discounts exceed the rest of the invoice"
    }
  }
}

pub fn Invoice.of(arrangement: Outline, items: [Item]) -> Invoice {
  // Each charge is billed once, at the amount that was entered, wherever the outline has it.
  claim if succeeds { bills_once(result.lines, items, levies_of(result.steps)) }
  claim if succeeds {
    result.exact_total.is_sum_of(amounts_of(items, levies_of(result.steps)))
  }

  claim if succeeds { steps.are_right(result.steps, arrangement.lines, items) }

  // There's a total unless a nested sum or the invoice's is negative, and the reason is a true one.
  spec right = steps_for(arrangement, items)
  spec is_sum_negative = fraction.sum_top(amounts_of(items, levies_of(right))) < 0
  claim fails == (is_sum_negative or any step in right { step.nested.top() < 0 })
  claim if fails Problem.negative_total { is_sum_negative }
  claim if fails Problem.negative_base(name) {
    any step in right {
      step.nested.top() < 0 and step.levies.any(levy => levy.tax.name == name)
    }
  }

  // Only discounts that exceed the other charges can cost an invoice its total. No rate or mark
  // can.
  claim if covers_discounts(arrangement.lines, items) and items.sum(item => item.centavos) >= 0 {
    succeeds
  }

  worked = steps_for(arrangement, items)

  // The last negative sum has no other under it, so its own discounts are to blame.
  if worked.last_where(step => step.nested.is_negative()) is some(step) {
    fail Problem.negative_base(step.levies[0].tax.name)
  }

  levies = levies_of(worked)
  exact_total = steps.sum_of(items, levies)
  if exact_total.is_negative() { fail Problem.negative_total }

  total = exact_total.rounded(:half_up)
  Invoice { steps: worked, lines: bill(items, levies, total), exact_total, total }
}

// Whether there's a line for each item, then one for each levy, and at most a difference after
// them.
spec fn bills_once(lines: [Billed], items: [Item], levies: [Levy]) -> Bool {
  count = items.size + levies.size
  (lines.size == count or (lines.size == count + 1 and lines[count].subject is :difference))
    and (every at, item in items {
      lines[at].subject == :charge(item.name) and lines[at].centavos.value() == item.centavos
    })
    and every at, levy in levies {
      line = lines[items.size + at]
      line.subject == :tax(levy.tax.name)
        and big.is_rounded_quotient(
          line.centavos.value(),
          levy.amount.top(),
          levy.amount.bottom(),
          :half_up,
        )
    }
}

fn bill(items: [Item], levies: [Levy], total: Integer) -> List<Billed> {
  claim bills_once(result, items, levies)
  claim result.sum(line => line.centavos.value()) == total.value()

  var lines = items.map(item => Billed {
    subject: :charge(item.name),
    centavos: Integer.from_int(item.centavos),
  })
    + levies.map(levy => Billed {
      subject: :tax(levy.tax.name),
      centavos: levy.amount.rounded(:half_up),
    })

  var difference = total
  for line in lines { difference = difference.sub(line.centavos) }
  if not difference.is_zero() {
    lines.push(Billed { subject: :difference, centavos: difference })
  }

  lines
}
