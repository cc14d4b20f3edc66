// Bills the charges and the taxes, in lines that add up. All amounts are in centavos.
import big { Integer }
import ./fraction { Fraction }
import ./names { Name }
import ./outline { Outline }
import ./steps { Item, Levy, Step, amounts_of, levies_of }

pub type Subject =
  | charge(Name)
  | tax(Name)
  // What showing unrounded taxes to the centavo has left out of the total.
  | difference

pub fn Subject.title(self) -> Str {
  match self {
    :charge(name) | :tax(name) => name
    :difference => "Rounding difference"
  }
}

pub data Billed { subject: Subject, centavos: Integer }

pub type Invoice {
  pub readonly steps: List<Step>,
  pub readonly lines: List<Billed>,
  pub readonly exact_total: Fraction,
  pub readonly total: Integer,
}
  // The printed lines add up to the total.
  claim @lines.sum(line => line.centavos.value()) == @total.value()

  // The total is rounded once, to the nearest centavo, and the seller never ends up paying.
  claim big.is_rounded_quotient(@total.value(), @exact_total.top(), @exact_total.bottom(), :half_up)
  claim @total.value() >= 0

// Why an invoice has no total.
pub type Problem = negative_base(Name) | negative_total

pub Problem is Shown {
  fn text(self) -> Text {
    match self {
      :negative_base(tax) => "the discounts under {tax} exceed the rest of its base"
      :negative_total => "the discounts exceed the rest of the invoice"
    }
  }
}

pub fn Invoice.of(arrangement: Outline, items: [Item]) -> Invoice {
  // Each charge is billed once, at the amount that was entered, wherever the outline has it.
  claim if succeeds { bills_once(result.lines, items, levies_of(result.steps)) }
  claim if succeeds {
    result.exact_total.is_sum_of(amounts_of(items, levies_of(result.steps)))
  }

  claim if succeeds { steps.are_right(result.steps, arrangement.lines, items) }

  worked = steps.steps_for(arrangement, items) catch e { fail Problem.negative_base(e.tax) }
  levies = levies_of(worked)
  exact_total = fraction.sum(amounts_of(items, levies))
  if exact_total.is_negative() { fail Problem.negative_total }

  total = exact_total.rounded(:half_up)
  Invoice { steps: worked, lines: bill(items, levies, total), exact_total, total }
}

// Whether there's a line for each item, then one for each levy, and at most a difference after
// them.
spec fn bills_once(lines: [Billed], items: [Item], levies: [Levy]) -> Bool {
  count = items.size + levies.size
  (lines.size == count or (lines.size == count + 1 and lines[count].subject is :difference))
    and (every at, item in items {
      lines[at].subject == :charge(item.name) and lines[at].centavos.value() == item.centavos
    })
    and every at, levy in levies {
      line = lines[items.size + at]
      line.subject == :tax(levy.tax.name)
        and big.is_rounded_quotient(
          line.centavos.value(),
          levy.amount.top(),
          levy.amount.bottom(),
          :half_up,
        )
    }
}

fn bill(items: [Item], levies: [Levy], total: Integer) -> List<Billed> {
  claim bills_once(result, items, levies)
  claim result.sum(line => line.centavos.value()) == total.value()

  var lines = items.map(item => Billed {
    subject: :charge(item.name),
    centavos: Integer.from_int(item.centavos),
  })
    + levies.map(levy => Billed {
      subject: :tax(levy.tax.name),
      centavos: levy.amount.rounded(:half_up),
    })

  var difference = total
  for line in lines { difference = difference.sub(line.centavos) }
  if not difference.is_zero() {
    lines.push(Billed { subject: :difference, centavos: difference })
  }

  lines
}

pub fn Invoice.amount_of(self, subject: Subject) -> Integer? {
  @lines.first_where(line => line.subject == subject)?.centavos
}
