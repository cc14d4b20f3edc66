// Tables that set one sample invoice beside itself under other outlines.
import big { Integer }
import unicode
import ./invoice { Billed, Invoice, Problem, Subject }
import ./names { is_same_name }
import ./numbers { show_centavos, show_change, show_exact, show_rate }
import ./outline { Outline }
import ./steps { Item, Levy }
import ./workbook { Workbook }

pub type Outcome = billed(Invoice) | no_total(Problem)

pub fn Outcome.of(arrangement: Outline, items: [Item]) -> Outcome {
  :billed(Invoice.of(arrangement, items) catch problem { return :no_total(problem) })
}

fn Outcome.total(self) -> Integer? {
  if self is :billed(invoice) { invoice.total } else { none }
}

fn Outcome.total_cell(self) -> Text { @total().map(show_centavos) else "no total" }

fn Outcome.lines(self) -> List<Billed> {
  if self is :billed(invoice) { invoice.lines } else { [] }
}

// A row of a comparison, with an amount for each of the invoices that has that line.
data Compared { subject: Subject, amounts: List<Integer?> }

// Lines with the same key share a row, and its number gives the order of the rows.
fn row_key(subject: Subject) -> (Int, Text) {
  match subject {
    :charge(name) => (0, name)
    :tax(name) => (1, unicode.name_key(name))
    :difference => (2, "")
  }
}

// Pairs up the invoices' lines. Each row is spelled as in the first invoice that has it.
fn compare(invoices: [List<Billed>]) -> List<Compared> {
  var rows = Map<(Int, Text), Compared>()
  for at, lines in invoices {
    for line in lines {
      edit compared = rows.get_or_insert_by(row_key(line.subject), () => Compared {
        subject: line.subject,
        amounts: List.filled(invoices.size, none),
      })

      compared.amounts[at] = line.centavos
    }
  }

  rows.values().sorted_by(compared => row_key(compared.subject).0)
}

fn amount_cell(amount: Integer?) -> Text { amount.map(show_centavos) else "-" }

fn total_change(from: Outcome, to: Outcome) -> Text {
  (some(before), some(after)) = (from.total(), to.total()) else return ""
  show_change(after.sub(before))
}

// A line that only one of two invoices has changes by its whole amount.
fn line_change(before: Integer?, after: Integer?) -> Text {
  zero = Integer.from_int(0)
  show_change((after else zero).sub(before else zero))
}

// One sample invoice under a state's outline, and under the one before it if there was one.
pub data Pair { previous: Outcome?, now: Outcome }

pub fn Pair.of(book: Workbook, state: Size, sample: Size) -> Pair {
  items = book.items(sample)
  Pair {
    previous: book.states[state].previous.map(previous => Outcome.of(previous, items)),
    now: Outcome.of(book.states[state].outline, items),
  }
}

pub fn Pair.heading(self, title: Str) -> List<Text> {
  if @previous is none { [title, "Now"] } else { [title, "Previous", "Now", "Change"] }
}

pub fn Pair.total_row(self, title: Str) -> List<Text> {
  previous = @previous else return [title, @now.total_cell()]
  [title, previous.total_cell(), @now.total_cell(), total_change(previous, @now)]
}

// Returns a heading, a row for each line, and the total.
pub fn Pair.rows(self) -> List<List<Text>> {
  var rows: List<List<Text>> = [@heading("R$")]
  for line in compare([@now.lines(), @previous?.lines() else []]) {
    (title, now, before) = (line.subject.title(), line.amounts[0], line.amounts[1])
    rows.push(
      if @previous is some(previous) {
        has_totals = previous is :billed(_) and @now is :billed(_)
        change = if has_totals { line_change(before, now) } else { "" }
        [title, amount_cell(before), amount_cell(now), change]
      } else {
        [title, amount_cell(now)]
      }
    )
  }

  rows + [@total_row("Total")]
}

fn Outcome.levy_of(self, tax: Str) -> Levy? {
  :billed(invoice) = self else return none
  for step in invoice.steps {
    if step.levies.first_where(levy => is_same_name(levy.tax.name, tax)) is some(levy) {
      return levy
    }
  }

  none
}

// The rows that can follow a tax in the table of all states.
type Term = rate | margin | reduction | base | deducted

fn Term.cell(self, levy: Levy) -> Text {
  tax = levy.tax
  match self {
    :rate => show_rate(tax.rate) + if tax.is_self_inclusive { " incl." } else { "" }
    :margin => tax.margin.map(show_rate) else ""
    :reduction => tax.reduction.map(reduction => show_rate(reduction)) else ""
    :base => show_exact(levy.base)
    :deducted => if tax.less is none { "" } else { show_exact(levy.deducted) }
  }
}

// Returns one sample invoice with a column for each state, and how each total differs from that of
// the state at `home`.
pub fn across_states(book: Workbook, sample: Size, home: Size) -> List<List<Text>> {
  outcomes = book.states.map(state => Outcome.of(state.outline, book.items(sample)))
  var rows: List<List<Text>> = [row("R$", book.states.map(state => Text(state.name)))]
  for line in compare(outcomes.map(outcome => outcome.lines())) {
    rows.push(row(line.subject.title(), line.amounts.map(amount_cell)))
    :tax(name) = line.subject else continue
    levies = outcomes.map(outcome => outcome.levy_of(name))
    for term in Term.all {
      cells = levies.map(levy => if levy is some(found) { term.cell(found) } else { "" })
      if cells.any(cell => not cell.is_empty()) { rows.push(row("  {term.name}", cells)) }
    }
  }

  rows.push(row("Total", outcomes.map(outcome => outcome.total_cell())))
  changes = outcomes.map(outcome => total_change(outcomes[home], outcome))
  rows + [row("  against {book.states[home].name}", changes)]
}

fn row(title: Str, cells: [Text]) -> List<Text> { [Text(title)] + cells }

// Lines up a table whose first column has titles, and whose others have amounts.
pub fn aligned(rows: [List<Text>]) -> List<Text> {
  alignments =
    List.filled_by(rows[0].size, column => if column == 0 { unicode.Align.left } else { :right })
  unicode.format_table(rows, alignments).lines().map(line => Text(line))
}
