// Tables that set one sample invoice beside itself under other outlines.
import big { Integer }
import unicode
import ./invoice { Billed, Invoice, OwnLine, Problem, Subject }
import ./names { is_same_name }
import ./numbers { show_centavos, show_change, show_exact, show_rate }
import ./outline { Outline }
import ./steps { Item, Levy }
import ./tables { Row, Table }
import ./workbook { Workbook }

// This heads the titles of an invoice's lines.
pub const currency = "R$"

pub type Outcome = billed(Invoice) | no_total(Problem)

pub fn Outcome.of(arrangement: Outline, items: [Item]) -> Outcome {
  :billed(Invoice.of(arrangement, items) catch problem { return :no_total(problem) })
}

fn Outcome.total(self) -> Integer? {
  if self is :billed(invoice) { invoice.total } else { none }
}

fn Outcome.total_cell(self) -> Text { @total().map(show_centavos) else "no total" }

fn Outcome.lines(self) -> List<Billed> {
  if self is :billed(invoice) { invoice.lines } else { [] }
}

// A row of a comparison, with an amount for each of the invoices that has that line.
data Compared { subject: Subject, amounts: List<Integer?> }

// Lines with the same key share a row, and its number gives the order of the rows.
fn row_key(subject: Subject) -> (Int, Text) {
  match subject {
    :charge(name) => (0, name)
    :tax(name) => (1, unicode.name_key(name))
    :difference => (2, "")
  }
}

// Pairs up the invoices' lines. Each row is spelled as in the first invoice that has it.
fn compare(invoices: [List<Billed>]) -> List<Compared> {
  var rows = Map<(Int, Text), Compared>()
  for at, lines in invoices {
    for line in lines {
      edit compared = rows.get_or_insert_by(row_key(line.subject), () => Compared {
        subject: line.subject,
        amounts: List.filled(invoices.size, none),
      })

      compared.amounts[at] = line.centavos
    }
  }

  rows.values().sorted_by(compared => row_key(compared.subject).0)
}

fn amount_cell(amount: Integer?) -> Text { amount.map(show_centavos) else "-" }

fn total_change(from: Outcome, to: Outcome) -> Text {
  (some(before), some(after)) = (from.total(), to.total()) else return ""
  show_change(after.sub(before))
}

// A line that only one of two invoices has changes by its whole amount.
fn line_change(before: Integer?, after: Integer?) -> Text {
  zero = Integer.from_int(0)
  show_change((after else zero).sub(before else zero))
}

// One sample invoice under a state's outline, and under the one before it if there was one.
pub data Pair { previous: Outcome?, now: Outcome }

pub fn Pair.of(book: Workbook, state: Size, sample: Size) -> Pair {
  items = book.items(sample)
  Pair {
    previous: book.states[state].previous.map(previous => Outcome.of(previous, items)),
    now: Outcome.of(book.states[state].outline, items),
  }
}

pub table Column | title: Str {
  previous       | "Previous"
  now            | "Now"
  change         | "Change"
}

pub fn heading(title: Str, columns: [Column]) -> Row {
  Row { title, cells: columns.map(column => Text(column.title)) }
}

// What each column says about one line of a Pair, or about its total.
pub data PairRow { title: Text, previous: Text = "", now: Text = "", change: Text = "" }

pub fn PairRow.has_changed(self) -> Bool { not @change.is_empty() }

pub fn PairRow.in_columns(self, columns: [Column]) -> Row {
  cells = columns.map(column => match column {
    :previous => @previous
    :now => @now
    :change => @change
  })

  Row { title: @title, cells }
}

pub fn Pair.columns(self) -> List<Column> {
  if @previous is none { [:now] } else { [:previous, :now, :change] }
}

pub fn Pair.total_row(self, title: Str) -> PairRow {
  now = @now.total_cell()
  previous = @previous else return PairRow { title, now }
  PairRow { title, previous: previous.total_cell(), now, change: total_change(previous, @now) }
}

// Returns a row for each line, and then the total.
pub fn Pair.rows(self) -> List<PairRow> {
  has_totals = @previous is some(:billed(_)) and @now is :billed(_)
  lines = compare([@now.lines(), @previous?.lines() else []]).map(line => {
    (now, before) = (line.amounts[0], line.amounts[1])
    PairRow {
      title: line.subject.title(),
      previous: amount_cell(before),
      now: amount_cell(now),
      change: if has_totals { line_change(before, now) } else { "" },
    }
  })

  lines + [@total_row(OwnLine.total.title)]
}

pub fn Pair.changes(self) -> Table {
  columns = @columns()
  Table { heading: heading(currency, columns), body: @rows().map(row => row.in_columns(columns)) }
}

fn Outcome.levy_of(self, tax: Str) -> Levy? {
  :billed(invoice) = self else return none
  for step in invoice.steps {
    if step.levies.first_where(levy => is_same_name(levy.tax.name, tax)) is some(levy) {
      return levy
    }
  }

  none
}

// The rows that can follow a tax in the table of all states.
type Term = rate | margin | reduction | base | deducted

fn Term.cell(self, levy: Levy) -> Text {
  tax = levy.tax
  match self {
    :rate => show_rate(tax.rate) + if tax.is_self_inclusive { " incl." } else { "" }
    :margin => tax.margin.map(show_rate) else ""
    :reduction => tax.reduction.map(reduction => show_rate(reduction)) else ""
    :base => show_exact(levy.base)
    :deducted => if tax.less is none { "" } else { show_exact(levy.deducted) }
  }
}

// Returns one sample invoice with a column for each state, and how each total differs from that of
// the state at `home`.
pub fn across_states(book: Workbook, sample: Size, home: Size) -> Table {
  outcomes = book.states.map(state => Outcome.of(state.outline, book.items(sample)))
  var body = List<Row>()
  for line in compare(outcomes.map(outcome => outcome.lines())) {
    body.push(Row { title: line.subject.title(), cells: line.amounts.map(amount_cell) })
    :tax(name) = line.subject else continue
    levies = outcomes.map(outcome => outcome.levy_of(name))
    for term in Term.all {
      cells = levies.map(levy => if levy is some(found) { term.cell(found) } else { "" })
      if cells.any(cell => not cell.is_empty()) { body.push(Row { title: "  {term.name}", cells }) }
    }
  }

  body.push(Row {
    title: OwnLine.total.title,
    cells: outcomes.map(outcome => outcome.total_cell()),
  })

  changes = outcomes.map(outcome => total_change(outcomes[home], outcome))
  body.push(Row { title: "  against {book.states[home].name}", cells: changes })
  Table {
    heading: Row { title: currency, cells: book.states.map(state => Text(state.name)) },
    body,
  }
}
