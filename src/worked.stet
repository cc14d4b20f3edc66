// The worked calculations, as lines of text that someone can follow with a calculator.
import ./comparison { Outcome, Pair, across_states }
import ./fraction { Fraction }
import ./invoice { Invoice, OwnLine }
import ./numbers { show_centavos, show_exact, show_in_full, show_rate, show_share }
import ./outline { Line, Outline, Tax, end_of }
import ./steps { Item, Levy, Step, amounts_of }
import ./tables { Row, aligned }
import ./workbook { Workbook }

pub const heading = "Worked calculations, in R$"
pub const legend = "≈ marks a step that rounds, and … an exact number with more places."

// Returns the calculation of one invoice under one outline.
pub fn calculation(arrangement: Outline, items: [Item]) -> List<Text> {
  invoice = match Outcome.of(arrangement, items) {
    :billed(invoice) => invoice
    :no_total(problem) => return ["There's no total, because {problem}."]
  }

  var text = List<Text>()
  for number, at in inner_first(arrangement.lines) {
    step = invoice.steps[at]
    text.push("Step {number + 1}: {step.levies.map(levy => Text(levy.tax.name)).join(" and ")}")
    text.extend(
      indented(
        whole_lines(step)
          + step.levies.flat_map(levy => own_base_lines(levy, step.whole) + levy_lines(levy))
      )
    )
    text.push("")
  }

  text.push("Invoice")
  text + indented(invoice_lines(invoice))
}

// Returns the lines that have taxes, from the top down, but each after those that are under it.
fn inner_first(lines: [Line]) -> List<Size> {
  var order = List<Size>()
  for at, line in lines {
    if line.entry is :taxes(_) { order.push(at) }
  }

  order.sorted_by(at => (end_of(lines, at), -at))
}

fn indented(lines: [Text]) -> List<Text> { lines.map(line => "  {line}") }

fn whole_lines(step: Step) -> List<Text> {
  names = step.items.map(item => item.name) + step.inner_levies.map(levy => levy.tax.name)
  var rows = List<Row>()
  for at, amount in amounts_of(step.items, step.inner_levies) {
    rows.push(Row { title: names[at], cells: [show_exact(amount)] })
  }

  // Where no tax has a margin or a reduction, the whole is their base.
  title = if step.levies.any(levy => levy.tax.has_own_base()) { "Whole" } else { "Base" }
  inclusive = step.levies.filter(levy => levy.tax.is_self_inclusive)
  if inclusive.is_empty() { return aligned(rows + [sum_row(title, step.nested)]) }

  var text = aligned(rows + [sum_row("Nested", step.nested)])
  listed = inclusive.map(levy => Text(levy.tax.name)).join(" and ")
  text.push("The {title.lower_ascii()} includes {listed} too:")
  for levy in inclusive {
    if levy.tax.has_own_base() { text.push(share_line(levy.tax)) }
    if levy.is_held_at_zero {
      text.push("{levy.tax.name} is held at zero, so it adds nothing.")
    }
  }

  text
    + ["{title} = {whole_formula(step)}", "{" ".repeat(title.size)} = {show_in_full(step.whole)}"]
}

fn whole_formula(step: Step) -> Text {
  nested = show_exact(step.nested)
  counted = step.levies.filter(levy => levy.is_in_whole())
  if counted.is_empty() { return nested }

  rates = counted.map(levy => " - {show_share(levy.tax.share())}").join("")
  deductions = counted
    .filter(levy => levy.tax.less is not none)
    .map(levy => " - {show_exact(levy.deducted)}")
    .join("")
  dividend = if deductions.is_empty() { nested } else { "({nested}{deductions})" }
  "{dividend} ÷ (100%{rates})"
}

fn sum_row(title: Str, sum: Fraction) -> Row {
  Row { title: "= {title}", cells: [show_exact(sum)] }
}

fn margin_factor(tax: Tax) -> Text? { " × (100% + {show_rate(try tax.margin)})" }

fn reduction_factor(tax: Tax) -> Text? { " × (100% - {show_rate(try tax.reduction)})" }

fn share_line(tax: Tax) -> Text {
  factors = "{margin_factor(tax) else ""}{reduction_factor(tax) else ""}"
  "{tax.name} counts as {show_rate(tax.rate)}{factors} = {show_share(tax.share())}"
}

fn own_base_lines(levy: Levy, whole: Fraction) -> List<Text> {
  tax = levy.tax
  if not tax.has_own_base() { return [] }

  var text = List<Text>()
  raised = show_exact(steps.with_margin(whole, tax.margin))
  if margin_factor(tax) is some(factor) {
    text.push("Margin of {tax.name}: {show_exact(whole)}{factor} = {raised}")
  }

  if reduction_factor(tax) is some(factor) {
    text.push("Reduction of {tax.name}: {raised}{factor} = {show_exact(levy.base)}")
  }

  text + ["Base of {tax.name} = {show_in_full(levy.base)}"]
}

fn levy_lines(levy: Levy) -> List<Text> {
  indent = " ".repeat(levy.tax.name.char_count())
  product = "{levy.tax.name} = {show_rate(levy.tax.rate)} × {show_exact(levy.base)}"
  var text: List<Text> = if levy.tax.less is some(name) {
    [
      "{product}, less {name}",
      "{indent} = {show_exact(steps.rate_of(levy.base, levy.tax))} - {show_exact(levy.deducted)}",
    ]
  } else {
    [product]
  }

  reason = if levy.is_held_at_zero { ", held at zero since that's negative" } else { "" }
  text.push("{indent} = {show_in_full(levy.exact)}{reason}")
  if levy.tax.mark is not :exact {
    text.push("{indent} ≈ {show_exact(levy.amount)}, rounded {levy.tax.mark.title}")
  }

  text
}

fn invoice_lines(invoice: Invoice) -> List<Text> {
  var rows = invoice.lines.map(line => Row {
    title: line.subject.title(),
    cells: [show_centavos(line.centavos)],
  })

  rows.push(Row { title: OwnLine.worked_total.title, cells: [show_centavos(invoice.total)] })
  unrounded = steps.levies_of(invoice.steps).filter(levy => not levy.amount.is_integer())
  if unrounded.is_empty() { return aligned(rows) }

  names = unrounded.map(levy => Text(levy.tax.name)).join(", ")
  total = OwnLine.total.title
  aligned(rows) + [
    "Shown to the nearest centavo, but added unrounded: {names}.",
    "{total} = {show_in_full(invoice.exact_total)}",
    "{" ".repeat(total.char_count())} ≈ {show_centavos(invoice.total)}, rounded half up",
  ]
}

fn section(edit text: List<Text>, title: Str, body: [Text]) {
  text.extend(["", title, "-".repeat(title.char_count())])
  text.extend(body)
}

// Returns the calculation of every sample invoice in every state, under both of its arrangements.
pub fn report(book: Workbook) -> Text {
  var text: List<Text> = [heading, legend]
  for sample, sample_name in book.samples {
    items = book.items(sample)
    if book.states.size > 1 {
      section(edit text, "{sample_name}, in every state", across_states(book, sample, 0).lines())
    }

    for at, state in book.states {
      title = "{sample_name}, {state.name}"
      section(edit text, title, calculation(state.outline, items))
      previous = state.previous else continue
      section(edit text, "{title}: the previous arrangement", calculation(previous, items))
      section(edit text, "{title}: what changed", Pair.of(book, at, sample).changes().lines())
    }
  }

  text.join("\n") + "\n"
}
