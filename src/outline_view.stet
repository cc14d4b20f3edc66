// The outline on the screen, and what its selected row means in words.
import extra/term_ui as ui
import extra/tui { Run, Style }
import ./app { App, Pick }
import ./edits { Spot }
import ./numbers { show_rate }
import ./outline { Line, Mark, Tax }

const muted = Style { dim: true }
const max_indent = 5

table short_mark(mark: Mark) -> Str {
  :half_up   => "≈"
  :half_even => "≈even"
  :down      => "≈down"
  :exact     => "exact"
}

pub fn show(edit app: App) {
  ui.panel("Outline", width: :fill, height: :fill, () => {
    if list_rows(app) is some(pick) { app.select(pick) }
  })
}

// Returns the row that the user has just picked, if any.
fn list_rows(app: App) -> Pick? {
  (rows, was) = (app.rows(), app.cursor_row())
  var click: Pick? = none
  selected = ui.list("outline", rows.size, was, row => ui.row(() => {
    ui.styled_text(runs(app, rows[row]), wraps: false)

    // The list reports a click as it does a step, and only a held line needs them told apart.
    if app.held is not none and ui.is_clicked() { click = :click(row) }
  }))

  if selected == was { click } else { :step(selected) }
}

fn runs(app: App, row: Spot?) -> List<Run> {
  spot = row else return [
    Run { text: "Invoice total", style: Style { bold: true } },
    Run { text: " ≈", style: muted },
  ]
  line = app.lines()[spot.line]
  guide = if app.held?.spot.line == spot.line {
    Run { text: "{indent(line.depth)}» ", style: Style { color: :yellow, bold: true } }
  } else {
    Run { text: "{indent(line.depth)}│ ", style: muted }
  }

  match line.entry {
    :taxes(taxes) => {
      tax = taxes[spot.tax]
      [
        guide,
        Run { text: if spot.tax > 0 { "& " } else { "" } },
        // The end of a long row is cut off, so this comes before the name.
        Run {
          text: if tax.settings() is none { "" } else { "*" },
          style: Style { color: :magenta },
        },
        Run { text: "{tax.name} {show_rate(tax.rate)}", style: Style { color: :cyan, bold: true } },
        Run {
          text: if tax.is_self_inclusive { " incl." } else { "" },
          style: Style { color: :magenta },
        },
        Run { text: " {short_mark(tax.mark)}", style: muted },
        Run {
          text: tax.settings().map(settings => " {settings}") else "",
          style: Style { color: :magenta },
        },
      ]
    }
    :charge(name) => {
      is_repeat = app.lines()[..spot.line].any(earlier => earlier.is_charge(name))
      [
        guide,
        Run { text: name },
        Run { text: if is_repeat { " (again)" } else { "" }, style: muted },
      ]
    }
  }
}

// Past a few levels, the depth is shown as a number, so that the names stay in sight.
fn indent(depth: Size) -> Text {
  if depth <= max_indent { return "│ ".repeat(depth) }
  "{"│ ".repeat(max_indent)}{depth} "
}

pub fn describe(app: App) -> Text {
  spot =
    app.cursor else return "The total has every charge and every tax once, and is rounded half up."
  match app.lines()[spot.line].entry {
    :taxes(taxes) => describe_tax(app.lines(), spot.line, taxes[spot.tax])
    :charge(name) => {
      kind = app.book.charges[app.book.find_charge(name)].kind.name
      over = outline.taxes_over(app.lines(), name).map(tax => Text(tax.name))
      bases = if over.is_empty() { "no tax's base" } else { "the base of {over.join(", ")}" }
      "{name} ({kind}) is in {bases}, and is billed once."
    }
  }
}

fn describe_tax(lines: [Line], at: Size, tax: Tax) -> Text {
  nested = outline.nested_under(lines, at)
  taxes = outline.taxes_in(nested) + lines[at].taxes().filter(shared => shared.is_self_inclusive)
  parts = outline.charges_in(nested).map(name => Text(name)) + taxes.map(part => Text(part.name))
  base = if parts.is_empty() { "nothing" } else { parts.join(", ") }
  rounding = if tax.mark is :exact { "not rounded" } else { "rounded {tax.mark.title}" }

  // The settings come first, since a long description is cut off.
  opening = tax.settings().map(settings => "With {settings}: ") else ""
  "{opening}{tax.name} is {show_rate(tax.rate)} of {base}; {rounding}."
}
