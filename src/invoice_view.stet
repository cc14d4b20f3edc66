// The sample invoices on the screen, beside the previous arrangement.
import extra/term_ui as ui
import extra/tui { Style }
import ./comparison { Pair, aligned }
import ./pages { table_width }
import ./workbook { Workbook }

const min_width = 40

// The invoices leave this many columns for the outline, or half of a narrow screen.
const outline_width = 32

// To make room for large amounts, the titles are shortened this far, and then the outline is.
const min_title_width = 6
const min_outline_width = 20

// The two panels' borders, and the heading of the totals.
const frame_rows = 5

// Shows the lines of one sample invoice, and the totals of as many as fit.
pub fn show(book: Workbook, state: Size, sample: Size, screen_width: Size, height: Size) {
  pair = Pair.of(book, state, sample)
  all_lines = pair.rows()
  count = min(book.samples.size, max(height - all_lines.size - frame_rows, height.ceil_div(6)))
  problem_rows = if pair.now is :no_total(_) { 2 } else { 0 }
  lines = shortened(all_lines, height - count - frame_rows - problem_rows)
  first = (sample - count / 2).clamp(0, book.samples.size - count)
  var totals: List<List<Text>> = [pair.heading("Total")]
  for at in first..first + count {
    totals.push(Pair.of(book, state, at).total_row(book.samples[at]))
  }

  width = panel_width(lines + totals, screen_width)
  shown = fitted(lines + totals, width - 2)
  ui.column(width: :fixed(width), height: :fill, () => {
    ui.panel(book.samples[sample], height: :fill, () => {
      for at, row in lines {
        table_row(shown[at], row, is_heading: at == 0, is_bold: at == lines.size - 1)
      }

      if pair.now is :no_total(problem) {
        ui.text("No total: {problem}.", style: Style { color: :red })
      }
    })

    ui.panel("Invoice {sample + 1} of {book.samples.size}", height: :fixed(count + 3), () => {
      for at, row in totals {
        table_row(
          shown[lines.size + at],
          row,
          is_heading: at == 0,
          is_bold: first + at - 1 == sample,
        )
      }
    })
  })
}

// If the invoice is too long, its first lines are left out, since the taxes and the total come
// last.
fn shortened(rows: [List<Text>], room: Int) -> List<List<Text>> {
  kept = max(room - 2, 1)
  if rows.size <= kept + 2 { return copy rows }
  more: List<Text> = ["… {rows.size - kept - 1} more"]
  [rows[0], more] + rows.last_items(kept)
}

fn table_row(text: Str, cells: [Text], is_heading: Bool, is_bold: Bool) {
  if is_heading { return ui.label(text, style: Style { dim: true }) }
  has_changed = cells.get(3) is some(change) and not change.is_empty()
  ui.label(text, style: Style { color: if has_changed { :yellow } else { :usual }, bold: is_bold })
}

fn amounts_width(rows: [List<Text>]) -> Size { table_width(rows.map(row => [Text()] + row[1..])) }

// Returns the width of the panels, with their borders.
fn panel_width(rows: [List<Text>], screen_width: Size) -> Int {
  wanted = max(table_width(rows) + 2, min_width)
  needed = min_title_width + amounts_width(rows) + 2
  max(
    min(wanted, max(screen_width - outline_width, screen_width / 2)),
    min(needed, screen_width - min_outline_width),
  )
}

// Lines up the rows in `width`, with shorter titles if need be. An amount that's cut off can be
// read as another, so if they still don't fit, Previous is left out, and then Change.
fn fitted(rows: [List<Text>], width: Int) -> List<Text> {
  title_width = width - amounts_width(rows)
  if title_width < min_title_width
      and (rows[0].find("Previous") else rows[0].find("Change")) is some(column) {
    return fitted(
      rows.map(row => row.first_items(column) + row[min(column + 1, row.size)..]),
      width,
    )
  }

  aligned(rows.map(row => [tui.truncate(row[0], max(title_width, min_title_width))] + row[1..]))
}
