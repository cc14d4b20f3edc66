// A page on the screen. It scrolls sideways, and part of an amount can be read as another amount,
// so whatever is cut has a mark.
import extra/term_ui as ui
import extra/tui { Style }
import ./app { App }
import ./comparison { across_states }
import ./pages { Page }
import ./tables { Table, width_of }

// How many columns a page of text moves at each step.
const step_width = 20

pub fn show(edit app: App, page: Page) {
  ui.panel(page.title(app), height: :fill, () => ui.with_size((columns, _) => {
    // The scrollbar takes a column.
    (width, steps) = (columns - 1, app.sideways_steps)
    has_more = match page {
      :worked => show_text(pages.worked_lines(app, width), steps * step_width, width)
      :states => show_states(across_states(app.book.value, app.sample, app.state), steps, width)
      :help => show_text(pages.help_lines(), steps * step_width, width)
    }

    if ui.is_pressed(:left) and steps > 0 { app.sideways_steps -= 1 }
    if ui.is_pressed(:right) and has_more { app.sideways_steps += 1 }
  }))
}

// Returns whether there's more to the right.
fn show_text(lines: [Text], first_column: Size, width: Int) -> Bool {
  ui.scroll_list("page", lines.size, at => scrolled_label(lines[at], first_column))
  first_column + width < width_of(lines)
}

fn scrolled_label(line: Str, first_column: Size) {
  indent = line.bytes.skip(0, " ")
  if line.is_blank() or first_column <= indent { return ui.label(line, first_column: first_column) }
  ui.row(() => {
    ui.label("…", width: :fixed(1))
    ui.label(line, width: :fill, first_column: first_column + 1)
  })
}

// Shows the rows' names, and as many states as fit from the one at `first`. Returns whether there
// are more to the right.
fn show_states(states: Table, first: Size, width: Int) -> Bool {
  count = states.column_count()
  var end = first + 1
  while end < count and states.columns(first, end + 1).layout().width() <= width { end += 1 }

  shown = states.columns(first, end)
  layout = if shown.layout().width() <= width { shown.layout() } else { shown.narrow_layout(width) }
  rows = shown.rows()
  ui.scroll_list("page", rows.size, at => ui.label(layout.line(rows[at])))
  ui.row(style: Style { bold: true }, () => {
    if first > 0 { ui.label("← {first} more") }
    if end < count {
      ui.label("{count - end} more →", align: :right, width: :fill)
    }
  })

  end < count
}
