// The state of the interface, and what the user can do to it. It knows nothing about the terminal.
part app/selection, app/history, app/moves, app/taxes, app/form_changes, app/questions

import unicode
import ./clashes { has_no_new_tax, keeps_names_apart }
import ./edits { Edited, Misfit, Spot, children_of, parent_of }
import ./form { Form }
import ./names { Name, is_same_name }
import ./numbers { Money, Rate, Reduction }
import ./outline { Line, Mark, Outline, Tax }
import ./pages { Page }
import ./workbook { Charge, Conflict, State, Workbook }

// What the line at the foot of the screen says about the last key.
pub type Notice = quiet | done(Text) | refused(Text)

// `agreed` is a request to print even over a report that may have the user's notes in it.
pub type ReportRequest = unasked | agreed

pub data App {
  book: Frozen<Workbook>,
  state: Size = 0,
  sample: Size = 0,
  // The selected row of the outline. None is the top row, which stands for the invoice's total.
  cursor: Spot? = none,
  held: Held? = none,
  form: Form? = none,
  question: Question? = none,
  page: Page? = none,
  // How far the page is scrolled sideways. In the table of all states, a step is one state.
  sideways_steps: Size = 0,
  notice: Notice = :quiet,
  // The view uses no files, so it leaves printing to main.
  report_request: ReportRequest? = none,
  past: List<Version> = [],
  undone: List<Version> = [],
}

pub fn App.new(book: Workbook) -> App { App { book: Frozen.of(book) } }

pub fn App.outline(self) -> read Outline { @book.states[@state].outline }

pub fn App.lines(self) -> [Line] { @outline().lines }

// A key that doesn't apply to the selected row.
pub type Unfit = needs_line | needs_tax | needs_charge | is_outermost | has_no_neighbor

pub Unfit is Shown {
  fn text(self) -> Text {
    match self {
      :needs_line => "select a charge or a tax first"
      :needs_tax => "select a tax first"
      :needs_charge => "select a charge first"
      :is_outermost => "it's already outside every tax"
      :has_no_neighbor => "there's no tax beside it to nest it under"
    }
  }
}

// Runs an action on a copy, so that one that's refused changes nothing but the notice.
pub fn App.attempt(
  edit self,
  action: fn(edit App) fails outline.Refusal | Misfit | Conflict | Unfit,
) {
  claim if @notice is :refused(_) { identical(self, App { ..old self, notice: @notice }) }

  var draft = App { ..self, notice: :quiet }
  action(edit draft) catch reason {
    @notice = :refused("Refused: {reason}.")
    return
  }

  self = draft
}

pub fn App.open_page(edit self, page: Page?) {
  @page = page
  @sideways_steps = 0
  @notice = :quiet
}
