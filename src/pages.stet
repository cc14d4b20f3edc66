// The pages that are only for reading: a worked calculation, the states side by side, and help.
import extra/tui
import ./app { App }
import ./comparison { Pair }
import ./tables { width_of }
import ./worked { calculation }

pub type Page = worked | states | help

// The space between two calculations that are side by side.
const gutter = 4

const help = """
  A tax's base is everything nested under it, charges and other taxes alike.
  A charge under several taxes counts once in each base, and is billed once.

  Arranging
    ↑ ↓      select a row
    ← →      take it out of its tax, or nest it under the tax beside it
    m        move it under any tax, with a preview
    c        count a charge under another tax as well
    u U      undo, redo
  Taxes
    t        add a tax over the selected row (over everything, on the total)
    i        mark it as calculated on a total that includes itself (incl.)
    r        round it half up (≈), half even or down, or keep it exact
    j        share one base (&) with the tax under it, or stop sharing
    b        give it a margin, a reduction, or a tax under it to deduct (*):
             its base is the whole × (100% + margin) × (100% - reduction),
             and a deduction never takes it below zero
    a        make it the same in every state that has it: copy its rate,
             incl., rounding, margin, reduction and deduction, just once
  Charges
    g f d    add a price of goods, a freight or a discount
    Enter    edit the selected tax or charge
    x        remove it
  Sample invoices and states
    [ ]      another invoice       n N D    add, edit or remove one
    Tab      another state         s S X    copy, rename or remove one
  Results
    w        the worked calculation of this invoice
    v        this invoice in every state
    p        print every worked calculation to a text file
  """

pub fn Page.title(self, app: App) -> Text {
  sample = app.book.samples[app.sample]
  match self {
    :worked => "Worked calculation: {sample}"
    :states => "{sample}, in every state"
    :help => "Keys"
  }
}

pub fn help_lines() -> List<Text> { help.lines().map(line => Text(line)) }

// The two arrangements are side by side if they fit, and otherwise the present one comes first.
pub fn worked_lines(app: App, width: Int) -> List<Text> {
  state = app.book.states[app.state]
  items = app.book.items(app.sample)
  now = calculation(state.outline, items)
  previous = state.previous else return now

  left = headed("PREVIOUS", calculation(previous, items))
  right = headed("NOW", now)
  changes = headed("WHAT CHANGED", Pair.of(app.book.value, app.state, app.sample).changes().lines())
  if width_of(left) + gutter + width_of(right) > width {
    return right + [Text()] + left + [Text()] + changes
  }

  side_by_side(left, right) + changes
}

fn headed(title: Str, lines: [Text]) -> List<Text> { [Text(title)] + lines }

// Steps are separated by empty lines, and each starts level with the one beside it.
fn side_by_side(left: [Text], right: [Text]) -> List<Text> {
  column = width_of(left) + gutter
  left_steps = left.split_where(line => line.is_empty()).map(step => copy step)
  right_steps = right.split_where(line => line.is_empty()).map(step => copy step)
  var lines = List<Text>()
  for step in 0..max(left_steps.size, right_steps.size) {
    (left_step, right_step) = (left_steps.get(step) else [], right_steps.get(step) else [])
    for at in 0..max(left_step.size, right_step.size) {
      start = left_step.get(at) else ""
      lines.push(
        "{start}{" ".repeat(column - tui.display_width(start))}{right_step.get(at) else ""}"
      )
    }

    lines.push("")
  }

  lines
}
