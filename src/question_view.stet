// The open question, as a dialog that takes the next key for its answer.
import extra/term_ui as ui
import extra/tui { Style }
import ./app { App, Question }
import ./workbook { Workbook }

pub fn show(edit app: App) {
  question = app.question else return
  ui.dialog("question", "Are you sure?", width: :fit, gap: 1, () => {
    ui.text(wording(question, app.book.value))
    ui.text("Press y to go ahead, or any other key to cancel.", style: Style { bold: true })
  })

  ui.intercept_keys(event => {
    if event is :key(:char('c'), :ctrl) { return false }
    if event is :key(:char('y' | 'Y'), :plain) {
      app.attempt(draft => draft.agree())
    } else {
      app.decline()
    }

    true
  })
}

fn wording(question: Question, book: Workbook) -> Text {
  match question {
    :remove(:state(at)) =>
      "Remove the state {book.states[at].name}?\nIts outline and its rates go with it."
    :remove(:sample(at)) => "Remove the sample invoice {book.samples[at]}?\nIts amounts go with it."
    :remove(:charge(at)) =>
      "Remove the charge {book.charges[at].name}?\nIt goes from every state and invoice."
    :replace_report(file) =>
      "Replace {file}?\nIt holds a different report, and any notes in it will be lost."
  }
}
