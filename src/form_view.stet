// The open form, as a dialog.
import extra/term_ui as ui
import extra/tui { Style }
import ./app { App }
import ./form

const label_width = 18
const max_visible_fields = 12

pub fn show(edit app: App) {
  edit open = app.form else return
  var is_submitted = false, is_canceled = false
  ui.dialog("form", copy open.title, width: :fixed(60), () => {
    count = open.fields.size

    // A long form scrolls its fields, so that a refusal is always in sight.
    ui.scroll("fields", takes_focus: false, height: :fixed(min(count, max_visible_fields)), () => {
      for at, edit field in open.fields {
        ui.row(gap: 1, () => {
          ui.label(field.label, width: :fixed(label_width))
          if ui.text_input("field {at}", edit field.typed, placeholder: field.current) {
            if at + 1 < count { ui.focus("field {at + 1}") } else { is_submitted = true }
          }
        })
      }
    })

    ui.text(open.problem, style: Style { color: :red, bold: true })
    ui.text(
      "Enter goes on, and saves at the last field. An empty field keeps the value shown. Esc cancels.",
      style: Style { dim: true },
    )
    is_canceled = ui.is_pressed(:escape)
  })

  if is_submitted { form.submit(edit app) }
  if is_canceled { app.form = none }
}
