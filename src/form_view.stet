// The open form, as a dialog.
import extra/term_ui as ui
import extra/tui { Style }
import ./app { App }
import ./form
import ./tables { width_of }

const min_label_width = 18
const max_label_width = 40
const max_visible_fields = 12

// The dialog is this much wider than its labels, if the screen has room.
const width_beside_labels = 42

// On a narrow screen, long labels leave this much for the largest amount and a scrollbar.
const amount_width = 28

pub fn show(edit app: App) {
  edit open = app.form else return
  var is_submitted = false, is_canceled = false
  wanted_width =
    width_of(open.fields.map(field => field.label)).clamp(min_label_width, max_label_width)
  ui.dialog("form", copy open.title, width: :fixed(wanted_width + width_beside_labels), () => {
    count = open.fields.size

    // A long form scrolls its fields, so that a refusal is always in sight.
    ui.with_size(height: :fixed(min(count, max_visible_fields)), (columns, _) => {
      label_width = min(wanted_width, max(columns - amount_width, min_label_width))
      ui.scroll("fields", takes_focus: false, () => {
        for at, edit field in open.fields {
          ui.row(gap: 1, () => {
            ui.label(field.label, width: :fixed(label_width))
            if ui.text_input("field {at}", edit field.typed, placeholder: field.current) {
              if at + 1 < count { ui.focus("field {at + 1}") } else { is_submitted = true }
            }
          })
        }
      })
    })

    ui.text(open.problem, style: Style { color: :red, bold: true })
    if not open.hint.is_empty() { ui.text(open.hint) }
    ui.text(
      "Enter goes on, and saves at the last field. An empty field keeps the value shown. Esc cancels.",
      style: Style { dim: true },
    )
    is_canceled = ui.is_pressed(:escape)
  })

  if is_submitted { form.submit(edit app) }
  if is_canceled { app.form = none }
}
