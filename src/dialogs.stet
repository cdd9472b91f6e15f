// The boxes that open over a page.
import extra/term_ui as ui
import ./app { App }
import ./form { Field, Form }
import ./widgets { bad, label_width, muted, plain, strong }

const dialog_width: ui.Length = :fixed(74)

pub fn form_dialog(edit app: App) {
  edit form = app.form else return
  var is_submitted = false, is_canceled = false
  ui.dialog("form", copy form.title, width: dialog_width, () => {
    is_submitted = fields(edit form)
    if not form.error.is_empty() { ui.text(form.error, style: bad) }
    if ui.is_pressed(:char('s'), mods: :ctrl) { is_submitted = true }
    if ui.is_pressed(:escape) { is_canceled = true }
    ui.separator()
    ui.text("Enter next, then save   Ctrl-S save   Ctrl-U clear   Esc cancel", style: muted)
  })

  if is_canceled { app.form = none }
  if is_submitted and app.submit() is some(at_fault) { ui.focus(at_fault.name) }
}

// Returns true when Enter is pressed in the last field.
fn fields(edit form: Form) -> Bool {
  var is_entered = false
  for edit field in form.fields {
    if field_row(edit field) { is_entered = true }
  }

  questions = form.fields.map(field => field.question)
  current = questions.find_where(question => ui.has_focus(question.name)) else return false

  // The height is fixed so that the fields don't jump as the hint changes.
  ui.column(height: :fixed(3), () => ui.text("\n{questions[current].hint}", style: muted))

  if ui.is_pressed(:up) and current > 0 { ui.focus(questions[current - 1].name) }
  wants_next = ui.is_pressed(:down) or is_entered
  next = questions.get(current + 1) else return is_entered
  if wants_next { ui.focus(next.name) }
  false
}

// Returns true at Enter.
fn field_row(edit field: Field) -> Bool {
  question = field.question
  var is_entered = false
  ui.row(gap: 1, () => {
    has_focus = ui.has_focus(question.name)
    ui.label(if has_focus { ">" } else { " " }, style: strong)
    ui.label(question.label, style: if has_focus { strong } else { plain }, width: label_width)
    is_entered = match edit field.answer {
      :line(text) => ui.text_input(question.name, edit text)
    }
  })

  is_entered
}
