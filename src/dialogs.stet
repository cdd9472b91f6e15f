// The boxes that open over a page.
import unicode
import extra/term_ui as ui
import extra/tui { Run }
import ./app { App }
import ./form { Choice, Field, Form }
import ./forms/door_forms
import ./forms/motion_forms
import ./forms/next_meeting_form
import ./forms/time_forms
import ./proceedings { Proceedings }
import ./wording
import ./widgets { bad, label_width, muted, plain, strong }

const text_width = 70
const dialog_width: ui.Length = :fixed(text_width + 4)

// Enter doesn't confirm, since it's the key that has just submitted the form.
pub fn confirmation(edit app: App) {
  warnings = app.confirmation?.warnings else return
  ui.dialog("confirmation", "Are you sure?", width: dialog_width, () => {
    for warning in warnings { ui.text(warning) }
    if ui.is_pressed(:char('y'), help: "go ahead") { app.confirm() }
    if ui.is_pressed(:char('n'), help: "go back") or ui.is_pressed(:escape) { app.decline() }
    ui.separator()
    ui.key_help()
  })
}

pub fn form_dialog(edit app: App) {
  edit form = app.form else return

  // A field that's half typed isn't an error until the form is submitted.
  remark = preview(app.document.proceedings.value, form) catch _ { none }
  var is_submitted = false, is_canceled = false
  ui.dialog("form", copy form.title, width: dialog_width, () => {
    is_submitted = fields(edit form)

    // The error comes first, since a remark that names many motions can run off the screen.
    if not form.error.is_empty() { ui.text(form.error, style: bad) }
    if remark is some(text) { ui.text(text, style: strong) }

    // The border cuts a long title short. It comes last, so that it can't push the fields away.
    if unicode.display_width(form.title) > text_width { ui.text("\n{form.title}") }
    if ui.is_pressed(:char('s'), mods: :ctrl) { is_submitted = true }
    if ui.is_pressed(:escape) { is_canceled = true }
    ui.separator()
    ui.text("Enter next, then save   Ctrl-S save   Ctrl-U clear   Esc cancel", style: muted)
  })

  if is_canceled { app.cancel() }
  if is_submitted and app.submit() is some(at_fault) { ui.focus(at_fault.name) }
}

// Says what the form would record as it stands, where that isn't plain from its fields.
fn preview(proceedings: Proceedings, form: Form) -> Text? {
  people = proceedings.record.people
  match form.purpose {
    :next_meeting => next_meeting_form.advice(form, proceedings)
    :proxy(_) => "To be held by {people[door_forms.read_holder(form, people)].name}."
    :vote(motion) => {
      at = time_forms.read_time(form)
      vote = proceedings.foresee(proceedings.hall_at(at), at, motion, motion_forms.read_tally(form))
      outcome = if vote.verdict is :no_votes {
        ""
      } else {
        wording.outcome(proceedings.record, vote)
      }

      "Entitled at {at.label()}: {wording.attendance(vote.voters, vote.turnout.members)}.\n{outcome}"
    }
    else => none
  }
}

// Returns true when Enter is pressed in the last field.
fn fields(edit form: Form) -> Bool {
  var is_entered = false
  for edit field in form.fields {
    if field_row(edit field) { is_entered = true }
  }

  questions = form.fields.map(field => field.question)
  current = questions.find_where(question => ui.has_focus(question.name)) else return false

  // The height is fixed so that the fields don't jump as the hint changes.
  ui.column(height: :fixed(3), () => ui.text("\n{questions[current].hint}", style: muted))

  if ui.is_pressed(:up) and current > 0 { ui.focus(questions[current - 1].name) }
  wants_next = ui.is_pressed(:down) or is_entered
  next = questions.get(current + 1) else return is_entered
  if wants_next { ui.focus(next.name) }
  false
}

// Returns true at Enter.
fn field_row(edit field: Field) -> Bool {
  question = field.question
  var is_entered = false
  ui.row(gap: 1, () => {
    has_focus = ui.has_focus(question.name)
    ui.label(if has_focus { ">" } else { " " }, style: strong)
    ui.label(question.label, style: if has_focus { strong } else { plain }, width: label_width)
    is_entered = match edit field.answer {
      :line(text) => ui.text_input(question.name, edit text)
      :lines(text) => ui.text_input(question.name, edit text, max_rows: 6)
      :choice(choice) => chooser(question.name, edit choice)
    }
  })

  is_entered
}

// Returns true at Enter.
fn chooser(name: Str, edit choice: Choice) -> Bool {
  var is_entered = false
  ui.control(name, width: :fill, has_focus => {
    count = choice.options.size
    if ui.is_pressed(:right) or ui.is_pressed(:char(' ')) {
      choice.chosen = (choice.chosen + 1) % count
    }

    if ui.is_pressed(:left) { choice.chosen = (choice.chosen + count - 1) % count }
    is_entered = ui.is_pressed(:enter)
    style = if has_focus { ui.theme().selection } else { plain }
    ui.styled_text([
      Run { text: "< {choice.options[choice.chosen]} >", style },
      Run { text: if has_focus { "  Space changes it" } else { "" }, style: muted },
    ])
  })

  is_entered
}
