// Shows the notice, and the subjects for which it was posted in time.
import extra/term_ui as ui
import /src/app { App }
import /src/forms/notice_form
import /src/notice { Call }
import /src/record { Record }
import /src/widgets { caution, fact, good, strong }
import /src/wording

pub fn show(edit app: App) {
  ui.scroll("notice", () => facts(app.record()))
  if ui.is_pressed(:char('e'), help: "edit") { app.form = notice_form.open(app.record().notice) }
  if ui.is_pressed(:char('n'), help: "next meeting") { app.begin_next_meeting() }
  if ui.is_pressed(:char('w'), help: "write to a file") { app.draft_notice() }
}

fn facts(record: Record) {
  notice = record.notice
  if notice.is_placeholder() { return ui.text("Press e to enter the notice.") }

  fact("Community", notice.community)
  fact("Place", notice.place)
  fact("Meeting date", "{notice.meets_on}, on {wording.meeting_call(notice)}")
  if notice.first_called_for is some(date) { fact("First called for", "{date}") }
  fact("Notice posted", "{notice.posted_on}, {notice.days_given().with_noun("day", "days")} ahead")
  ui.label("")
  if notice.first_called_for is none { return subjects(record, :first) }

  // A motion on any subject can be on either call.
  for call in Call.all {
    ui.label("On {call.title}", style: strong)
    subjects(record, call)
  }
}

fn subjects(record: Record, call: Call) {
  for _, subject in record.subjects {
    period = subject.rules_for(call).notice
    if period.allows(record.notice.days_given()) {
      fact(subject.name, "Can be decided: it needs {period} days of notice.", good)
    } else {
      fact(subject.name, "Must wait: it needs {period} days of notice.", caution)
    }
  }
}
