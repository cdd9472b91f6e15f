// Drafts a meeting's notice as plain text, to be printed, signed and posted.
import ./draft { Draft }
import ./record { Record }
import ./roll { member_count }
import ./wording

const blank = "________________________"

pub fn text(record: Record) -> Text {
  notice = record.notice
  var draft = Draft {}
  draft.write("DRAFT NOTICE OF THE ASSEMBLY")
  draft.write(notice.community)
  draft.new_paragraph("Place: {if notice.place.is_empty() { blank } else { notice.place }}")
  draft.write("Date: {notice.meets_on}")
  draft.write("Hour: {blank}")
  if notice.first_called_for is some(date) { draft.write("First called for: {date}") }
  draft.write("Notice posted: {notice.posted_on}")

  draft.heading("AGENDA")
  if record.motions.is_empty() { draft.new_paragraph("None.") }
  for row, motion in record.motions.keys() {
    draft.new_paragraph("{row + 1}. {record.motions[motion].title}")
    draft.write(wording.motion_call(record, motion), 3)
    draft.write(wording.motion_subject(record, motion), 3)
    draft.write(wording.motion_quorum(record, motion, member_count(record.people)), 3)
  }

  draft.heading("SIGNATURE")
  draft.new_paragraph("Convener: {blank}")
  draft.lines.join("\n") + "\n"
}
