// Drafts the minutes as plain text, to be read out, printed and signed.
import ./draft { Draft }
import ./proceedings { Proceedings, Vote }
import ./record { MotionId, Record }
import ./roll { Roll, member_count }
import ./waiting { Matter }
import ./wording

pub fn lines(proceedings: Proceedings) -> List<Text> {
  var draft = Draft {}
  closing_roll = proceedings.closing_roll()
  matters = waiting.matters(proceedings)
  write_opening(edit draft, proceedings.record, closing_roll)
  write_motions(edit draft, proceedings, matters)
  write_waiting_matters(edit draft, proceedings, matters)
  write_movements(edit draft, proceedings.record, closing_roll)
  write_voter_lists(edit draft, proceedings)
  draft.heading("SIGNATURES")
  draft.new_paragraph("Chair: ________________________ Secretary: ________________________")
  draft.lines
}

pub fn text(proceedings: Proceedings) -> Text { lines(proceedings).join("\n") + "\n" }

fn write_opening(edit draft: Draft, record: Record, closing_roll: Roll) {
  notice = record.notice
  draft.write("DRAFT MINUTES OF THE ASSEMBLY")
  if notice.is_placeholder() {
    draft.write("THE NOTICE HASN'T BEEN ENTERED, so these dates are only placeholders.")
  } else {
    draft.write(notice.community)
  }

  draft.new_paragraph("Date: {notice.meets_on}, on {wording.meeting_call(notice)}")
  if notice.first_called_for is some(first_meeting) {
    draft.write("First called for: {first_meeting}")
  }

  if not notice.place.is_empty() { draft.write("Place: {notice.place}") }
  draft.write(
    "Notice posted: {notice.posted_on}, {notice.days_given().with_noun("day", "days")} ahead"
  )
  members = member_count(closing_roll)
  admitted = members - member_count(record.people)
  remark = if admitted == 0 { "" } else { " ({admitted} admitted at this meeting)" }
  draft.write("Members on the roll: {members}{remark}")
  draft.write(wording.proxy_rules(record.proxy_rules))
}

fn numbered_title(record: Record, motion: MotionId) -> Text {
  position = record.motions.keys().find(motion) else panic("the motion is on the agenda")
  "{position + 1}. {record.motions[motion].title}"
}

// The size of the roll by which a motion's heading gives its quorum. That's the roll at its first
// vote, or when it came closest to one if it was never put.
fn members_for_heading(proceedings: Proceedings, matters: [Matter], motion: MotionId) -> Size {
  proceedings.votes.first_where(vote => vote.motion == motion)?.turnout.members
    else matters.first_where(matter => matter.motion == motion)?.turnout.members
    else panic("a motion that was never put is waiting")
}

fn write_motions(edit draft: Draft, proceedings: Proceedings, matters: [Matter]) {
  record = proceedings.record
  draft.heading("MOTIONS")
  if record.motions.is_empty() { draft.new_paragraph("None.") }
  for motion, _ in record.motions {
    draft.new_paragraph(numbered_title(record, motion))
    if record.notice.first_called_for is not none {
      draft.write(wording.motion_call(record, motion), 3)
    }

    heading_members = members_for_heading(proceedings, matters, motion)
    for rule in wording.motion_rules(record, motion, heading_members) { draft.write(rule, 3) }
    if proceedings.last_vote(motion) is none { draft.new_paragraph(wording.not_put, 3) }
    for vote in proceedings.votes {
      if vote.motion == motion { write_vote(edit draft, record, vote, heading_members) }
    }
  }
}

// The quorum is given again only if an admission has changed it from the one in the heading.
fn write_vote(edit draft: Draft, record: Record, vote: Vote, heading_members: Size) {
  draft.new_paragraph("Vote at {vote.at.label()}: {wording.tally(vote.tally)}.", 3)
  quorum = wording.motion_quorum(record, vote.motion, vote.turnout.members)
  if quorum != wording.motion_quorum(record, vote.motion, heading_members) {
    draft.write(quorum, 3)
  }

  draft.write("Entitled to vote: {wording.attendance(vote.voters, vote.turnout.members)}.", 3)
  uncounted = vote.turnout.eligible - vote.tally.total()
  if uncounted > 0 {
    draft.write("Entitled, but not in the tally: {uncounted}.", 3)
  }

  if uncounted < 0 {
    draft.write("Counted beyond those entitled: {-uncounted}.", 3)
  }

  draft.write(wording.outcome(record, vote), 3)
  if vote.verdict.is_certified { draft.write("The tally is certified.", 3) }
}

fn write_waiting_matters(edit draft: Draft, proceedings: Proceedings, matters: [Matter]) {
  draft.heading("MATTERS THAT MUST WAIT FOR ANOTHER MEETING")
  if matters.is_empty() { draft.new_paragraph("None.") }
  for matter in matters {
    draft.new_paragraph(numbered_title(proceedings.record, matter.motion))
    draft.write(wording.why_it_waits(proceedings, matter), 3)
    draft.write("Next: {matter.next_call.title}.", 3)
  }
}

fn write_movements(edit draft: Draft, record: Record, closing_roll: Roll) {
  draft.heading("ARRIVALS, DEPARTURES AND PROXIES")
  draft.lines.push("")
  movements = record.log.filter(entry => entry.event is :movement(_))
  if movements.is_empty() { draft.write("None.") }
  for entry in movements { draft.list_item(wording.entry(record, entry)) }

  others = closing_roll.values().filter(person => not person.is_member)
  if not others.is_empty() {
    draft.new_paragraph("Not members: {others.map(person => person.name).join("; ")}")
  }
}

fn write_voter_lists(edit draft: Draft, proceedings: Proceedings) {
  people = proceedings.record.people
  draft.heading("WHO COULD VOTE")
  if proceedings.votes.is_empty() { draft.new_paragraph("No votes were taken.") }
  for vote in proceedings.votes {
    draft.new_paragraph("{numbered_title(proceedings.record, vote.motion)}, at {vote.at.label()}")
    if vote.voters.is_empty() { draft.write("Nobody.", 3) }
    for member, presence in vote.voters {
      draft.list_item(wording.voter(people, member, presence), 3)
    }
  }
}
