// Drafts the minutes as plain text, to be read out, printed and signed.
import ./names
import ./proceedings { Proceedings, Vote }
import ./record { MotionId, Record }
import ./roll { member_count }
import ./waiting
import ./wording

// This fits both a printed page and a panel on an 80-column screen.
const line_width = 74

type Draft { lines: List<Text> = [] }

fn Draft.write(edit self, paragraph: Str, indent: Size = 0) {
  for line in wording.rows(names.tidy(paragraph), line_width - indent) {
    @lines.push(" ".repeat(indent) + line)
  }
}

fn Draft.list_item(edit self, item: Str, indent: Size = 0) {
  for row in wording.hanging_rows(names.tidy(item), line_width - indent) {
    @lines.push(" ".repeat(indent) + row)
  }
}

fn Draft.new_paragraph(edit self, paragraph: Str, indent: Size = 0) {
  @lines.push("")
  @write(paragraph, indent)
}

fn Draft.heading(edit self, title: Str) {
  @new_paragraph(title)
  @write("-".repeat(title.size))
}

pub fn lines(proceedings: Proceedings) -> List<Text> {
  var draft = Draft {}
  draft.opening(proceedings.record)
  draft.motions(proceedings)
  draft.waiting_matters(proceedings)
  draft.movements(proceedings.record)
  draft.voter_lists(proceedings)
  draft.heading("SIGNATURES")
  draft.new_paragraph("Chair: ________________________ Secretary: ________________________")
  draft.lines
}

pub fn text(proceedings: Proceedings) -> Text { lines(proceedings).join("\n") + "\n" }

fn Draft.opening(edit self, record: Record) {
  notice = record.notice
  @write("DRAFT MINUTES OF THE ASSEMBLY")
  if notice.is_placeholder() {
    @write("THE NOTICE HASN'T BEEN ENTERED, so these dates are only placeholders.")
  } else {
    @write(notice.community)
  }

  @new_paragraph("Date: {notice.meets_on}, on {wording.meeting_call(notice)}")
  if notice.first_called_for is some(first_meeting) { @write("First called for: {first_meeting}") }
  if not notice.place.is_empty() { @write("Place: {notice.place}") }
  @write("Notice posted: {notice.posted_on}, {notice.days_given().with_noun("day", "days")} ahead")
  @write("Members on the roll: {member_count(record.people)}")
  @write(wording.proxy_rules(record.proxy_rules))
}

fn numbered_title(record: Record, motion: MotionId) -> Text {
  position = record.motions.keys().find(motion) else panic("the motion is on the agenda")
  "{position + 1}. {record.motions[motion].title}"
}

fn Draft.motions(edit self, proceedings: Proceedings) {
  record = proceedings.record
  @heading("MOTIONS")
  if record.motions.is_empty() { @new_paragraph("None.") }
  for motion, _ in record.motions {
    @new_paragraph(numbered_title(record, motion))
    if record.notice.first_called_for is not none { @write(wording.motion_call(record, motion), 3) }
    for rule in wording.motion_rules(record, motion) { @write(rule, 3) }
    if proceedings.last_vote(motion) is none { @new_paragraph(wording.not_put, 3) }
    for vote in proceedings.votes {
      if vote.motion == motion { @vote(record, vote) }
    }
  }
}

fn Draft.vote(edit self, record: Record, vote: Vote) {
  @new_paragraph("Vote at {vote.at.label()}: {wording.tally(vote.tally)}.", 3)
  @write("Entitled to vote: {wording.attendance(vote.voters, vote.turnout.members)}.", 3)
  uncounted = vote.turnout.eligible - vote.tally.total()
  if uncounted > 0 { @write("Entitled, but not in the tally: {uncounted}.", 3) }
  if uncounted < 0 { @write("Counted beyond those entitled: {-uncounted}.", 3) }
  @write(wording.outcome(record, vote), 3)
  if vote.verdict.is_certified { @write("The tally is certified.", 3) }
}

fn Draft.waiting_matters(edit self, proceedings: Proceedings) {
  @heading("MATTERS THAT MUST WAIT FOR ANOTHER MEETING")
  matters = waiting.matters(proceedings)
  if matters.is_empty() { @new_paragraph("None.") }
  for matter in matters {
    @new_paragraph(numbered_title(proceedings.record, matter.motion))
    @write(wording.why_it_waits(proceedings, matter), 3)
    @write("Next: {matter.next_call.title}.", 3)
  }
}

fn Draft.movements(edit self, record: Record) {
  @heading("ARRIVALS, DEPARTURES AND PROXIES")
  @lines.push("")
  movements = record.log.filter(entry => entry.event is :movement(_))
  if movements.is_empty() { @write("None.") }
  for entry in movements { @list_item(wording.entry(record, entry)) }

  others = record.people.values().filter(person => not person.is_member)
  if not others.is_empty() {
    @new_paragraph("Not members: {others.map(person => person.name).join("; ")}")
  }
}

fn Draft.voter_lists(edit self, proceedings: Proceedings) {
  people = proceedings.record.people
  @heading("WHO COULD VOTE")
  if proceedings.votes.is_empty() { @new_paragraph("No votes were taken.") }
  for vote in proceedings.votes {
    @new_paragraph("{numbered_title(proceedings.record, vote.motion)}, at {vote.at.label()}")
    if vote.voters.is_empty() { @write("Nobody.", 3) }
    for member, presence in vote.voters { @list_item(wording.voter(people, member, presence), 3) }
  }
}
