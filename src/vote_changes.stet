// What a change to the record would do to the votes that are already in it.
import ./proceedings { Proceedings, Vote }
import ./record { MotionId, Record }
import ./wording

// A vote in the words of the minutes, so that a new title, name or rule makes it another.
type Account { motion: MotionId, brief: Text, details: List<Text> }

fn Account.new(record: Record, vote: Vote) -> Account {
  var details: List<Text> = [wording.tally(vote.tally), wording.outcome(record, vote)]
  details.append(wording.motion_rules(record, vote.motion))
  details.append(vote.voters.map((id, presence) => wording.voter(record.people, id, presence)))
  Account { motion: vote.motion, brief: wording.vote_in_brief(record, vote), details }
}

fn accounts(proceedings: Proceedings) -> List<Account> {
  proceedings.votes.map(vote => Account(proceedings.record, vote))
}

// What to show the secretary first. It's empty if every recorded vote stays as it was.
pub fn warnings(before: Proceedings, after: Proceedings) -> List<Text> {
  // Two attempts in one minute can be alike, and then each needs a match of its own.
  var lost = List<Account>(), gained = accounts(after)
  for account in accounts(before) {
    if gained.find(account) is some(kept) { gained.remove(kept) } else { lost.push(account) }
  }

  if lost.is_empty() { return [] }

  var lines: List<Text> = ["This changes a vote that's already recorded."]
  for account in lost { lines.push("Before: {account.brief}") }
  for account in gained { lines.push("After: {account.brief}") }
  lines
}
