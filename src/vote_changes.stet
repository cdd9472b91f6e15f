// What a change to the record would do to the votes that are already in it.
import ./proceedings { Proceedings, Vote }
import ./record { MotionId, Record }
import ./verdict { Verdict }
import ./wording

// One change of rule can take the vote from hundreds of members.
const max_details = 3

// A vote in the words of the minutes, so that a new title, name or rule makes it another.
type Account { motion: MotionId, verdict: Verdict, brief: Text, details: List<Text> }

fn Account.new(record: Record, vote: Vote) -> Account {
  var details: List<Text> = [wording.tally(vote.tally), wording.outcome(record, vote)]
  details.push(wording.motion_call(record, vote.motion))
  details.append(wording.motion_rules(record, vote.motion, vote.turnout.members))
  details.append(vote.voters.map((id, presence) => wording.voter(record.people, id, presence)))
  brief = wording.vote_in_brief(record, vote)
  Account { motion: vote.motion, verdict: vote.verdict, brief, details }
}

fn accounts(proceedings: Proceedings) -> List<Account> {
  proceedings.votes.map(vote => Account(proceedings.record, vote))
}

// The vote in brief, and then the details that `other` doesn't share.
fn Account.contrasted(self, label: Str, other: Account) -> List<Text> {
  common = Set.of(other.details)
  own = @details.filter(detail => not common.has(detail))
  var lines: List<Text> = ["{label}: {@brief}"]
  for detail in own.first_items(max_details) { lines.push("- {detail}") }
  if own.size > max_details { lines.push("- and {own.size - max_details} more") }
  lines
}

// A vote that's removed has no `after`.
type Change { before: Account, after: Account? }

fn Change.keeps_result(self) -> Bool { @after?.verdict == @before.verdict }

fn Change.lines(self) -> List<Text> {
  after = @after else return ["Before: {@before.brief}"]
  @before.contrasted("Before", after) + after.contrasted("After", @before)
}

fn changes(before: Proceedings, after: Proceedings) -> List<Change> {
  // Two attempts in one minute can be alike, and then each needs a match of its own.
  var lost = List<Account>(), gained = accounts(after)
  for account in accounts(before) {
    if gained.find(account) is some(kept) { gained.remove(kept) } else { lost.push(account) }
  }

  var found = List<Change>()
  for account in take lost {
    successor = gained.find_where(other => other.motion == account.motion)
    found.push(Change { before: account, after: successor.map(at => gained.remove(at)) })
  }

  found
}

// What to show the secretary first. It's empty if every recorded vote stays as it was.
pub fn warnings(before: Proceedings, after: Proceedings) -> List<Text> {
  var changed = changes(before, after)
  if changed.is_empty() { return [] }

  // A long list runs off the screen, so the results that change go at its top.
  changed.sort_by(change => change.keeps_result())
  ["This changes {changed.size.with_noun("recorded vote", "recorded votes")}."]
    + changed.flat_map(change => change.lines())
}
