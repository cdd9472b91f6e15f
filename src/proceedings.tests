import ./roll { PersonId }
import ./samples {
  admission, ana, arrival, arrivals, beto, carla, dario, departure, guest, minute, parcels, proxy,
  record_of, village_record, vote_on, well,
}

// Four of the five members are the quorum for the well.
fn with_four_present(later: [record.Entry]) -> Proceedings {
  Proceedings(record_of([ana, beto, carla, dario].map(person => arrival("10:00", person)) + later))
}

fn verdicts(proceedings: Proceedings) -> List<Verdict> {
  proceedings.votes.map(vote => vote.verdict)
}

test "a quorum that's lost before a vote can be regained for the next" {
  proceedings = with_four_present([
    departure("10:20", ana),
    vote_on("10:30", well, 3, 0),
    arrival("10:40", ana),
    vote_on("10:50", well, 3, 1),
  ])
  expect verdicts(proceedings) == [:no_quorum, :approved]
  expect proceedings.last_vote(well)?.at == minute("10:50")
  expect proceedings.hall_at(minute("10:20")).present.size == 3
}

test "leaving after a vote doesn't undo it, even in the same minute" {
  proceedings = with_four_present([vote_on("10:30", well, 4, 0), departure("10:30", ana)])
  expect verdicts(proceedings) == [:approved]
}

test "a member who voted in person and by proxy spoils the tally, and a recount mends it" {
  proceedings = with_four_present([
    proxy("09:00", ana, guest),
    arrival("09:00", guest),
    vote_on("10:30", well, 3, 2),
    vote_on("10:35", well, 2, 2),
  ])
  expect verdicts(proceedings) == [:tally_too_large, :rejected]
}

test "a motion waits unless it was approved or rejected" {
  expect with_four_present([]).waiting() == [well, parcels]
  expect with_four_present([vote_on("10:30", well, 5, 0)]).waiting() == [well, parcels]
  expect with_four_present([vote_on("10:30", well, 0, 4)]).waiting() == [parcels]
}

test "a motion is decided only once" {
  expect with_four_present([
    vote_on("10:30", well, 0, 4),
    vote_on("10:40", well, 4, 0),
  ]) fails :already_decided(_, _)
}

test "a log that can't have happened is refused" {
  expect with_four_present([departure("09:00", ana)]) fails :impossible(_, _)
  expect with_four_present([proxy("09:00", ana, PersonId(99))]) fails :unknown_id
  expect with_four_present([vote_on("11:00", MotionId(99), 1, 0)]) fails :unknown_id
  expect Proceedings(Record { ..village_record(), subjects: Map() }) fails :unknown_id
  unsorted = Record { ..village_record(), log: [arrival("11:00", ana), arrival("10:00", beto)] }
  expect Proceedings(unsorted) fails :out_of_order
}

test "an admission counts in the votes after it, and not in those before, even in the same minute" {
  proceedings = Proceedings(
    record_of(
      arrivals([ana, beto, carla, guest])
        + [vote_on("10:00", well, 4, 0), admission("10:00", guest), vote_on("10:00", well, 4, 0)]
    )
  )
  expect verdicts(proceedings) == [:no_quorum, :approved]
  expect proceedings.votes.map(vote => (vote.turnout.members, vote.voters.has(guest)))
    == [(5, false), (6, true)]
}

test "a proxy can't be given before its member's admission, or held if that takes a member" {
  expect with_four_present([
    proxy("09:00", guest, ana),
    admission("09:10", guest),
  ]) fails :impossible(_, Refusal { reason: :has_no_vote, .. })

  var record = record_of([proxy("09:00", ana, guest), admission("09:10", guest)])
  record.proxy_rules.holder_must_be_member = true
  expect Proceedings(record) fails :impossible(_, Refusal { reason: :not_a_member, .. })
}

test "someone who isn't listed can't be admitted" {
  expect with_four_present([admission("09:00", PersonId(99))]) fails :unknown_id
}
