import ./samples { date, village_notice }
import ./subject { land_rights, ordinary_business }
import ./threshold

// A motion's call, and the notice of its meeting.
type Calling = (Call, Notice)

fn first_call() -> Calling { (:first, village_notice()) }

fn long_notice() -> Calling {
  (:first, Notice { ..village_notice(), posted_on: date("2027-02-12") })
}

fn second_call() -> Calling {
  (:second, Notice { ..village_notice(), first_called_for: date("2027-03-04") })
}

// Judges a vote in a community of 100 members.
fn of_100(
  subject: Subject,
  calling: Calling,
  eligible: Size,
  votes: (Size, Size, Size),
) -> Verdict {
  tally = Tally { in_favor: votes.0, against: votes.1, abstaining: votes.2 }
  judge(subject, calling.0, calling.1, Turnout { members: 100, eligible }, tally)
}

test "one member can make the quorum" {
  expect of_100(ordinary_business, first_call(), 50, (50, 0, 0)) == :no_quorum
  expect of_100(ordinary_business, first_call(), 51, (50, 0, 0)) == :approved
  expect of_100(land_rights, long_notice(), 74, (74, 0, 0)) == :no_quorum
}

test "exactly two thirds is enough, and one vote less isn't" {
  expect of_100(land_rights, long_notice(), 75, (50, 25, 0)) == :approved
  expect of_100(land_rights, long_notice(), 75, (49, 0, 26)) == :rejected
}

test "a second call has its own quorum and notice" {
  expect of_100(ordinary_business, second_call(), 3, (2, 1, 0)) == :approved
  expect of_100(ordinary_business, second_call(), 0, (0, 0, 0)) == :no_quorum
  expect of_100(land_rights, second_call(), 51, (34, 17, 0)) == :approved
}

test "a unanimous vote doesn't mend a notice that was too short or too long" {
  expect of_100(land_rights, first_call(), 100, (100, 0, 0)) == :improper_notice
  expect of_100(ordinary_business, long_notice(), 100, (100, 0, 0)) == :improper_notice
}

test "one abstention too many spoils a tally, and an empty one decides nothing" {
  expect of_100(ordinary_business, first_call(), 60, (40, 20, 0)) == :approved
  expect of_100(ordinary_business, first_call(), 60, (40, 20, 1)) == :tally_too_large
  expect of_100(ordinary_business, first_call(), 60, (0, 0, 0)) == :no_votes
}

test "the majority is a share of what the subject says" {
  (base, needed) = each((Base.votes_cast, 11), (Base.attendance, 41), (Base.roll, 51))
  rules = Subject { ..ordinary_business, base }
  expect of_100(rules, first_call(), 80, (needed, 10, 5)) == :approved
  expect of_100(rules, first_call(), 80, (needed - 1, 10, 5)) == :rejected
}

test "a tie rejects a motion under any rule" {
  lax = Subject { ..ordinary_business, majority: threshold.any_number }
  expect of_100(lax, first_call(), 60, (30, 30, 0)) == :rejected
  expect of_100(lax, first_call(), 60, (0, 0, 60)) == :rejected
}

test "one member can bring a share of the roll within reach" {
  rules = Subject { ..land_rights, base: :roll }
  expect of_100(rules, second_call(), 66, (66, 0, 0)) == :out_of_reach
  expect of_100(rules, second_call(), 67, (66, 0, 0)) == :rejected
  expect of_100(rules, second_call(), 67, (67, 0, 0)) == :approved
}

test "any other kind of majority is out of reach too, if everyone together falls short" {
  half_plus_one = ordinary_business.first_call.quorum
  rules = Subject {
    ..ordinary_business,
    majority: half_plus_one,
    base: each(:attendance, :votes_cast),
  }

  expect of_100(rules, second_call(), 1, (1, 0, 0)) == :out_of_reach
  expect of_100(rules, second_call(), 2, (1, 0, 0)) == :rejected
  expect of_100(rules, second_call(), 2, (2, 0, 0)) == :approved
}
