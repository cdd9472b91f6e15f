import ./notice { Notice }
import ./samples {
  ana, arrival, beto, celia, dario, departure, first_call, guest, parcels, proxy, record_of,
  vote_on, well,
}

fn minutes_after(later: [record.Entry]) -> Text {
  opening = [ana, beto, celia, guest].map(person => arrival("10:00", person))
  text(Proceedings(record_of(opening + [proxy("09:30", dario, guest)] + later)))
}

test "the minutes of a meeting with a recount and a matter left over" {
  later = [vote_on("10:30", well, 4, 1), vote_on("10:35", well, 3, 0), departure("10:40", guest)]
  expect minutes_after(later) == """
    DRAFT MINUTES OF THE ASSEMBLY
    Ejido El Sabino

    Date: 2027-03-14, on first call
    Place: Casa ejidal
    Notice posted: 2027-03-04, 10 days ahead
    Members on the roll: 5
    Anyone may hold proxies, up to 1 each.

    MOTIONS
    -------

    1. Repair the well
       Subject: Ordinary business. Proxies count.
       Quorum: 1/2 plus one of the members, which takes 4.
       Majority: more than 1/2 of the eligible attendance.

       Vote at 10:30: 4 for, 1 against, 0 abstaining.
       Entitled to vote: 4 of 5 members (3 in person, 1 by proxy).
       Counted beyond those entitled: 1.
       Tally too large: 5 were counted but only 4 could vote, so it can't be
       certified.

       Vote at 10:35: 3 for, 0 against, 0 abstaining.
       Entitled to vote: 4 of 5 members (3 in person, 1 by proxy).
       Entitled, but not in the tally: 1.
       Approved: 3 voted for it, and it needed 3 (more than 1/2 of 4).
       The tally is certified.

    2. Divide the pasture
       Subject: Land rights. Proxies don't count.
       Quorum: at least 3/4 of the members, which takes 4.
       Majority: at least 2/3 of the eligible attendance.

       Not put to a vote.

    MATTERS THAT MUST WAIT FOR ANOTHER MEETING
    ------------------------------------------

    2. Divide the pasture
       Not put to a vote.

    ARRIVALS, DEPARTURES AND PROXIES
    --------------------------------

    09:30 Darío gave a proxy to Gil
    10:00 Ana arrived
    10:00 Beto arrived
    10:00 Celia arrived
    10:00 Gil arrived
    10:40 Gil left

    Not members: Gil

    WHO COULD VOTE
    --------------

    1. Repair the well, at 10:30
       Ana
       Beto
       Celia
       Darío, represented by Gil

    1. Repair the well, at 10:35
       Ana
       Beto
       Celia
       Darío, represented by Gil

    SIGNATURES
    ----------

    Chair: ________________________ Secretary: ________________________

    """
}

test "a matter that must wait is listed with its reason" {
  later = [departure("10:20", guest), vote_on("10:30", well, 0, 0), vote_on("10:40", parcels, 3, 0)]
  waiting = """
    -

    1. Repair the well
       No quorum: 3 could vote, and this subject needs 4.

    2. Divide the pasture
       Improper notice: it was posted 10 days ahead, and this subject needs at
       least 30.
    """
  expect minutes_after(later).contains(waiting)
}

test "an empty record has minutes too" {
  expect text(Proceedings(Record.new(first_call()))).count("None.") == 3
}

test "the minutes don't pass off a missing notice as a real one" {
  record = Record.new(Notice.placeholder(first_call().meets_on))
  expect text(Proceedings(record)).contains("THE NOTICE HASN'T BEEN ENTERED")
}
