import ./next_meeting
import ./proceedings { Proceedings }
import ./samples { admission, date, guest, short_meeting, village_notice }

test "the notice of a meeting that has a motion on each call" {
  held = Proceedings(short_meeting())
  expect text(next_meeting.call(held, "Casa ejidal", date("2027-03-14"), date("2027-04-13"))) == """
    DRAFT NOTICE OF THE ASSEMBLY
    Ejido El Sabino

    Place: Casa ejidal
    Date: 2027-04-13
    Hour: ________________________
    First called for: 2027-03-14
    Notice posted: 2027-03-14

    AGENDA
    ------

    1. Fence
       Call: second call.
       Subject: Ordinary business. Proxies count.
       Quorum: any number of the members, which takes 1.

    2. Parcel
       Call: first call.
       Subject: Land rights. Proxies don't count.
       Quorum: at least 3/4 of the members, which takes 4.

    SIGNATURE
    ---------

    Convener: ________________________

    """
}

test "a first call's notice gives each motion's call too, and a blank for a missing place" {
  var record = short_meeting()
  record.notice.place = ""
  draft = text(record)
  expect draft.count("Call: first call.") == 2 and not draft.contains("First called for")
  expect draft.contains("Place: ____")
}

test "an empty agenda says so" {
  expect text(Record.new(village_notice())).contains("------\n\nNone.")
}

test "an admission at the meeting doesn't change its notice" {
  var record = short_meeting()
  record.add_entry(admission("09:10", guest))
  expect text(record) == text(short_meeting())
}
