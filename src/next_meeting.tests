import json
import random
import ./minutes
import ./random_meetings { random_meeting }
import ./recount
import ./roll { Person }
import ./samples { admission, ana, arrival, beto, carla, date }

fn next_after(record: Record, meets_on: Str) -> Record {
  call(Proceedings(record), "The school", date("2027-03-14"), date(meets_on))
}

fn calls(record: Record) -> List<Text> {
  record.motions.map((_, motion) => "{motion.title}: {motion.call.name}")
}

test "the next meeting has the members and the waiting motions, and nothing that happened" {
  held = samples.busy_meeting()
  next = next_after(held, "2027-03-22")
  expect calls(next) == ["C: first", "D: second", "E: first"]
  expect next.people.map((_, person) => person.name) == ["Ana", "Beto", "Carla", "Darío", "Elena"]
  expect next.log.is_empty()
  expect next.notice == Notice {
    community: "Ejido El Sabino",
    place: "The school",
    first_called_for: date("2027-03-14"),
    posted_on: date("2027-03-14"),
    meets_on: date("2027-03-22"),
  }
}

test "someone who was admitted is an ordinary member of the next meeting, in the same place" {
  var held = samples.record_of([admission("09:10", beto)])
  held.people[beto].is_member = false
  next = next_after(held, "2027-03-24")
  expect next.people.entry_list() == samples.villagers().entry_list()[..5] and next.log.is_empty()
}

test "a motion that lacks its quorum on second call goes back to a first" {
  var second = next_after(samples.parcel_meeting(), "2027-03-28")
  expect calls(second) == ["Parcel: second"]
  for person in [ana, beto, carla] { second.add_entry(arrival("09:00", person)) }
  expect minutes.text(Proceedings(second)).contains("No quorum: at most 3 could vote")

  third = call(Proceedings(second), "", date("2027-03-28"), date("2027-04-28"))
  expect calls(third) == ["Parcel: first"] and third.notice.first_called_for is none
}

test "if nothing waits, the next meeting is a first call with an empty agenda" {
  held = json.decode_saved<Record>(samples.older_file)
  next = next_after(held, "2027-03-24")
  expect next.motions.is_empty() and next.notice.first_called_for is none
  expect next.people == held.people and next.subjects == held.subjects
}

test "the notice is posted between the two meetings, even if there's no second call" {
  held = Proceedings(samples.meeting_on(each(["Fence"], ["Parcel"]), []))
  expect call(held, "", date("2027-03-13"), date("2027-04-13")) fails :posted_before_this_meeting
  expect call(held, "", date("2027-04-14"), date("2027-04-13")) fails :posted_after_meeting
  expect call(held, "", date("2027-03-14"), date("2027-03-14")).notice.days_given() == 0
}

test "after any meeting, the next has what a separate count left waiting, on the call that it gave" {
  var rng = random.new(11), second_calls = 0, decided = 0
  for _ in 0..400 {
    held = random_meeting(edit rng)
    next = Proceedings(next_after(held, "2027-03-24")).record
    left = held.motions.keys().filter(motion => not recount.is_settled(held, motion))
    expect next.motions.values() == left.map(motion => Motion {
      ..held.motions[motion],
      call: recount.next_call(held, motion),
    })

    expect next.people.values()
      == held.people
        .filter((id, _) => recount.is_on_roll(held, held.log, id))
        .map((_, person) => Person { name: person.name, is_member: true })
    expect next.subjects.entry_list() == held.subjects.entry_list()
    expect next.proxy_rules == held.proxy_rules and next.log.is_empty()

    has_second_call = left.any(motion => recount.next_call(held, motion) is :second)
    expect next.notice.first_called_for
      == if has_second_call { some(held.notice.meets_on) } else { none }
    if has_second_call { second_calls += 1 }
    decided += held.motions.size - left.size
  }

  expect 30 < second_calls < 370 and decided > 30
}
