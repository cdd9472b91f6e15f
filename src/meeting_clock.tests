// The time that entries get: when it's held, what moves it, and what undo does to it.
import random
import ./desk { Desk, clear, dialog_text, down, escape, save, up }
import ./random_meetings { random_meeting }
import ./record { Event }
import ./samples {
  admission, ana, arrival, arrivals, beto, carla, departure, elena, fence_meeting, guest,
  local_time, low_quorum_record, minute, proxy, quorate_record, record_of, village_record, vote_on,
  well,
}

test "on another day the time is asked for once, and then held until it's changed" {
  var desk = Desk(village_record())
  desk.app.clock.now = local_time("2027-04-01", "16:00")
  expect desk.screen("3 ").contains("The meeting isn't today.")
  expect desk.screen("9:30\r{down} t{clear}11:00\r ").contains("Clock held at 11:00")
  expect desk.app.record().log
    == [arrival("09:30", ana), arrival("09:30", beto), departure("11:00", beto)]
}

test "a blank time goes back to the computer's clock" {
  var desk = Desk(village_record())
  desk.press("3t9:00\r t{clear}\r ")
  expect desk.app.record().log == [arrival("09:00", ana), departure("10:00", ana)]
}

test "a held time is offered, and moves up to the admission" {
  var desk = Desk.on_another_day(fence_meeting(arrivals([guest])))
  expect dialog_text(desk.screen("t9:05\r3/felix\rm")).contains("Time 09:05")
  expect desk.screen("{clear}9:10\r").contains("Clock held at 09:10")
}

test "a held time moves up to a revocation, so that proxy doesn't count in the next vote" {
  opening = [arrival("09:00", ana), arrival("09:00", beto), proxy("09:00", carla, ana)]
  var desk = Desk.on_another_day(low_quorum_record(opening))
  screen = desk.screen("t9:00\r3/carla\rr{clear}10:00\r")
  expect screen.contains("Clock held at 10:00") and screen.contains("Attendance: 2 of 5")
  expect desk.screen("4v").contains("Entitled at 10:00: 2 of 5")
  desk.press("3{save}")
  expect desk.app.proceedings().votes[0].verdict == :no_quorum
  expect desk.screen("u").contains("Clock held at 10:00")
  expect desk.screen("u").contains("Clock held at 09:00")
}

test "a held time moves up to a later proxy or a corrected departure, and never back" {
  var desk = Desk.on_another_day(record_of([arrival("08:00", elena), departure("09:00", elena)]))
  expect desk.screen("t9:00\r3pBeto\r{clear}8:30\r").contains("Clock held at 09:00")
  expect desk.screen("{down}pFélix\r{clear}9:20\r").contains("Clock held at 09:20")
  expect desk.screen("5{down}e{clear}9:45\r").contains("Clock held at 09:45")
  expect desk.app.record().log[1..]
    == [proxy("08:30", ana, beto), proxy("09:20", beto, guest), departure("09:45", elena)]
}

test "a clock that's held moves up to a later vote, so the next entries follow it" {
  var desk = Desk(quorate_record([]))
  desk.press("4t9:30\rv4\r\r\r{clear}11:00\r3 ")
  expect desk.app.record()
    == quorate_record([vote_on("11:00", well, 4, 0), departure("11:00", ana)])
}

test "a held clock moves up to a vote whose time is corrected" {
  var desk = Desk(quorate_record([vote_on("09:30", well, 4, 0)]))
  expect desk.screen("t9:30\r5e\r\r\r{clear}11:00\ry").contains("Clock held at 11:00")
}

test "the time of an entry that's declined isn't held" {
  var desk = Desk(quorate_record([vote_on("09:30", well, 4, 0)]))
  desk.app.clock.now = local_time("2027-04-01", "16:00")
  desk.press("3 9:10\rn")
  expect desk.app.clock.held_at is none
}

test "undoing a vote whose time was mistyped puts the held clock back" {
  var desk = Desk(quorate_record([]))
  desk.press("4t9:30\rv4\r\r\r{clear}19:35\ru3 ")
  expect desk.screen("4v4\r\r\r{clear}9:35\r").contains("No quorum: 3 could vote")
}

test "undo leaves a time that was set after the change" {
  var desk = Desk(quorate_record([]))
  expect desk.screen("4t9:30\rv4\r\r\r{clear}9:40\rt{clear}9:50\ru").contains("held at 09:50")
}

test "undo puts back a time that was set again to the minute where the change left it" {
  var desk = Desk.at_nine(fence_meeting())
  expect desk.screen("3/felix\rm{clear}9:10\rt{clear}9:10\ru").contains("Clock held at 09:00")
}

// Each way to make or move an entry: its page, and the keys that come before its time.
const timed_changes: List<(Text, Text)> = [
  ("3", " "),
  ("3", "pAna"),
  ("3", "r"),
  ("3", "m"),
  ("4", "v"),
  ("5", "e"),
]

table kind(event: Event) -> Str {
  :movement(:arrival(_))    => "arrival"
  :movement(:departure(_))  => "departure"
  :movement(:proxy(_))      => "proxy"
  :movement(:revocation(_)) => "revocation"
  :movement(:admission(_))  => "admission"
  :vote(_, _)               => "vote"
}

test "only a change that's kept moves the held clock, and never leaves it before that entry" {
  set_time_limit(120s)
  var rng = random.new(10), moves = 0, moved_by = Set<Text>()
  for _ in 0..800 {
    var desk = Desk.on_another_day(random_meeting(edit rng))
    if rng.below(3) > 0 { desk.press("t9:05\r") }
    (held, before) = (desk.app.clock.held_at, copy desk.app.record())

    (page, keys) = timed_changes[rng.below(timed_changes.size)]
    desk.press("{page}{down.repeat(rng.below(5))}{keys}")
    if desk.app.form is not none {
      desk.press("{down.repeat(3)}{clear}9:{rng.below(15).zero_pad(2)}{save}")
      desk.press(if rng.below(2) == 0 { "y" } else { "n" })
      desk.press("{clear}{escape}")
    }

    log = desk.app.record().log
    entered = log.first_where(entry => {
      log.count(other => other == entry) > before.log.count(other => other == entry)
    })

    if held is some(at) {
      expect desk.app.clock.held_at == max(at, entered?.at else at)
      if entered is some(entry) and entry.at > at { moved_by.add(kind(entry.event)) }
    }

    if desk.app.clock.held_at != held { moves += 1 }
    desk.press("u")
    expect desk.app.record() == before and desk.app.clock.held_at == held
  }

  expect moves > 30
  expect moved_by.keys().sorted()
    == ["admission", "arrival", "departure", "proxy", "revocation", "vote"]
}
