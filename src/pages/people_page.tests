// Finding people at the door, and recording their arrivals, departures and proxies.
import /src/desk { Desk, clear, down, escape, save }
import /src/samples {
  ana, arrival, beto, dario, departure, elena, fence_meeting, guest, local_time, proxy, record_of,
  village_record,
}

test "a search ignores accents and case, and the keys act on what it found" {
  var desk = Desk(village_record())
  expect not desk.screen("3/DARIO\r").contains("Beto")
  desk.press("e")
  expect desk.app.form?.purpose == :person(dario)
  desk.press(escape)
  expect desk.screen(escape).contains("Beto")
  desk.press("/l{down}\re")
  expect desk.app.form?.purpose == :person(elena)
}

test "the letters of a search aren't shortcuts" {
  var desk = Desk(village_record())
  expect desk.screen("3/qa1\re").contains("Nobody matches.")
  expect not desk.session.has_quit()
    and desk.app.form is none
    and desk.app.selection.page is :people
}

test "namesakes can be told apart at the door by their certificate numbers" {
  var record = village_record()
  record.people[ana].name = "María Guadalupe Hernández Rodríguez (1041)"
  record.people[beto].name = "María Guadalupe Hernández Rodríguez (2210)"
  var desk = Desk(record)
  screen = desk.screen("3")
  expect screen.contains("(1041)") and screen.contains("(2210)")
}

test "Space records an arrival and then a departure, at the time on the clock" {
  var desk = Desk(village_record())
  expect desk.screen("3 ").contains("Attendance: 1 of 5 members (1 in person, 0 by proxy)")
  desk.app.clock.now = local_time("2027-03-15", "00:20")
  expect desk.screen(" ").contains("00:20+1 Ana left.")
  expect desk.app.record().log == [arrival("10:00", ana), departure("00:20+1", ana)]
}

test "an arrival before one that's already recorded is refused" {
  var desk = Desk(record_of([arrival("10:30", ana)]))
  expect desk.screen("3 ").contains("At 10:30, Ana is already present.")
}

test "a member who arrives takes the place of their proxy" {
  var desk = Desk(record_of([arrival("09:00", guest)]))
  expect desk.screen("3pfe").contains("To be held by Félix.")
  expect desk.screen("\r\r").contains("1 of 5 members (0 in person, 1 by proxy)")
  screen = desk.screen(" ")
  expect screen.contains("1 of 5 members (1 in person, 0 by proxy)")
  expect screen.contains("Present, proxy suspended")
  expect desk.screen(" ").contains("By proxy: Félix")
  expect desk.screen("r\r").contains("0 of 5 members")
}

test "a proxy is refused if its holder is unclear or the rules forbid it" {
  (holder, reason) = each(
    ("el", "2 names match, such as Elena; Félix."),
    ("Zoe", "Nobody has that name."),
    ("ana", "Ana can't hold their own proxy."),
    ("Félix", "Félix would hold more proxies than the rules allow."),
  )
  var desk = Desk(record_of([proxy("09:00", beto, guest)]))
  expect desk.screen("3p{holder}{save}").contains(reason)
  expect desk.app.record().log.size == 1
}

test "a proxy counts once its holder has come, and both rows say so" {
  var desk = Desk.at_nine(fence_meeting())
  desk.press("3pBeto{save}")
  expect desk.standing_of("Ana") == "Holder away: Beto"
  expect desk.standing_of("Beto") == "Absent, holds 1 proxy"
  expect desk.screen("{down} ").contains("Attendance: 2 of 5 members (1 in person, 1 by proxy)")
  expect desk.standing_of("Ana") == "By proxy: Beto"
  expect desk.standing_of("Beto") == "Present, holds 1 proxy"
}

test "a holder's whole name wins over a longer one that contains it, but a part of it doesn't" {
  var desk = Desk.at_nine(fence_meeting())
  for keys in ["3aMariana\r", escape] { desk.press(keys) }
  expect desk.screen("{down}pana").contains("To be held by Ana.")
  expect desk.screen("{clear}an{save}").contains("2 names match, such as Ana; Mariana.")
  expect desk.app.record().log.is_empty()
}
