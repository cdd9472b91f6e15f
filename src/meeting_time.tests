import ./samples { date, local_time }

test "a time reads back as it's shown" (minutes: u16) {
  expect parse(Minute(minutes).label()) == Minute(minutes)
}

test "times are typed on a 24-hour clock" {
  expect parse(" 9:05 ") == Minute(545) and parse("00:15+1") == Minute(1455)
  expect parse(each("", "9", "9:5", "24:00", "10:60", "-1:00", "10:00+", "10:00pm")) is none
}

test "the computer's clock is used only on the day of the meeting, and the night after it" {
  (day, clock, expected) = each(
    ("2027-03-13", "23:59", "none"),
    ("2027-03-14", "10:30", "10:30"),
    ("2027-03-15", "05:59", "05:59+1"),
    ("2027-03-15", "06:00", "none"),
    ("2027-03-16", "01:00", "none"),
  )
  expect (from_clock(local_time(day, clock), date("2027-03-14"))?.label() else "none") == expected
}
