import ./samples { date, village_notice }

test "notice is counted in calendar days" {
  expect village_notice().days_given() == 10
  leap = Notice { ..village_notice(), posted_on: date("2028-02-28"), meets_on: date("2028-03-01") }
  expect leap.days_given() == 2
}

test "dates have to be in order" {
  expect village_notice().date_problem() is none
  expect Notice { ..village_notice(), posted_on: date("2027-03-14") }.date_problem() is none
  expect Notice { ..village_notice(), posted_on: date("2027-03-15") }.date_problem()
    == :posted_after_meeting
  expect Notice { ..village_notice(), first_called_for: date("2027-03-04") }.date_problem() is none
  expect Notice { ..village_notice(), first_called_for: date("2027-03-05") }.date_problem()
    == :posted_before_first_call
}

test "a period includes both of its ends" {
  period = Period { min_days: 8, max_days: 15 }
  expect [7, 8, 15, 16].map(days => period.allows(days)) == [false, true, true, false]
  expect Period { min_days: 30 }.allows(9000)
}

test "a period is shown as it can be typed" {
  expect Period.read(each("8-15", "8 to 15"))?.text() == "8 to 15"
  expect Period.read(each("30", "At least 30"))?.text() == "at least 30"
}

test "what isn't a period is refused" {
  expect Period.read(each("", "-8", "8-", "15-8", "a week")) is none
}
