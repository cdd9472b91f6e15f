// Values that several modules' tests start from.
import time { Date }
import ./notice { Notice }

pub fn date(text: Str) -> Date { Date.parse(text) else panic("a test's date is valid") }

pub fn first_call() -> Notice {
  Notice {
    community: "Ejido El Sabino",
    place: "Casa ejidal",
    call: :first,
    posted_on: date("2027-03-04"),
    meets_on: date("2027-03-14"),
  }
}
