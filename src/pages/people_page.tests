import /src/desk { Desk, clear, down, escape, paste, save }
import /src/record { Record }
import /src/roll { Person }
import /src/samples { ana, dario, elena, first_call, village_record }

test "names are entered one after another, or pasted as a list" {
  var desk = Desk(Record.new(first_call()))
  desk.press("3aAna\r{paste("Beto\r\r\n Celia  Ruiz\r\n")}\r{escape}")
  desk.press("gGil\r")
  expect desk.screen(escape).contains("3 members")
  expect desk.app.record().people.values().map(person => (person.name, person.is_member))
    == [("Ana", true), ("Beto", true), ("Celia Ruiz", true), ("Gil", false)]
}

test "nobody is listed twice" {
  var desk = Desk(village_record())
  keys = each("a DARÍO", "a{paste("Zoe\rzoe")}", "e{clear}beto")
  expect desk.screen("3{keys}{save}").contains("is already listed")
  expect desk.app.record() == village_record()
}

test "a name and a membership can be corrected" {
  var desk = Desk(village_record())
  desk.press("3e María\r \r")
  expect desk.app.record().people[ana] == Person { name: "Ana María", is_member: false }
}

test "a search ignores accents and case, and the keys act on what it found" {
  var desk = Desk(village_record())
  expect not desk.screen("3/DARIO\r").contains("Beto")
  desk.press("e")
  expect desk.app.form?.purpose == :person(dario)
  desk.press(escape)
  expect desk.screen(escape).contains("Beto")
  desk.press("/el{down}\re")
  expect desk.app.form?.purpose == :person(elena)
}

test "the letters of a search aren't shortcuts" {
  var desk = Desk(village_record())
  desk.press("3/qa1\re")
  expect not desk.session.has_quit() and desk.app.form is none and desk.app.page is :people
}
