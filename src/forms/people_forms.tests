// Entering and correcting names, and closing the form for new ones.
import /src/desk { Desk, clear, dialog_text, escape, paste, save }
import /src/roll { member_count }
import /src/samples { ana, approved_fence, beto, fence_meeting, village_notice, village_record }

test "names are entered one after another, or pasted as a list" {
  var desk = Desk(Record.new(village_notice()))
  desk.press("3aAna\r{paste("Beto\r\r\n Celia  Ruiz\r\n")}\r{escape}")
  desk.press("gGil\r")
  expect desk.screen(escape).contains("3 members")
  expect desk.app.record().people.values().map(person => (person.name, person.is_member))
    == [("Ana", true), ("Beto", true), ("Celia Ruiz", true), ("Gil", false)]
}

test "a list pasted with a word processor's line breaks has a member for each line" {
  var desk = Desk(Record.new(village_notice()))
  desk.press("3a{paste("Ana Ruiz\x0bBeto Paz")}\r")
  expect desk.app.record().people.values().map(person => person.name) == ["Ana Ruiz", "Beto Paz"]
}

test "a pasted list is split exactly where Unicode says that a line has to end" {
  for code in 1..=0x3000 {
    char = Char.of(u32(code)) else continue
    if not char.is_space() and not char.is_unsafe_to_print() { continue }

    pasted = "Ana{char}Ruiz"
    has_break = code is 0xa | 0xb | 0xc | 0xd | 0x85 | 0x2028 | 0x2029  // from UAX #14
    var desk = Desk(Record.new(village_notice()))
    desk.press("3a{paste(pasted)}\r")
    expect desk.app.record().people.size == if has_break { 2 } else { 1 }
  }
}

test "a name and a membership can be corrected" {
  var desk = Desk(village_record())
  desk.press("3e María\r \r")
  expect desk.app.record().people[ana] == Person { name: "Ana María", is_member: false }
}

test "a name that can't be seen is blank" {
  var desk = Desk(village_record())
  expect desk.screen("3{each("a", "e{clear}")}{paste("\u{200b}")}{save}").contains("can't be blank")
  expect desk.app.record() == village_record()
}

test "nobody is listed twice" {
  var desk = Desk(village_record())
  keys = each("a DARÍO", "aDario", "a{paste("Zoe\rzoe")}", "e{clear}beto")
  expect desk.screen("3{keys}{save}").contains("is already listed")
  expect desk.app.record() == village_record()
}

test "a pasted name isn't a new one because of a character that can't be seen" {
  var desk = Desk(village_record())
  name = each("Da\u{200b}río", "Darío\u{feff}", "Da\u{200e}río", "Darío\u{2800}")
  expect desk.screen("3{each("a", "g", "e{clear}")}{paste(name)}{save}")
    .contains("is already listed")
  expect desk.app.record() == village_record()
}

fn desk_with_jose() -> Desk {
  var desk = Desk.on_another_day(village_record())
  for keys in ["3a{paste("José K’an")}\r", escape] { desk.press(keys) }
  desk
}

test "a name isn't a new one because of its apostrophe" {
  var desk = desk_with_jose()
  before = copy desk.app.record()
  keys = "{each("a", "g", "e{clear}")}{each("José K'an", "Jose Kan")}{save}"
  expect desk.screen(keys).contains("is already listed") and desk.app.record() == before
}

test "a name is found with any apostrophe or none, and is shown as it was typed" {
  var desk = desk_with_jose()
  desk.press("/{each("K'an", "Kʼan", "K´an", "kan")}\r 9:00\r")
  expect desk.minutes().contains("09:00 José K’an arrived")
}

test "the form says that Enter adds the names" {
  var desk = Desk.at_nine(fence_meeting())
  expect dialog_text(desk.screen("3{each("a", "g")}")).contains("Enter adds the names.")
}

test "Esc asks before it drops a pasted list, which can still be added" {
  var desk = Desk.at_nine(fence_meeting())
  question = desk.screen("3a{paste("Gil\nHugo\nInés")}{escape}")
  expect question.contains("Are you sure?") and question.contains("3 names haven't been added.")
  form = desk.screen(each("n", escape))
  expect form.contains("Gil") and form.contains("Hugo") and form.contains("Inés")
  expect not desk.screen("\r{escape}").contains("Are you sure?") and desk.app.form is none
  expect member_count(desk.app.record().people) == 8
}

test "y drops the name that wasn't added, and closes the form" {
  var desk = Desk.at_nine(fence_meeting())
  expect desk.screen("3aGil\rHugo{escape}").contains("1 name hasn't been added.")
  screen = desk.screen("y")
  expect desk.app.form is none and screen.contains("of 6 members")
  expect screen.contains("Gil") and not screen.contains("Hugo")
}

type Keying = typed | pasted | pasted_blanks | repeated | enter(is_agreed: Bool) | leave(Reply)
type Reply = yes | no | escaped

test "each name is added, is still in the field, or was dropped by y to a question that counted it" (
  steps: List<Keying>,
  is_member: Bool,
  has_voted: Bool,
) {
  record = if has_voted { approved_fence() } else { fence_meeting() }
  opening = if is_member { "a" } else { "g" }
  var desk = Desk.at_nine(record)
  var listed = record.people.values().map(person => person.name), in_field = List<Text>()
  desk.press("3{opening}")
  for number, step in steps.first_items(12) {
    match step {
      :typed => {
        desk.press("Gil {number}{paste("\n")}")
        in_field.push("Gil {number}")
      }
      :pasted => {
        desk.press(paste("Hugo {number}\r\n\r\nInés {number}\u{2028}"))
        in_field.append(["Hugo {number}", "Inés {number}"])
      }
      :pasted_blanks => desk.press(paste(" \u{200b}\n\t\n"))
      :repeated => {
        desk.press(paste("Ana\n"))
        in_field.push("Ana")
      }
      :enter(is_agreed) => {
        is_asked = desk.screen("\r").contains("Are you sure?")
        if is_asked {
          desk.press(if is_agreed { "y" } else { "n" })
        }

        if not in_field.has("Ana") and (is_agreed or not is_asked) {
          listed.append(replace(edit in_field, []))
        }
      }
      :leave(reply) => {
        form = copy desk.app.form
        screen = desk.screen(escape)
        expect screen.contains("Are you sure?") == not in_field.is_empty()
        if not in_field.is_empty() {
          expect screen.contains("│ {in_field.size.with_noun("name hasn't", "names haven't")} been")
          desk.press(["y", "n", escape][Int(reply)])
        }

        if in_field.is_empty() or reply is :yes {
          expect desk.app.form is none
          in_field = []
          desk.press(opening)
        } else {
          expect desk.app.form == form
        }
      }
    }

    expect desk.app.record().people.values().map(person => person.name) == listed
  }
}

test "Esc closes any other form at once, whatever has been typed in it" {
  var desk = Desk.at_nine(fence_meeting())
  keys = each("1e", "1n", "2e", "2a", "3e", "3p", "4a", "4v", "t")
  expect not desk.screen("{keys}Zoe{escape}").contains("Are you sure?")
  expect desk.app.form is none and desk.app.record() == fence_meeting()
}
