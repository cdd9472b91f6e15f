// What stays selected as the record changes, on each page that has a list.
import random { Rng }
import ./desk { Desk, clear, down, escape, paste, save, up }
import ./meeting_time { Minute }
import ./random_meetings { random_meeting }
import ./record { Entry, MotionId, Record, SubjectId }
import ./roll { PersonId, member_count }
import ./samples {
  ana, approved_fence, carla, dario, elena, fence_meeting, guest, meeting_on, proxy, village_record,
}

// What a row is about, wherever it is in its list.
type Row = proxies | subject(SubjectId) | person(PersonId) | motion(MotionId) | entry(Entry)

table page_of(row: Row) -> Char {
  :proxies or :subject(_) => '2'
  :person(_)              => '3'
  :motion(_)              => '4'
  :entry(_)               => '5'
}

fn is_in(record: Record, row: Row) -> Bool {
  match row {
    :proxies => true
    :subject(id) => record.subjects.has(id)
    :person(id) => record.people.has(id)
    :motion(id) => record.motions.has(id)
    :entry(entry) => record.log.has(entry)
  }
}

// The row that a key would act on.
fn Desk.selected_row(edit self) -> Row? {
  @press("e")
  purpose = try @app.form?.purpose
  @press(escape)
  match purpose {
    :proxy_rules => :proxies
    :subject(id) => :subject(id)
    :person(id) => :person(id)
    :motion(id) => :motion(id)
    :entry(position) => :entry(@app.record().log[position])
    else => panic("e corrects the selected row")
  }
}

test "a member who was found is still the selected one after their holder is listed" {
  var desk = Desk(village_record())
  expect desk.screen("3/elena\rpZoe{save}").contains("List a guest first, with g.")
  for keys in [escape, "gZoe\r", escape] { desk.press(keys) }
  expect desk.screen("pZoe{save}").contains("Elena gave a proxy to Zoe.")
}

// None of these asks for another row. The keys are split where Esc could be read as Alt.
const errands: List<List<Text>> = [
  [escape],
  [" "],
  ["aZoe\r", escape, "y"],  // The second time it's refused, so Esc asks.
  ["gAbel\r", escape, "y"],
  ["e{clear}Yuri{save}", escape],
  ["pAn{save}", escape],
  ["t{clear}11:00\r"],
]

test "whoever is found stays selected until another row is chosen" (choices: List<u8>, row: u8) {
  set_time_limit(120s)
  var desk = Desk(village_record())
  desk.press("3/{each("", "l", "dario")}\r{down.repeat(row % 6)}")
  found = desk.selected_row() else panic("someone is selected")
  for choice in choices.first_items(6) {
    for keys in errands[choice % errands.size] { desk.press(keys) }
    expect desk.selected_row() == found
  }
}

test "a newcomer who was searched for is the one who arrives, even after a question" {
  var desk = Desk.at_nine(approved_fence())
  expect desk.screen("3/Zoe\raZoe\r").contains("Are you sure?")
  for keys in ["y", escape] { desk.press(keys) }
  screen = desk.screen(" ")
  expect screen.contains("09:00 Zoe arrived.") and screen.contains("Attendance: 6 of 6 members")
  expect desk.app.hall().present.has(ana)
}

test "a new guest is selected if the search found nobody, even if it was misspelled" {
  (search, arrived) = each(("Soe", "Zoe"), ("Car", "Carla"))
  var desk = Desk.at_nine(fence_meeting())
  for keys in ["3/{search}\rgZoe\r", escape] { desk.press(keys) }
  expect desk.screen(" ").contains("09:00 {arrived} arrived.")
}

test "adding people keeps whoever was found, or else selects the first who matches, or the first" {
  (search, expected) = each(
    ("\r{down}", "Beto"),
    ("el\r{down}", "Félix"),
    ("Zoe\r", "Zoe Paz"),
    ("ruiz\r", "Hugo Ruiz"),
    ("zoe ruiz\r", "Zoe Ruiz"),
    ("Soe\r", "Abel"),
  )
  var desk = Desk.at_nine(each(fence_meeting(), approved_fence()))
  desk.press("3/{search}{each("a", "g")}{paste("Abel\nHugo Ruiz\nZoe Paz\nZoe Ruiz")}\r")
  if desk.app.confirmation is not none { desk.press(each("y", "n\ry")) }
  desk.press(escape)
  some(:person(selected)) = desk.selected_row() else panic("someone is selected")
  expect desk.app.record().people[selected].name == expected
  expect desk.screen().contains("Darío")
}

test "each Enter is an addition of its own, so the first newcomer stays selected" {
  var desk = Desk.at_nine(fence_meeting())
  for keys in ["3/Zoe\raGil\rZoe\r", escape] { desk.press(keys) }
  expect desk.screen(" ").contains("09:00 Gil arrived.")
}

test "an addition that's declined leaves the search as it was" {
  var desk = Desk.at_nine(approved_fence())
  for keys in ["3/Zoe\raZoe\rn", escape] { desk.press(keys) }
  screen = desk.screen("y")
  expect screen.contains("Find: Zoe") and screen.contains("Nobody matches.")
  expect desk.app.form is none and member_count(desk.app.record().people) == 5
}

test "saving a correction ends the search, even if it's refused or declined" {
  var desk = Desk.at_nine(approved_fence())
  for keys in ["3/carla\re{clear}{each("Ana{save}", "Zoe{save}n")}", escape] { desk.press(keys) }
  expect not desk.screen().contains("Find:") and desk.app.record() == approved_fence()
  expect desk.selected_row() == :person(carla)
}

test "undoing a deletion keeps the row that was chosen since, or else selects who is restored" {
  (keys, arrived) =
    each(("dy{down}{down}", "Darío"), ("dy", "Ana"), ("{down.repeat(5)}dy", "Félix"))
  var desk = Desk.at_nine(fence_meeting())
  screen = desk.screen("3{keys}u ")
  expect screen.contains("09:00 {arrived} arrived.")
  expect desk.app.record().people.values() == fence_meeting().people.values()
}

test "turning to another page and back isn't choosing another row" {
  var desk = Desk.at_nine(fence_meeting())
  expect desk.screen("3{down}{down}dy43u ").contains("09:00 Carla arrived.")
}

test "undoing a deletion keeps the motion that was chosen since" {
  var desk = Desk.at_nine(meeting_on(["Fence", "Well", "Road", "School"], []))
  desk.press("4dy{down}uv")
  expect desk.app.form?.title == "Vote on Road"
}

test "undoing a correction ends a search that only the new name matched" {
  var desk = Desk.at_nine(fence_meeting())
  expect desk.screen("3{down}e{clear}Mateo Darío{save}/dario\ru ").contains("09:00 Beto arrived.")
}

// Answers any question, and closes any form.
fn Desk.finish(edit self, answer: Str) {
  if @app.confirmation is not none { @press(answer) }
  if @app.form is not none { @press("{clear}{escape}") }
}

// It has few entries, so that most rows can be deleted, and no two of them are alike.
fn short_random_meeting(edit rng: Rng) -> Record {
  var record = random_meeting(edit rng)
  record.log.truncate(rng.below(8))
  for position, edit entry in record.log { entry.at = Minute(9 * 60 + position) }
  record
}

test "undo and questions keep the chosen row, and only a fresh deletion selects what's restored" {
  set_time_limit(120s)
  var rng = random.new(12), kept_on = Set<Char>(), restored_on = Set<Char>()
  for _ in 0..160 {
    var desk = Desk(short_random_meeting(edit rng))
    desk.press("{rng.between(2, 5)}")

    // For each change that can be undone, the row that undoing it would select.
    var restorable = List<Row?>()
    for step in 0..16 {
      (before, revision) = (desk.selected_row(), desk.app.document.revision)
      var deleted: Row? = none
      match rng.below(12) {
        0..=2 => {
          desk.press(if rng.below(3) == 0 { up } else { down.repeat(rng.between(1, 2)) })
          if desk.selected_row() != before { restorable = restorable.map(_ => none) }
        }
        3 if desk.app.selection.page is :people => {
          desk.press("/{["a", "e", "yuri"][rng.below(3)]}\r")
          restorable = restorable.map(_ => none)
        }
        3 => desk.press("{rng.between(2, 5)}")
        4 => {
          desk.press("a")
          if desk.app.form is not none { desk.press("Zoe {step}{save}") }
          desk.finish(if rng.below(2) == 0 { "y" } else { "n" })
          if before is some(:person(_)) { expect desk.selected_row() == before }
        }
        5 if before is some(:person(_) | :motion(_)) => {
          desk.press("e{clear}Yuri {step}{save}")
          desk.finish(if rng.below(2) == 0 { "y" } else { "n" })
          expect desk.selected_row() == before
        }
        5..=8 => {
          desk.press("d")
          desk.finish(if rng.below(4) > 0 { "y" } else { "n" })
          deleted = before
          if desk.app.document.revision == revision { expect desk.selected_row() == before }
        }
        else => {
          desk.press("u")
          restored = restorable.pop() else continue
          if restored is some(row) and page_of(row) == desk.app.selection.page.key {
            expect desk.selected_row() == row
            restored_on.add(page_of(row))
          } else if before is some(row) and is_in(desk.app.record(), row) {
            expect desk.selected_row() == row
            kept_on.add(page_of(row))
          }

          continue
        }
      }

      if desk.app.document.revision > revision { restorable.push(deleted) }
    }
  }

  expect kept_on.size == 4 and restored_on.size == 4
}
