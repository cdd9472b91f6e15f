// What stays selected as the record changes, on each page that has a list.
import random { Rng }
import ./desk { Desk, clear, down, escape, save, up }
import ./meeting_time { Minute }
import ./random_meetings { random_meeting }
import ./record { Entry, MotionId, Record, SubjectId }
import ./roll { PersonId }

// What a row is about, wherever it is in its list.
type Row = proxies | subject(SubjectId) | person(PersonId) | motion(MotionId) | entry(Entry)

table page_of(row: Row) -> Char {
  :proxies or :subject(_) => '2'
  :person(_)              => '3'
  :motion(_)              => '4'
  :entry(_)               => '5'
}

fn is_in(record: Record, row: Row) -> Bool {
  match row {
    :proxies => true
    :subject(id) => record.subjects.has(id)
    :person(id) => record.people.has(id)
    :motion(id) => record.motions.has(id)
    :entry(entry) => record.log.has(entry)
  }
}

// The row that a key would act on.
fn Desk.selected_row(edit self) -> Row? {
  @press("e")
  purpose = try @app.form?.purpose
  @press(escape)
  match purpose {
    :proxy_rules => :proxies
    :subject(id) => :subject(id)
    :person(id) => :person(id)
    :motion(id) => :motion(id)
    :entry(position) => :entry(@app.record().log[position])
    else => panic("e corrects the selected row")
  }
}

// Answers any question, and closes any form.
fn Desk.finish(edit self, answer: Str) {
  if @app.pending is not none { @press(answer) }
  if @app.form is not none { @press("{clear}{escape}") }
}

// It has few entries, so that most rows can be deleted, and no two of them are alike.
fn short_random_meeting(edit rng: Rng) -> Record {
  var record = random_meeting(edit rng)
  record.log.truncate(rng.below(8))
  for position, edit entry in record.log { entry.at = Minute(9 * 60 + position) }
  record
}

test "undo and questions keep the chosen row, and only a fresh deletion selects what's restored" {
  set_time_limit(120s)
  var rng = random.new(12), kept_on = Set<Char>(), restored_on = Set<Char>()
  for _ in 0..160 {
    var desk = Desk(short_random_meeting(edit rng))
    desk.press("{rng.between(2, 5)}")

    // For each change that can be undone, the row that undoing it would select.
    var restorable = List<Row?>()
    for step in 0..16 {
      (before, revision) = (desk.selected_row(), desk.app.revision)
      var deleted: Row? = none
      match rng.below(12) {
        0..=2 => {
          desk.press(if rng.below(3) == 0 { up } else { down.repeat(rng.between(1, 2)) })
          if desk.selected_row() != before { restorable = restorable.map(_ => none) }
        }
        3 if desk.app.page is :people => {
          desk.press("/{["a", "e", "yuri"][rng.below(3)]}\r")
          restorable = restorable.map(_ => none)
        }
        3 => desk.press("{rng.between(2, 5)}")
        4 => {
          desk.press("a")
          if desk.app.form is not none { desk.press("Zoe {step}{save}") }
          desk.finish(if rng.below(2) == 0 { "y" } else { "n" })
          if before is some(:person(_)) { expect desk.selected_row() == before }
        }
        5 if before is some(:person(_) | :motion(_)) => {
          desk.press("e{clear}Yuri {step}{save}")
          desk.finish(if rng.below(2) == 0 { "y" } else { "n" })
          expect desk.selected_row() == before
        }
        5..=8 => {
          desk.press("d")
          desk.finish(if rng.below(4) > 0 { "y" } else { "n" })
          deleted = before
          if desk.app.revision == revision { expect desk.selected_row() == before }
        }
        else => {
          desk.press("u")
          restored = restorable.pop() else continue
          if restored is some(row) and page_of(row) == desk.app.page.key {
            expect desk.selected_row() == row
            restored_on.add(page_of(row))
          } else if before is some(row) and is_in(desk.app.record(), row) {
            expect desk.selected_row() == row
            kept_on.add(page_of(row))
          }

          continue
        }
      }

      if desk.app.revision > revision { restorable.push(deleted) }
    }
  }

  expect kept_on.size == 4 and restored_on.size == 4
}
