// Runs the view with no terminal, for tests that type as the secretary would.
import extra/term_ui as ui
import extra/tui { Frame }
import ./app { App }
import ./minutes
import ./proceedings { Proceedings }
import ./record { Record }
import ./samples { local_time }
import ./view

pub const up = "\x1b[A"
pub const down = "\x1b[B"
pub const escape = "\x1b"
pub const clear = "\x15"
pub const save = "\x13"

pub fn paste(text: Str) -> Text { "\x1b[200~{text}\x1b[201~" }

pub data Desk { app: App, session: ui.Session }

// It's ten in the morning on the day of the samples' meeting.
pub fn Desk.new(record: Record?) -> Desk {
  now = local_time("2027-03-14", "10:00")
  app = if record is some(saved) { App(Proceedings(saved), now) } else { App.blank(now) }
  Desk { app, session: ui.Session.new((80, 24)) }
}

// The meeting is being copied from paper, so the computer's clock isn't used.
pub fn Desk.on_another_day(record: Record) -> Desk {
  var desk = Desk(record)
  desk.app.clock.now = local_time("2027-04-01", "16:00")
  desk
}

// The clock is held at 09:00.
pub fn Desk.at_nine(record: Record) -> Desk {
  var desk = Desk(record)
  desk.press("t9:00\r")
  desk
}

fn Desk.frame(edit self) -> Frame {
  edit app = @app
  @session.render((edit provider) => with ui.View = edit provider { view.show(edit app) })
}

// Returns what's on the screen after these keys.
pub fn Desk.screen(edit self, keys: Str = "") -> Text {
  @session.send_keys(keys)
  @frame().text()
}

// The words that can be seen of the current tab and the selected row, on one line.
pub fn Desk.selected_text(edit self) -> Text {
  ui.highlighted_text(@frame()).words().list().join(" ")
}

pub fn Desk.press(edit self, keys: Str) { _ = @screen(keys) }

pub fn Desk.minutes(self) -> Text { minutes.text(@app.proceedings()) }

pub fn Desk.next_record(self) -> Record {
  some(:next_record(next)) = @app.write_request else panic("it's ready to be written")
  next
}

// Turns to the People page, and reads this person's row.
pub fn Desk.standing_of(edit self, name: Str) -> Text {
  rows = @screen("3").lines().map(line => line.replace("│", ""))
  row = rows.first_where(row => row.trim().starts_with(name)) else panic("they're listed")
  row.trim().trim_prefix(name).trim()
}

// The rows of the open dialog, whose borders are inside the page's.
pub fn dialog_rows(screen: Str) -> List<Text> {
  var rows = List<Text>()
  for line in screen.lines() {
    if line.split_text("│").list() is [_, _, row, _, _] { rows.push(row) }
  }

  rows
}

// Its words, on one line.
pub fn dialog_text(screen: Str) -> Text { dialog_rows(screen).join("").words().list().join(" ") }
