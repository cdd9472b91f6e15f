// The draft of the minutes as they stand.
import extra/term_ui as ui
import /src/app { App }

pub fn show(edit app: App) {
  lines = app.minutes()
  ui.scroll_list("minutes", lines.value.size, row => ui.text(lines.value[row]))
  if ui.is_pressed(:char('w'), help: "write to a file") { app.write_request = :minutes }
}
