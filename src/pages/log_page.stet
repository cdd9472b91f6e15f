// Everything that has happened, with the latest at the top, so that mistakes can be corrected.
import extra/term_ui as ui
import /src/app { App }
import /src/forms/entry_form
import /src/listing { log_position }
import /src/widgets { muted, plain, strong }
import /src/wording

pub fn show(edit app: App) {
  count = app.record().log.size
  if count == 0 {
    return ui.text("Arrivals, departures, proxies and votes will be listed here.", style: muted)
  }

  app.choose(ui.list("log", count, app.selection.row, row => {
    entry = app.record().log[log_position(app.record(), row)]
    ui.text(
      wording.entry(app.record(), entry),
      style: if entry.event is :vote(_, _) { strong } else { plain },
    )
  }))

  position = log_position(app.record(), app.selection.row)
  if ui.is_pressed(:char('e'), help: "correct") {
    app.form = entry_form.open(position, app.record().log[position])
  }

  if ui.is_pressed(:char('d'), help: "delete") { app.propose_removal(:entry(position)) }
}
