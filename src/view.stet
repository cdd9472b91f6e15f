// The frame around the pages: a heading, the tabs, a line of status and the keys.
import extra/term_ui as ui
import extra/tui { Style }
import ./app { App, Status }
import ./dialogs
import ./forms/time_forms
import ./listing { Page }
import ./pages/notice_page
import ./pages/people_page
import ./pages/rules_page
import ./pages/motions_page
import ./pages/log_page
import ./pages/minutes_page
import ./widgets { abridged, bad, caution, good, plain, strong }

// This runs again after every key or timer, so the state changes only inside a handler.
pub fn show(edit app: App) {
  if app.save_problem is some(problem) { ui.text("NOT SAVED: {problem}", style: bad) }
  heading(app)
  tabs(edit app)
  ui.panel("", height: :fill, padding: (1, 0), () => page(edit app))
  status_line(app.status)
  if ui.is_pressed(:char('t'), help: "time") { app.form = time_forms.open_clock(app.clock.held_at) }
  if ui.is_pressed(:char('u'), help: "undo") { app.undo() }
  if ui.is_pressed(:char('q'), help: "quit") { ui.quit() }
  ui.key_help()
  dialogs.form_dialog(edit app)
  dialogs.confirmation(edit app)
}

fn heading(app: App) {
  community = app.record().notice.community
  ui.row(gap: 2, () => {
    title = if community.is_empty() { "Landholders' Assembly Record" } else { community }
    ui.label(title, style: strong, width: :fill)
    clock(app)
  })
}

fn clock(app: App) {
  // The timer's only job is to make the view run again.
  _ = ui.every("clock", 5s)
  if app.clock.held_at is some(at) {
    return ui.label("Clock held at {at.label()}", style: caution)
  }

  ui.label(app.time()?.label() else "Meeting of {app.record().notice.meets_on}")
}

fn tabs(edit app: App) {
  ui.row(
    () => for tab in Page.all {
      ui.row(() => {
        style = if tab == app.selection.page { Style { reverse: true, bold: true } } else { plain }
        ui.label(" {tab.key} {tab.title} ", style: style)
        if ui.is_pressed(:char(tab.key)) or ui.is_clicked() { app.show_page(tab) }
      })
    }
  )
}

fn page(edit app: App) {
  match app.selection.page {
    :notice => notice_page.show(edit app)
    :people => people_page.show(edit app)
    :rules => rules_page.show(edit app)
    :motions => motions_page.show(edit app)
    :log => log_page.show(edit app)
    :minutes => minutes_page.show(edit app)
  }
}

fn status_line(status: Status) {
  match status {
    :blank => ui.label("")
    // That's room for two long names, but the whole text of a motion could crowd out the page.
    :done(summary) => ui.column(height: :at_most(3), () => ui.text(summary, style: good))
    :warned(warning) => ui.column(height: :at_most(5), () => ui.text(warning, style: caution))
    :refused(reason) =>
      ui.with_size(height: :fit, (columns, _) => abridged(reason, bad, columns, max_rows: 5))
  }
}
