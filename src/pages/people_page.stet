// The roll, which is also the list at the door.
import extra/term_ui as ui
import /src/app { App }
import /src/forms/people_forms
import /src/roll { PersonId, member_count }
import /src/widgets { muted, strong }

const columns = [ui.TableColumn { title: "Name" }, ui.TableColumn { title: "Standing" }]

pub fn show(edit app: App) {
  ui.text(
    "On the roll: {member_count(app.record().people).with_noun("member", "members")}",
    style: strong,
  )
  search_line(edit app)
  if app.record().people.is_empty() { ui.text("Press a to enter the roll.", style: muted) }

  listed = roll.search(app.record().people, app.search)
  app.selected = ui.table_list(
    "people",
    columns,
    listed.size,
    app.selected,
    takes_focus: not app.is_searching,
    (row, column) => {
      person = app.record().people[listed[row]]
      if column == 0 { return ui.label(person.name) }
      ui.label(if person.is_member { "Member" } else { "Guest" })
    },
  )
  if app.is_searching { return }

  if listed.get(app.selected) is some(person) { person_keys(edit app, person) }
  if ui.is_pressed(:char('a'), help: "add") { app.form = people_forms.open_new(is_member: true) }
  if ui.is_pressed(:char('g'), help: "guest") { app.form = people_forms.open_new(is_member: false) }
  if ui.is_pressed(:char('/'), help: "find") {
    (app.search, app.is_searching, app.selected) = ("", true, 0)
    ui.focus("search")
  }
}

fn search_line(edit app: App) {
  if not app.is_searching and app.search.is_empty() { return }

  ui.row(gap: 1, () => {
    ui.label("Find:", style: muted)
    if not app.is_searching { return ui.label(app.search) }
    if ui.text_input("search", edit app.search, placeholder: "part of a name, then Enter") {
      app.is_searching = false
    }

    if ui.has_changed("query", app.search) { app.selected = 0 }
  })

  if ui.is_pressed(:escape, help: "all") { (app.search, app.is_searching) = ("", false) }
}

fn person_keys(edit app: App, person: PersonId) {
  if ui.is_pressed(:char('e'), help: "edit") {
    app.form = people_forms.open(person, app.record().people[person])
  }
}
