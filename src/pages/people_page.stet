// The roll, which is also the list at the door.
import extra/term_ui as ui
import extra/tui { Style }
import /src/app { App }
import /src/forms/door_forms
import /src/forms/people_forms
import /src/hall { Hall }
import /src/listing
import /src/roll { PersonId, member_count }
import /src/widgets { caution, good, muted, plain, strong }
import /src/wording

const columns = [ui.TableColumn { title: "Name" }, ui.TableColumn { title: "Standing" }]

pub fn show(edit app: App) {
  hall = app.hall()
  attendance = wording.attendance(hall.electorate(allows_proxies: true), member_count(hall.people))
  ui.text("Attendance: {attendance}", style: strong)
  search_line(edit app)
  listed = listing.people(app.record(), app.selection.search)
  if listed.is_empty() {
    advice = if hall.people.is_empty() { "Press a to enter the roll." } else { "Nobody matches." }
    ui.text(advice, style: muted)
  }

  chosen = ui.table_list(
    "people",
    columns,
    listed.size,
    app.selection.row,
    takes_focus: not app.selection.is_searching,
    (row, column) => {
      if column == 0 { return ui.text(hall.people[listed[row]].name) }
      (text, style) = standing(hall, listed[row])
      ui.text(text, style: style)
    },
  )
  app.choose(chosen)
  if app.selection.is_searching { return }

  if listed.get(app.selection.row) is some(person) { person_keys(edit app, hall, person) }
  if ui.is_pressed(:char('a'), help: "add") { app.form = people_forms.open_new(is_member: true) }
  if ui.is_pressed(:char('g'), help: "guest") { app.form = people_forms.open_new(is_member: false) }
  if ui.is_pressed(:char('/'), help: "find") {
    app.selection.begin_search()
    ui.focus("search")
  }
}

fn search_line(edit app: App) {
  if not app.selection.is_searching and app.selection.search.is_empty() { return }

  ui.row(gap: 1, () => {
    ui.label("Find:", style: muted)
    if not app.selection.is_searching { return ui.label(app.selection.search) }
    if ui.text_input(
      "search",
      edit app.selection.search,
      placeholder: "part of a name, then Enter",
    ) {
      app.selection.is_searching = false
    }

    if ui.has_changed("query", app.selection.search) { app.choose(0) }
  })

  if ui.is_pressed(:escape, help: "all") { app.end_search() }
}

fn standing(hall: Hall, person: PersonId) -> (Text, Style) {
  held = hall.holders.count((_, holder) => holder == person)
  holds = if held == 0 { "" } else { ", holds {held.with_noun("proxy", "proxies")}" }
  if not hall.people[person].is_member {
    return if hall.present.has(person) {
      ("Guest, present{holds}", plain)
    } else {
      ("Guest, away{holds}", muted)
    }
  }

  match (hall.presence(person, allows_proxies: true), hall.holders.get(person)) {
    (some(:in_person), none) => ("Present{holds}", good)
    (some(:in_person), some(_)) => ("Present, proxy suspended{holds}", good)
    (some(:by_proxy(holder)), _) => ("By proxy: {hall.people[holder].name}", good)
    (none, some(holder)) => ("Holder away: {hall.people[holder].name}", caution)
    (none, none) => ("Absent{holds}", muted)
  }
}

fn person_keys(edit app: App, hall: Hall, person: PersonId) {
  if ui.is_pressed(:char(' '), help: "in/out") { app.pass_door(person) }
  if hall.holders.has(person) {
    if ui.is_pressed(:char('r'), help: "revoke") {
      app.form = door_forms.open_revocation(hall.people, person, app.shown_time())
    }
  } else if hall.people[person].is_member and ui.is_pressed(:char('p'), help: "proxy") {
    app.form = door_forms.open_proxy(hall.people, person, app.shown_time())
  }

  // The hall alone wouldn't know of an admission that's later than the time on the screen.
  can_be_admitted = not hall.people[person].is_member and app.record().admitted_at(person) is none
  if can_be_admitted and ui.is_pressed(:char('m'), help: "admit") {
    app.form = door_forms.open_admission(hall.people, person, app.shown_time())
  }

  if ui.is_pressed(:char('e'), help: "edit") { app.form = people_forms.open(app.record(), person) }

  if ui.is_pressed(:char('d'), help: "delete") { app.propose_removal(:person(person)) }
}
