// Lists the community's rules: first those for proxies, and then each subject's.
import extra/term_ui as ui
import /src/app { App }
import /src/forms/rules_forms
import /src/hall { ProxyRules }
import /src/listing
import /src/subject { CallRules, Subject }
import /src/widgets { detail, muted, strong }
import /src/wording

pub fn show(edit app: App) {
  ui.text(
    "A new record's rules are only examples. Check them against the community's.",
    style: muted,
  )
  listed = listing.rules(app.record())
  app.choose(ui.list("rules", listed.size, app.selection.row, row => {
    if listed[row] is some(id) {
      return subject_rules(app.record().subjects[id], app.record().proxy_rules)
    }

    ui.label("Proxies", style: strong)
    detail(wording.proxy_rules(app.record().proxy_rules))
  }))

  chosen = listed[app.selection.row]
  if ui.is_pressed(:char('e'), help: "edit") {
    app.form = match chosen {
      some(id) => rules_forms.open_subject(id, app.record().subjects[id])
      none => rules_forms.open_proxy_rules(app.record().proxy_rules)
    }
  }

  if chosen is some(id) and ui.is_pressed(:char('d'), help: "delete") {
    app.propose_removal(:subject(id))
  }

  if ui.is_pressed(:char('a'), help: "add a subject") {
    app.form = rules_forms.open_new_subject(app.record())
  }
}

fn subject_rules(subject: Subject, proxy_rules: ProxyRules) {
  ui.text(subject.name, style: strong)
  detail("First call: {call_rules(subject.first_call)}")
  detail("Second call: {call_rules(subject.second_call)}")
  detail("Majority: {wording.majority(subject)}. {wording.proxy_use(proxy_rules, subject)}")
}

fn call_rules(rules: CallRules) -> Text {
  "{rules.quorum} of the members, and {rules.notice} days of notice."
}
