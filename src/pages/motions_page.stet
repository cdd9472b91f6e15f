// The agenda, with each motion's result, or whether it could be decided now.
import extra/term_ui as ui
import extra/tui { Run, Style }
import /src/app { App }
import /src/forms/motion_forms
import /src/hall { Hall }
import /src/listing
import /src/proceedings { Vote }
import /src/record { MotionId, Record }
import /src/verdict { Verdict, empty_tally }
import /src/widgets { bad, caution, good, list_item, muted, plain, strong, titled_details }
import /src/wording

pub fn show(edit app: App) {
  motions = listing.motions(app.record())
  hall = app.hall()
  if motions.is_empty() {
    ui.text("Press a to put a motion on the agenda.", style: muted)
  }

  var chosen = app.selection.row
  ui.with_size((columns, rows) => {
    chosen = ui.list("motions", motions.size, chosen, row => {
      motion = motions[row]
      title = "{row + 1}. {heading(app.record(), motion)}"
      titled_details(title, progress(app, hall, motion), columns, rows)
    })
  })

  app.choose(chosen)

  if motions.get(app.selection.row) is some(motion) {
    motion_keys(edit app, motion)
    if app.is_listing_voters { voters_dialog(edit app, hall, motion) }
  }

  if ui.is_pressed(:char('a'), help: "add") { app.begin_motion() }
}

fn heading(record: Record, motion: MotionId) -> Text {
  listed = record.motions[motion]
  call = if record.notice.first_called_for is none { "" } else { ", on {listed.call.title}" }
  "{listed.title} ({record.subject_of(motion).name}){call}"
}

table verdict_style(verdict: Verdict) -> Style {
  :approved                                       => good
  :rejected                                       => plain
  :improper_notice or :no_quorum or :out_of_reach => caution
  :tally_too_large or :no_votes                   => bad
}

// A vote taken now, before anyone is counted. Its verdict is `no_votes` unless something else is
// in the way.
fn uncounted_vote(app: App, hall: Hall, motion: MotionId) -> Vote {
  proved require app.proceedings().is_hall_at(app.shown_time(), hall)

  app.proceedings().foresee(hall, app.shown_time(), motion, empty_tally)
}

fn progress(app: App, hall: Hall, motion: MotionId) -> List<Run> {
  proved require app.proceedings().is_hall_at(app.shown_time(), hall)

  var lines = List<Run>()
  if app.proceedings().last_vote(motion) is some(vote) {
    counted = "{wording.tally(vote.tally)}, of {vote.turnout.eligible} entitled"
    lines.push(Run { text: "At {vote.at.label()}: {counted}.", style: plain })
    lines.push(Run {
      text: wording.outcome(app.record(), vote),
      style: verdict_style(vote.verdict),
    })

    if vote.verdict.is_certified or vote.verdict is :improper_notice { return lines }
  }

  next = uncounted_vote(app, hall, motion)
  entitled = wording.attendance(next.voters, next.turnout.members)
  lines.push(Run { text: "Entitled now: {entitled}.", style: plain })
  if next.verdict is :no_votes {
    lines.push(Run { text: "Ready for a vote.", style: good })
  } else {
    lines.push(Run { text: "Must wait. {wording.outcome(app.record(), next)}", style: caution })
  }

  lines
}

fn motion_keys(edit app: App, motion: MotionId) {
  if ui.is_pressed(:char('v'), help: "vote") or ui.is_pressed(:enter) { app.begin_vote(motion) }
  if ui.is_pressed(:char('w'), help: "who votes") { app.is_listing_voters = true }
  if ui.is_pressed(:char('e'), help: "edit") {
    app.form = motion_forms.open(app.record(), motion, app.record().motions[motion])
  }

  if ui.is_pressed(:char('d'), help: "delete") { app.propose_removal(:motion(motion)) }
}

// Lists those who could vote when the motion was decided, or else those who could now.
fn voters_dialog(edit app: App, hall: Hall, motion: MotionId) {
  proved require app.proceedings().is_hall_at(app.shown_time(), hall)

  vote = match app.proceedings().last_vote(motion) {
    some(last) if last.verdict.is_certified => copy last
    else => uncounted_vote(app, hall, motion)
  }

  members = vote.voters.keys()
  title = "Entitled to vote at {vote.at.label()}"
  ui.dialog("voters", title, width: :fixed(74), height: :percent(80), () => {
    ui.text(wording.attendance(vote.voters, vote.turnout.members), style: strong)
    ui.scroll_list("names", members.size, row => {
      list_item(wording.voter(hall.people, members[row], vote.voters[members[row]]))
    })

    if ui.is_pressed(:escape, help: "close") { app.is_listing_voters = false }
    ui.key_help()
  })
}
