// What a saved form asks for. Nothing is changed here, and src/app.stet carries it out.
import ./change { Change }
import ./form { Form, Invalid }
import ./forms/door_forms
import ./forms/entry_form
import ./forms/motion_forms
import ./forms/next_meeting_form
import ./forms/notice_form
import ./forms/people_forms
import ./forms/rules_forms
import ./forms/time_forms
import ./meeting_clock { ClockEffect }
import ./meeting_time { Minute }
import ./proceedings { Proceedings }
import ./record { Record }

pub type Submission = change(Change) | hold_clock(Minute?) | next_record(Record)

pub fn read_form(form: Form, proceedings: Proceedings) -> Submission {
  record = proceedings.record
  :change(match form.purpose {
    :clock => return :hold_clock(time_forms.read_clock(form))
    :next_meeting => return :next_record(next_meeting_form.read_record(form, proceedings))
    :notice => amendment(form, record, (edit changed) => notice_form.apply(form, edit changed))
    :proxy_rules =>
      amendment(form, record, (edit changed) => rules_forms.apply_proxy_rules(form, edit changed))
    :subject(id) =>
      amendment(form, record, (edit changed) => rules_forms.apply_subject(form, id, edit changed))
    :person(id) =>
      amendment(form, record, (edit changed) => people_forms.apply(form, id, edit changed))
    :motion(id) =>
      amendment(form, record, (edit changed) => motion_forms.apply(form, id, edit changed))
    :new_people(is_member) => new_people(form, record, is_member)
    :passage(person) => {
      // The time is asked for only once, and then held.
      at = time_forms.read_time(form)
      Change { ..Change.passing_door(proceedings, person, at), clock_effect: :hold(at) }
    }
    :proxy(member) => Change.adding(record, door_forms.read_proxy(form, record.people, member))
    :revocation(member) => Change.adding(record, door_forms.read_revocation(form, member))
    :admission(guest) => Change.adding(record, door_forms.read_admission(form, guest))
    :vote(motion) => Change.adding(record, motion_forms.read_vote(form, motion))
    :entry(position) => corrected_entry(form, record, position)
  })
}

fn summary_of(form: Form) -> Text { "{form.title}: recorded." }

fn amendment(form: Form, record: Record, apply: fn(edit Record) fails Invalid) -> Change {
  var changed = copy record
  apply(edit changed)
  Change { record: changed, summary: summary_of(form) }
}

fn new_people(form: Form, record: Record, is_member: Bool) -> Change {
  var changed = copy record
  added = people_forms.apply_new(form, is_member, edit changed)
  summary = if added is [name] { "Added {name}." } else { "Added {added.size} people." }
  Change { record: changed, summary }
}

fn corrected_entry(form: Form, record: Record, position: Size) -> Change {
  entry = entry_form.read_entry(form, record.log[position])
  var changed = copy record
  changed.correct_entry(position, entry)
  is_moved = entry.at != record.log[position].at
  clock_effect: ClockEffect = if is_moved { :catch_up(entry.at) } else { :leave_alone }
  Change { record: changed, summary: summary_of(form), clock_effect }
}
