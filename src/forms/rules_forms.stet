// The forms in which the community supplies its own rules.
import /src/form { Form, Invalid, Question, choice, line }
import /src/hall { ProxyRules }
import /src/names
import /src/notice { Period }
import /src/record { Record, SubjectId, next_id }
import /src/subject { Base, CallRules, Subject, ordinary_business }
import /src/threshold { Threshold }

pub fn open_proxy_rules(rules: ProxyRules) -> Form {
  Form {
    purpose: :proxy_rules,
    title: "Rules for proxies",
    fields: [
      line(:max_proxies, if rules.max_per_holder is some(most) { "{most}" } else { "" }),
      choice(
        :holders,
        ["Anyone", "Only a member"],
        if rules.holder_must_be_member { 1 } else { 0 },
      ),
    ],
  }
}

pub fn apply_proxy_rules(form: Form, edit record: Record) {
  record.proxy_rules = ProxyRules {
    max_per_holder: form.count(:max_proxies),
    holder_must_be_member: form.chosen(:holders) == 1,
  }
}

pub fn open_new_subject(record: Record) -> Form {
  unused = SubjectId(next_id(record.subjects.map((id, _) => Int(id))))
  open_subject(unused, Subject { ..ordinary_business, name: "" })
}

pub fn open_subject(id: SubjectId, subject: Subject) -> Form {
  Form {
    purpose: :subject(id),
    title: "Rules for a subject",
    fields: [
      line(:subject_name, subject.name),
      line(:first_notice, subject.first_call.notice.text()),
      line(:first_quorum, subject.first_call.quorum.text()),
      line(:second_notice, subject.second_call.notice.text()),
      line(:second_quorum, subject.second_call.quorum.text()),
      line(:majority, subject.majority.text()),
      choice(:base, Base.all.map(base => "{base.title}"), Int(subject.base)),
      choice(:proxy_use, ["Count", "Don't count"], if subject.allows_proxies { 0 } else { 1 }),
    ],
  }
}

pub fn apply_subject(form: Form, id: SubjectId, edit record: Record) {
  name = form.required(:subject_name)
  key = names.key(name)
  if record.subjects.any((other, subject) => other != id and names.key(subject.name) == key) {
    fail Invalid { question: :subject_name, message: "Another subject has that name." }
  }

  record.subjects[id] = Subject {
    name,
    first_call: read_call_rules(form, :first_notice, :first_quorum),
    second_call: read_call_rules(form, :second_notice, :second_quorum),
    majority: form.parsed(:majority, Threshold.read),
    base: Base.all[form.chosen(:base)],
    allows_proxies: form.chosen(:proxy_use) == 0,
  }
}

fn read_call_rules(form: Form, notice: Question, quorum: Question) -> CallRules {
  CallRules {
    notice: form.parsed(notice, Period.read),
    quorum: form.parsed(quorum, Threshold.read),
  }
}
