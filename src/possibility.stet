// Which records could be an account of a real meeting. This is the specification of those that
// src/proceedings.stet accepts, so it mustn't call the checks that it's compared with.
import ./entitlement { eligible_count, holder_of, is_member_after, is_present, members_after }
import ./hall { Proxy }
import ./notice { Notice }
import ./record { Entry, Event, MotionId, Record, is_in_time_order }
import ./roll { PersonId, has_distinct_names }
import ./verdict { Tally, is_certifiable }

pub spec fn is_possible(record: Record) -> Bool {
  has_dates_in_order(record.notice)
    and has_distinct_names(record.people)
    and is_in_time_order(record.log)
    and every _, motion in record.motions { record.subjects.has(motion.subject) }
    and every _, motion in record.motions {
      motion.call is :first or record.notice.first_called_for is not none
    }
    and every position, entry in record.log {
      can_follow(record, record.log[..position], entry.event)
    }
}

spec fn has_dates_in_order(notice: Notice) -> Bool {
  notice.posted_on.day_number() <= notice.meets_on.day_number()
    and if notice.first_called_for is some(first_meeting) {
      first_meeting.day_number() <= notice.posted_on.day_number()
    }
}

// Whether the event could happen once everything in `log` has.
pub spec fn can_follow(record: Record, log: [Entry], event: Event) -> Bool {
  match event {
    :movement(:arrival(person)) => record.people.has(person) and not is_present(log, person)
    :movement(:departure(person)) => record.people.has(person) and is_present(log, person)
    :movement(:proxy(proxy)) => can_be_given(record, log, proxy)
    :movement(:revocation(member)) =>
      record.people.has(member) and holder_of(log, member) is not none
    :movement(:admission(person)) =>
      record.people.has(person) and not is_member_after(record.people, log, person)
    :vote(motion, _) => record.motions.has(motion) and not is_decided(record, log, motion)
  }
}

spec fn can_be_given(record: Record, log: [Entry], proxy: Proxy) -> Bool {
  rules = record.proxy_rules
  is_member_after(record.people, log, proxy.member)
    and holder_of(log, proxy.member) is none
    and record.people.has(proxy.holder)
    and proxy.holder != proxy.member
    and (is_member_after(record.people, log, proxy.holder) or not rules.holder_must_be_member)
    and if rules.max_per_holder is some(most) { proxies_held(record, log, proxy.holder) < most }
}

pub spec fn proxies_held(record: Record, log: [Entry], holder: PersonId) -> Int {
  record.people.keys().count(member => holder_of(log, member) == some(holder))
}

pub spec fn is_decided(record: Record, log: [Entry], motion: MotionId) -> Bool {
  last = log.last() else return false
  earlier = log[..log.size - 1]
  is_decided(record, earlier, motion)
    or (last.event is :vote(put, tally)
      and put == motion
      and would_decide(record, earlier, motion, tally))
}

pub spec fn would_decide(record: Record, log: [Entry], motion: MotionId, tally: Tally) -> Bool {
  listed = record.motions.get(motion) else return false
  subject = record.subjects.get(listed.subject) else return false
  members = members_after(record.people, log)
  eligible = eligible_count(record.people, log, subject.allows_proxies)
  is_certifiable(subject, listed.call, record.notice, members, eligible, tally)
}
