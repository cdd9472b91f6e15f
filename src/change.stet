// A change to the record that the secretary has asked for, before and after it's checked.
import ./hall { Movement }
import ./meeting_clock { ClockEffect }
import ./meeting_time { Minute }
import ./proceedings { Flaw, Proceedings }
import ./record { Entry, Item, Record }
import ./roll { PersonId }
import ./wording

pub data Change {
  // As it would be afterward.
  record: Record,
  summary: Text,
  clock_effect: ClockEffect = :leave_alone,
}

pub data CheckedChange { next: Frozen<Proceedings>, summary: Text, clock_effect: ClockEffect }

pub data Refused { flaw: Flaw, message: Text }

pub fn Change.check(self) -> CheckedChange {
  next = Proceedings(@record) catch flaw {
    fail Refused { flaw, message: wording.flaw(@record, flaw) }
  }

  CheckedChange { next: Frozen.of(next), summary: @summary, clock_effect: @clock_effect }
}

pub fn Change.adding(record: Record, entry: Entry) -> Change {
  var changed = copy record
  changed.add_entry(entry)
  summary = "{wording.entry(changed, entry)}."
  Change { record: changed, summary, clock_effect: :catch_up(entry.at) }
}

// This person arrives, or leaves if they're present at that time.
pub fn Change.passing_door(proceedings: Proceedings, person: PersonId, at: Minute) -> Change {
  is_present = proceedings.hall_at(at).present.has(person)
  movement: Movement = if is_present { :departure(person) } else { :arrival(person) }
  Change.adding(proceedings.record, Entry { at, event: :movement(movement) })
}

pub fn Change.removing(record: Record, item: Item) -> Change {
  var changed = copy record
  changed.remove(item)
  Change { record: changed, summary: "Removed {wording.item(record, item)}." }
}
