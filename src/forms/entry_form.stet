// The form that corrects an entry's time, and a vote's tally.
import /src/form { Field, Form }
import /src/record { Entry, Event }
import ./motion_forms { read_tally, tally_fields }
import ./time_forms { read_time, time_field }

pub fn open(position: Size, entry: Entry) -> Form {
  counts: List<Field> = if entry.event is :vote(_, tally) { tally_fields(tally) } else { [] }
  Form {
    purpose: :entry(position),
    title: "Correction to the entry of {entry.at.label()}",
    fields: counts + [time_field(entry.at)],
  }
}

pub fn read_entry(form: Form, original: Entry) -> Entry {
  event: Event = match original.event {
    :vote(motion, _) => :vote(motion, read_tally(form))
    :movement(movement) => :movement(movement)
  }

  Entry { at: read_time(form), event }
}
