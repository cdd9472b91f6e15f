// The record that's open, with a count of its changes and the minutes as they were last drafted.
import ./minutes
import ./proceedings { Proceedings }
import ./record { Record }

type Drafted { revision: Int, lines: Frozen<List<Text>> }

pub type Document {
  // It's frozen because the whole App is copied for each key.
  pub readonly proceedings: Frozen<Proceedings>,
  // Counts the changes to the record, so that the caller knows when to save it.
  pub readonly revision: Int = 0,
  drafted: Drafted? = none,
}
  claim every method { counts_any_change(old self, self) }

  // The minutes on the screen are never those of an earlier record.
  claim if @drafted is some(drafted) {
    drafted.revision <= @revision
      and if drafted.revision == @revision {
        drafted.lines.value == minutes.lines(@proceedings.value)
      }
  }

// A change that wasn't counted wouldn't be saved.
pub spec fn counts_any_change(before: Document, after: Document) -> Bool {
  after.revision > before.revision
    or (after.revision == before.revision and identical(after.proceedings, before.proceedings))
}

pub fn Document.new(take proceedings: Proceedings) -> Document {
  Document { proceedings: Frozen.of(proceedings) }
}

pub fn Document.record(self) -> read Record { @proceedings.record }

// A form that's saved as it opened leaves nothing new to save.
pub fn Document.replace(edit self, take next: Frozen<Proceedings>) {
  if next.record == @record() { return }
  @proceedings = next
  @revision += 1
}

// The minutes name every voter at every vote, which is too much to draft again for each key.
pub fn Document.minutes(edit self) -> Frozen<List<Text>> {
  claim result.value == minutes.lines(@proceedings.value)

  if @drafted is some(drafted) and drafted.revision == @revision { return drafted.lines }
  lines = Frozen.of(minutes.lines(@proceedings.value))
  @drafted = Drafted { revision: @revision, lines }
  lines
}
