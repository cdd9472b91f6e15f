// The pages, and what each one lists. Both the pages and the selection go by this, so that a row
// means the same to each.
import ./record { Item, MotionId, Record, SubjectId }
import ./roll { PersonId }

pub table Page | key: Char | title: Str {
  notice       | '1'       | "Notice"
  rules        | '2'       | "Rules"
  people       | '3'       | "People"
  motions      | '4'       | "Motions"
  log          | '5'       | "Log"
  minutes      | '6'       | "Minutes"
}

// The first row has the rules for proxies, which aren't a subject's.
pub fn rules(record: Record) -> List<SubjectId?> {
  [none] + record.subjects.map((id, _) => some(id))
}

pub fn people(record: Record, search: Str) -> List<PersonId> { roll.search(record.people, search) }

pub fn motions(record: Record) -> List<MotionId> { record.motions.keys() }

// The Log page has a row for each entry, with the latest at the top. That's too many to list again
// for each key.
pub fn log_position(record: Record, row: Size) -> Size { record.log.size - 1 - row }

// What each row of this page is about. The rules for proxies aren't an item.
pub fn Page.items(self, record: Record, search: Str) -> List<Item?> {
  match self {
    :rules => rules(record).map(subject => subject.map(id => Item.subject(id)))
    :people => people(record, search).map(id => :person(id))
    :motions => motions(record).map(id => :motion(id))
    :log => List.filled_by(record.log.size, row => :entry(log_position(record, row)))
    :notice | :minutes => []
  }
}
