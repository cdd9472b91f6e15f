// Where the secretary is: the page, the search and the selected row. This is told of each change to
// the record and each undo, and decides what's selected afterward.
import ./history { History }
import ./listing { Page }
import ./record { Item, Record }

pub type Selection {
  pub readonly page: Page = :notice,
  // A row of that page's list.
  pub readonly row: Size = 0,
  pub search: Text = "",
  pub is_searching: Bool = false,
  // What each change removed, if anything, since the secretary last chose another row.
  removals: History<Item?> = History.new(),
}

pub fn Selection.new() -> Selection { Selection {} }

fn Selection.items(self, record: Record) -> List<Item?> { @page.items(record, @search) }

fn Selection.item(self, record: Record) -> Item? { try @items(record).get(@row) }

// Selects this item, if it's on the current page. A search that would hide it is ended.
fn Selection.select(edit self, record: Record, item: Item) {
  if item is :person(id) and record.people.has(id) and not @items(record).has(item) { @search = "" }
  if @items(record).find(item) is some(row) { @row = row }
}

pub fn Selection.turn_to(edit self, page: Page) {
  (@page, @row, @search, @is_searching) = (page, 0, "", false)
}

// Takes the row that the page's list reports.
pub fn Selection.choose(edit self, record: Record, row: Size) {
  // When its last row has gone, a list moves up by itself.
  if row != @row and @row < @items(record).size { @removals.clear() }
  @row = row
}

pub fn Selection.begin_search(edit self) {
  (@search, @is_searching, @row) = ("", true, 0)
  @removals.clear()
}

// Lists everyone again, with the same person selected.
pub fn Selection.end_search(edit self, record: Record) {
  found = @item(record)
  (@search, @is_searching) = ("", false)
  if found is some(person) { @select(record, person) }
}

// Call this for every step that can be undone, even one that left the record as it was.
pub fn Selection.follow_change(edit self, before: Record, after: Record) {
  // Only the selected row can be deleted.
  @removals.push(if item_count(after) < item_count(before) { @item(before) } else { none })

  if after.people.size > before.people.size {
    @end_search_after_adding(after, first_new_row: before.people.size)
  }

  // A motion from the floor is usually the next one to be voted on.
  if after.motions.size > before.motions.size {
    @select(after, :motion(after.motions.keys()[before.motions.size]))
  }
}

fn item_count(record: Record) -> Int {
  record.subjects.size + record.people.size + record.motions.size + record.log.size
}

// Newcomers are listed last, so the search's selected row is one of them only if it had found
// nobody. It's then the first who matches.
fn Selection.end_search_after_adding(edit self, record: Record, first_new_row: Size) {
  has_match = @item(record) is not none
  @end_search(record)
  if not has_match { @row = first_new_row }
}

// The same item stays selected, unless this restores one that was removed since the last choice.
pub fn Selection.follow_undo(edit self, undone: Record, restored: Record) {
  if @item(undone) is some(item) and same_item(item, undone, restored) is some(kept) {
    @select(restored, kept)
  }

  if @removals.pop() is some(some(removed)) { @select(restored, removed) }
}

// The same item after one change to the record. An entry is known only by its position, which a
// change to another entry moves by one at most. Returns none if that entry itself was changed.
fn same_item(item: Item, before: Record, after: Record) -> Item? {
  :entry(position) = item else return item
  nearby = [position, position - 1, position + 1]
  :entry(try nearby.first_where(near => after.log.get(near) == before.log[position]))
}
