// Styles and small pieces that several pages draw.
import unicode
import extra/term_ui as ui
import extra/tui { Run, Style }
import ./wrap

pub const plain = Style {}
pub const strong = Style { bold: true }
pub const muted = Style { dim: true }
pub const good = Style { color: :green }
pub const caution = Style { color: :yellow }
pub const bad = Style { color: :red, bold: true }

pub const label_width: ui.Length = :fixed(20)
const detail_padding = 1
const scrollbar_width = 2

pub fn fact(label: Str, value: Str, style: Style = plain) {
  ui.row(gap: 1, () => {
    ui.text(label, style: muted, width: label_width)
    ui.text(value, style: style, width: :fill)
  })
}

// An indented paragraph, below the title of an item in a list.
pub fn detail(text: Str, style: Style = plain) {
  ui.column(padding: (detail_padding, 0), () => ui.text(text, style: style))
}

// A paragraph of at most `max_rows`. If it's longer, an ellipsis stands for its middle, since what
// follows a long quotation still has to be read.
pub fn abridged(text: Str, style: Style, columns: Size, max_rows: Int) {
  if max_rows <= 1 { return ui.label(text, style: style) }
  rows = tui.wrap([Run { text, style }], columns)
  if rows.size <= max_rows { return ui.text(text, style: style) }

  for row in rows[..max_rows - 1] {
    ui.label(row.map(run => run.text).join("").trim_end(), style: style)
  }

  ui.label(unicode.truncate_start(text, columns), style: style)
}

// A title and its details, in a list of this size. A list shows only the top of an item that's
// taller than it, so the title gives way.
pub fn titled_details(title: Str, details: [Run], list_columns: Size, list_rows: Size) {
  // A `with_size` in each item would be exact, but would draw the page again as each one appears.
  columns = max(list_columns - scrollbar_width, 1)
  detail_rows = details.sum(run => tui.wrap([run], max(columns - 2 * detail_padding, 1)).size)
  abridged(title, strong, columns, list_rows - detail_rows)
  for run in details { detail(run.text, run.style) }
}

// An item in a list that has no numbers to show where each one begins.
pub fn list_item(text: Str) {
  ui.with_size(height: :fit, (columns, _) => {
    for row in wrap.hanging_rows(text, columns) { ui.label(row) }
  })
}
