// Styles and small pieces that several pages draw.
import extra/term_ui as ui
import extra/tui { Style }
import ./wording

pub const plain = Style {}
pub const strong = Style { bold: true }
pub const muted = Style { dim: true }
pub const good = Style { color: :green }
pub const caution = Style { color: :yellow }
pub const bad = Style { color: :red, bold: true }

pub const label_width: ui.Length = :fixed(20)

pub fn fact(label: Str, value: Str, style: Style = plain) {
  ui.row(gap: 1, () => {
    ui.text(label, style: muted, width: label_width)
    ui.text(value, style: style, width: :fill)
  })
}

// An indented paragraph, below the title of an item in a list.
pub fn detail(text: Str, style: Style = plain) {
  ui.column(padding: (1, 0), () => ui.text(text, style: style))
}

// An item in a list that has no numbers to show where each one begins.
pub fn list_item(text: Str) {
  ui.with_size(height: :fit, (columns, _) => {
    for row in wording.hanging_rows(text, columns) { ui.label(row) }
  })
}
