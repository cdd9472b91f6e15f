// A document in plain text, wrapped for the page.
import ./names
import ./wrap

// This fits both a printed page and a panel on an 80-column screen.
const line_width = 74

pub type Draft { pub lines: List<Text> = [] }

pub fn Draft.write(edit self, paragraph: Str, indent: Size = 0) {
  for line in wrap.rows(names.tidy(paragraph), line_width - indent) {
    @lines.push(" ".repeat(indent) + line)
  }
}

pub fn Draft.list_item(edit self, item: Str, indent: Size = 0) {
  for row in wrap.hanging_rows(names.tidy(item), line_width - indent) {
    @lines.push(" ".repeat(indent) + row)
  }
}

pub fn Draft.new_paragraph(edit self, paragraph: Str, indent: Size = 0) {
  @lines.push("")
  @write(paragraph, indent)
}

pub fn Draft.heading(edit self, title: Str) {
  @new_paragraph(title)
  @write("-".repeat(title.size))
}
