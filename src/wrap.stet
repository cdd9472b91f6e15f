// Breaks text into rows that fit a number of columns.
import unicode
import unicode/wrapping

pub fn rows(text: Str, columns: Int) -> List<Text> {
  wrapping.at_spaces(text, F64(columns), word => F64(unicode.display_width(word)))
}

// Wraps an item in a list. Without the indent, the end of a long name would look like another.
pub fn hanging_rows(text: Str, columns: Int) -> List<Text> {
  wrapped = rows(text, columns)
  if wrapped.size <= 1 { return wrapped }

  indent = "   "
  wrapped[..1] + rows(wrapped[1..].join(" "), columns - indent.size).map(row => indent + row)
}
