// Lays out a report's names and tables, so that they read in the order that they're printed.
import unicode { Align }

const left_to_right_mark = "\u{200e}"

// Returns the prefix and then the name, as it's printed. Without the marks, a viewer would turn
// around the terms and counts beside a right-to-left name.
pub fn named(prefix: Str, name: Str) -> Text {
  mark = if has_right_to_left(name) { left_to_right_mark } else { "" }
  "{prefix}{mark}{name}{mark}"
}

fn has_right_to_left(name: Str) -> Bool {
  if name.bytes.is_ascii() { return false }  // Most names are, and needn't be decoded.
  name.chars.any(char => {
    Int(char) is 0x590..=0x8ff | 0xfb1d..=0xfdff | 0xfe70..=0xfeff | 0x10800..=0x10fff
      | 0x1e800..=0x1efff
  })
}

// Returns the rows with two spaces before each column. Columns past the alignments are aligned
// left. unicode.format_table won't do, since it leaves out the marks.
pub fn indented_table(rows: [List<Text>], alignments: [Align]) -> Text {
  var widths = List<Int>()
  for row in rows {
    widths.grow_to(row.size, 0)
    for column, cell in row {
      widths[column] = max(widths[column], unicode.display_width(cell))
    }
  }

  var text = ""
  for row in rows {
    for column, cell in row {
      padding = widths[column] - unicode.display_width(cell)
      is_right = alignments.get(column) is some(:right)
      add_spaces(edit text, if is_right { 2 + padding } else { 2 })
      text.add(cell)
      if not is_right and column < row.size - 1 { add_spaces(edit text, padding) }
    }

    text.push('\n')
  }

  text
}

fn add_spaces(edit text: Text, count: Int) {
  for _ in 0..count { text.push(' ') }
}
