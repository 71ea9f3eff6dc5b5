// Lays out a report's names and tables, so that they read in the order that they're printed.
import unicode { Align }

const left_to_right_mark = "\u{200e}"

// Returns the name as it's printed. Without the marks, a viewer would turn around the terms and
// counts beside a right-to-left name.
pub fn printed_name(name: Str) -> Text {
  mark = if has_right_to_left(name) { left_to_right_mark } else { "" }
  "{mark}{name}{mark}"
}

fn has_right_to_left(name: Str) -> Bool {
  if name.bytes.is_ascii() { return false }  // Most names are, and needn't be decoded.
  name.chars.any(char => {
    Int(char) is 0x590..=0x8ff | 0xfb1d..=0xfdff | 0xfe70..=0xfeff | 0x10800..=0x10fff
      | 0x1e800..=0x1efff
  })
}

// Adds the rows with two spaces before each column. Columns past the alignments are aligned
// left. unicode.format_table won't do, since it leaves out the marks.
pub fn add_table(edit text: Text, rows: [List<Text>], alignments: [Align]) {
  var widths = List<Int>()
  for row in rows {
    widths.grow_to(row.size, 0)
    for column, cell in row {
      widths[column] = max(widths[column], unicode.display_width(cell))
    }
  }

  for row in rows {
    for column, cell in row {
      is_right = alignments.get(column) is some(:right)
      text.add("  ")
      if is_right { add_padding(edit text, cell, widths[column]) }
      text.add(cell)
      if not is_right and column < row.size - 1 { add_padding(edit text, cell, widths[column]) }
    }

    text.push('\n')
  }
}

fn add_padding(edit text: Text, cell: Str, width: Int) {
  for _ in unicode.display_width(cell)..width { text.push(' ') }
}
