// Lays out a report's names and tables, so that they read in the order that they're printed.
import unicode { Align }

const left_to_right_mark = "\u{200e}"

// Returns the name as it's printed. Without the marks, a viewer would turn around the terms and
// counts beside a right-to-left name.
pub fn printed_name(name: Str) -> Text {
  mark = if has_right_to_left(name) { left_to_right_mark } else { "" }
  "{mark}{name}{mark}"
}

// The first and the last character of each block.
const right_to_left: List<(Char, Char)> = [
  ('\u{590}', '\u{8ff}'),
  ('\u{fb1d}', '\u{fdff}'),
  ('\u{fe70}', '\u{feff}'),
  ('\u{10800}', '\u{10fff}'),
  ('\u{1e800}', '\u{1efff}'),
]

// UTF-8 keeps characters in order, so each of a block's starts with a byte in the range here.
const right_to_left_starts: List<(u8, u8)> =
  right_to_left.map(((first, last)) => ("{first}".bytes[0], "{last}".bytes[0]))

fn has_right_to_left(name: Str) -> Bool {
  // Most names have no such byte, and so needn't be decoded.
  name.bytes.any(byte => right_to_left_starts.any(((first, last)) => first <= byte <= last))
    and name.chars.any(char => right_to_left.any(((first, last)) => first <= char <= last))
}

// Adds the rows with two spaces before each column. Columns past the alignments are aligned
// left. unicode.format_table won't do, since it leaves out the marks.
pub fn add_table(edit text: Text, rows: [List<Text>], alignments: [Align]) {
  var widths = List<Int>()
  for row in rows {
    widths.grow_to(row.size, 0)
    for column, cell in row {
      widths[column] = max(widths[column], unicode.display_width(cell))
    }
  }

  for row in rows {
    for column, cell in row {
      is_right = alignments.get(column) is some(:right)
      text.add("  ")
      if is_right { add_padding(edit text, cell, widths[column]) }
      text.add(cell)
      if not is_right and column < row.size - 1 { add_padding(edit text, cell, widths[column]) }
    }

    text.push('\n')
  }
}

fn add_padding(edit text: Text, cell: Str, width: Int) {
  for _ in unicode.display_width(cell)..width { text.push(' ') }
}
