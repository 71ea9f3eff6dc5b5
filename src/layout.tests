// Some of these are wide, take no room, or join the one before to make an emoji.
table Piece | text: Str {
  letter    | "A"
  number    | "1,000"
  label     | "with B"
  wide      | "\u{6d88}"
  accent    | "\u{301}"
  hebrew    | "\u{5d0}"
  thumb     | "\u{1f44d}"
  skin_tone | "\u{1f3fd}"
  half_flag | "\u{1f1ee}"
}

type Cell = List<Piece> where 1 <= it.size <= 3
type Row = List<Cell> where 1 <= it.size <= 4

test "apart from its marks and indent, a table is the library's" (
  drawn: List<Row>,
  alignments: List<Align>,
) {
  rows = drawn.map(row => row.map(cell => cell.map(piece => piece.text).join("")))
  var marked = ""
  add_table(edit marked, rows.map(row => row.map(cell => printed_name(cell))), alignments)
  expect marked.replace(left_to_right_mark, "")
    == unicode.format_table(rows, alignments).lines().map(line => "  {line}\n").join("")
}
