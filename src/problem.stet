// The mistakes that a line of a site's file can have.

const transmitter_name_rule =
  "a transmitter's name can't have a space, or start like `+A`, `-A` or `2*A`"

pub table Problem    | message: Str {
  not_utf8           | "the line isn't UTF-8"
  stray_break        | "lines must end with LF or CR LF, and no other kind of line break"
  unknown_line       | "expected `tx NAME HERTZ` or `rx NAME LOW HIGH`"
  malformed_try      | "expected `try NAME HERTZ` or `try NAME HERTZ LOW HIGH`"
  unpaired_edge      | "the last edge has no partner, and each passband needs `LOW HIGH`"
  invisible_name     | "the name has an invisible character, such as a zero-width space"
  unprintable_name   | "the name has a control character"
  formula_name       | transmitter_name_rule
  spaced_transmitter | transmitter_name_rule
  spaced_receiver    | "a receiver's name can't have a no-break or other Unicode space"
  repeated_name      | "the name is already in use"
  not_hertz          | "a frequency must be whole hertz, in digits only"
  too_high           | "the frequency is too high to work with exactly"
  zero_carrier       | "a transmitter's frequency must be above 0"
  reversed_band      | "the low edge is above the high edge"
  grouped_digits     | "digits can't be in groups, so a high edge here must be at least 1,000 Hz"
}
