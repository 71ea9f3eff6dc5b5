// The rules for the names of transmitters, receivers and candidates.
import unicode
import ./problem { Problem }

// The names that earlier lines have used. A candidate's is in both sets, since nothing may share
// it. They're borrowed from the file, since copying each would slow down a long one.
pub data Names { transmitters: Set<Str> = Set(), receivers: Set<Str> = Set() }

pub fn Names.add_transmitter(edit self, name: Str) {
  from name

  if flaw_in(name) is some(flaw) { fail flaw.in_transmitter }
  if reads_as_formula(name) { fail Problem.formula_name }
  if not @transmitters.add(name) { fail Problem.repeated_name }
}

pub fn Names.add_receiver(edit self, name: Str) {
  from name

  if flaw_in(name) is some(flaw) { fail flaw.in_receiver }
  if not @receivers.add(name) { fail Problem.repeated_name }
}

pub fn Names.add_candidate(edit self, name: Str) {
  from name

  @add_transmitter(name)
  @add_receiver(name)
}

// The characters that no name may have. An invisible one would let two names look the same, and a
// control character could garble the report. Only ASCII's spaces end a word, so any other would
// join what looks like the next word to a name.
table Flaw  | in_transmitter: Problem | in_receiver: Problem {
  invisible | :invisible_name         | :invisible_name
  control   | :unprintable_name       | :unprintable_name
  space     | :spaced_transmitter     | :spaced_receiver
}

// Of several flaws, this returns the first in the table, wherever they are in the name.
fn flaw_in(name: Str) -> Flaw? {
  var has_control = false, has_space = false
  for char in name.chars {
    if char is '!'..='~' { continue }  // Most are, and this spares them the lookups.
    if unicode.is_default_ignorable(char) { return :invisible }
    if char.is_unsafe_to_print() { has_control = true }
    if char.is_space() { has_space = true }
  }

  if has_control { :control } else if has_space { :space } else { none }
}

// The report writes formulas such as `2*A - B` with the transmitters' names as they are.
fn reads_as_formula(name: Str) -> Bool {
  (before_star, after_star) = name.cut('*')
  has_multiple = after_star is not none and is_digits(before_star)
  has_sign = name.starts_with("+") or name.starts_with("-")
  has_multiple or has_sign
}

pub fn is_digits(text: Str) -> Bool {
  not text.is_empty() and text.bytes.all(byte => byte.is_digit())
}
