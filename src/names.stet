// The rules for the names of transmitters, receivers and candidates.
import unicode
import ./problem { Problem }

// The names that earlier lines have used. A candidate's is in both sets, since nothing may share
// it.
pub data Names { transmitters: Set<Text> = Set(), receivers: Set<Text> = Set() }

pub fn Names.add_transmitter(edit self, name: Str) {
  check_name(name, if_spaced: :formula_name)
  if reads_as_formula(name) { fail Problem.formula_name }
  if not @transmitters.add(name) { fail Problem.repeated_name }
}

pub fn Names.add_receiver(edit self, name: Str) {
  check_name(name, if_spaced: :spaced_name)
  if not @receivers.add(name) { fail Problem.repeated_name }
}

pub fn Names.add_candidate(edit self, name: Str) {
  @add_transmitter(name)
  @add_receiver(name)
}

// Only ASCII's spaces end a word, so any other would join what looks like the next word to a name.
fn check_name(name: Str, if_spaced: Problem) {
  var has_control = false, has_space = false
  for char in name.chars {
    if char is '!'..='~' { continue }  // Most are, and this spares them the lookups.
    if unicode.is_default_ignorable(char) { fail Problem.invisible_name }
    if char.is_unsafe_to_print() { has_control = true }
    if char.is_space() { has_space = true }
  }

  if has_control { fail Problem.unprintable_name }
  if has_space { fail if_spaced }
}

// The report writes formulas such as `2*A - B` with the transmitters' names as they are.
fn reads_as_formula(name: Str) -> Bool {
  (before_star, after_star) = name.cut('*')
  has_multiple = after_star is not none and is_digits(before_star)
  has_sign = name.starts_with("+") or name.starts_with("-")
  has_multiple or has_sign
}

pub fn is_digits(text: Str) -> Bool {
  not text.is_empty() and text.bytes.all(byte => byte.is_digit())
}
