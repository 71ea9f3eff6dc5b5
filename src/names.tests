import ./site_file { InvalidLine, parse_site, problem_with }

test "a name can't be used again, however many lines later" {
  expect parse_site("tx A 1\ntx B 2\ntx C 3\ntx {each("A", "B", "C")} 4") fails InvalidLine {
    number: 4,
    problem: :repeated_name,
  }

  expect parse_site(
    "rx A 1 1\nrx B 2 2\nrx C 3 3\nrx {each("A", "B", "C")} 4 4"
  ) fails InvalidLine { number: 4, problem: :repeated_name }
}

test "a candidate shares its name with nothing, and the later line is the wrong one" {
  candidate = each("try X 1", "try X 1 2000 3000")
  other = each("tx X 4", "rx X 5 6", "try X 7", "try X 7 8000 9000")
  file = each("{candidate}\ntry Y 1\n{other}", "{other}\ntry Y 1\n{candidate}")
  expect parse_site(file) fails InvalidLine { number: 3, problem: :repeated_name }
}

// Default_Ignorable_Code_Point, from Unicode's data, as the first and the last of each range.
const invisible_ranges: List<(Int, Int)> = [
  (0xad, 0xad),
  (0x34f, 0x34f),
  (0x61c, 0x61c),
  (0x115f, 0x1160),
  (0x17b4, 0x17b5),
  (0x180b, 0x180f),
  (0x200b, 0x200f),
  (0x202a, 0x202e),
  (0x2060, 0x206f),
  (0x3164, 0x3164),
  (0xfe00, 0xfe0f),
  (0xfeff, 0xfeff),
  (0xffa0, 0xffa0),
  (0xfff0, 0xfff8),
  (0x1bca0, 0x1bca3),
  (0x1d173, 0x1d17a),
  (0xe0000, 0xe0fff),
]

test "no name has an invisible character anywhere, though a comment may" {
  (kind, numbers) = each(("tx", "1"), ("rx", "1 2"), ("try", "1"), ("try", "1 0 1000"))
  for (first, last) in invisible_ranges {
    for code in first - 1..=last + 1 {
      char = Char.of(u32(code)) else panic("not a character")
      for name in ["{char}", "{char}BC", "B{char}C", "BC{char}"] {
        is_named_invisible = problem_with("{kind} {name} {numbers}")?.message.contains("invisible")
        expect (is_named_invisible else false) == (first <= code <= last)
      }

      if first <= code <= last { expect problem_with("{kind} B {numbers} #{char}") is none }
    }
  }
}

type Digit = Int where 0 <= it <= 9
type Digits = List<Digit> where it.size >= 1

test "a carrier's name can have any digits, unless they're a multiple at its start" (
  digits: Digits,
) {
  for repeats in [1, 2, 19, 20, 21, 40, 400] {
    number = digits.map(digit => "{digit}").join("").repeat(repeats)
    for kind in ["tx", "try"] {
      for name in ["{number}*A", "{number}*", "{number}*2*A"] {
        expect problem_with("{kind} {name} 1") == :formula_name
      }

      for name in [number, "{number}m*A", "A{number}*A", "A*{number}", "*{number}"] {
        expect problem_with("{kind} {name} 1") is none
      }
    }

    expect problem_with("rx {number}*A 1 2") is none
  }
}
