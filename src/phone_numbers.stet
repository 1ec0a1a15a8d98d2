// Finds what could be anyone's phone number in free text. It goes by shape, and never by who has
// called, or a refusal would tell its reader that a number belongs to a complainant.
import unicode
import ./characters

// A number has at least this many digits, and they're what tells one complainant from another.
pub const min_digits = 7

pub fn are_in(text: Str) -> Bool { hide(text) != text }

// Replaces each digit of a phone number with #.
pub fn hide(text: Str) -> Text {
  var hidden = "", start = 0
  for (at, _) in unicode.char_indices(text) {
    if ends_number(text[at..]) {
      hidden.add(hide_if_phone(text[start..at]))
      start = at
    }
  }

  hidden + hide_if_phone(text[start..])
}

// A number runs on through spaces and punctuation. But "Apt 204, 1200 Oak St" and "104-20 68th Dr"
// each have two short ones.
fn ends_number(rest: Str) -> Bool {
  rest.chars.first() is some(c) and characters.is_letter(c)
    or rest.starts_with(", ")
    or (rest.strip_prefix(" ") is some(word) and starts_with_ordinal(word))
}

pub fn starts_with_ordinal(text: Str) -> Bool {
  (digits, rest) = unicode.split_prefix_where(text, c => c.is_digit())
  (suffix, _) = unicode.split_prefix_where(rest, c => characters.is_letter(c))
  1 <= digits.size <= 3 and suffix.lower_ascii() is "st" | "nd" | "rd" | "th"
}

fn hide_if_phone(part: Str) -> Text {
  groups = group_sizes(part)
  if groups.sum() < min_digits or is_house_number(groups) { part } else { hide_digits(part) }
}

pub fn hide_digits(part: Str) -> Text {
  var hidden = ""
  for c in part.chars {
    hidden.push_char(if unicode.is_digit(c) { '#' } else { c })
  }

  hidden
}

// How many digits there are in each unbroken run of them.
fn group_sizes(part: Str) -> List<Int> {
  groups = unicode.split_where(part, c => not unicode.is_digit(c))
  groups.map(group => group.char_count()).filter(size => size > 0)
}

// Whether seven or more digits are grouped as in "104-20 68 Dr", and not as in "1 555 0101".
fn is_house_number(groups: [Int]) -> Bool {
  for at in 1..groups.size {
    if groups[at - 1] == 3 and groups[at] == 4 { return false }
  }

  groups.sum() <= 9 and 2 <= groups.size <= 3 and groups.all(size => size <= 5)
}

test hide {
  "12 Oak St, call 212-555-0101"  => "12 Oak St, call ###-###-####"
  "tel:+1 (212) 555.0101x2, Oak"  => "tel:+# (###) ###.####x2, Oak"
  "5550101 or 5550102, 12 Oak St" => "####### or #######, 12 Oak St"
  "555-0101 2nd floor"            => "###-#### 2nd floor"
}

test "a number is found whatever separates its digits, and in any script" {
  expect are_in(each("555/0101", "555,0101", "555\u{2013}0101", "555\u{a0}0101", "5 5 5 0 1 0 1"))
  expect are_in(
    each("５５５０１０１", "٥٥٥٠١٠١", "555 0101st", "55 55 0 101 Stone St", "55 55 0 101stop")
  )
}

test "the numbers of an ordinary address aren't a phone number" {
  expect not are_in(each("", "123456 Oak St", "Apt 204, 1200 Oak St", "12 Oak St Apt 301, 10003"))
  expect not are_in(each("104-20 68th Dr", "12345 101ST Ave", "1234 W 5600 S", "10220, 104 Ave"))
}
