// Who complained. Once a line is parsed, only this module can look at its name or phone number.
import unicode
import server/store
import ./characters
import ./names
import ./phone_numbers
import ./refusal { Refusal }

const max_phone_digits = 15

// It has no `to` list, so it can't be passed to the network, the log or the disk.
sealed Hidden

// A caller's name and number, for as long as their line is being read.
pub type Caller { name: Hidden<Text>, last_digits: Hidden<Text> }

// All that's saved of a caller, which is just enough to tell them from another. The store can't
// hold a sealed value, so the field is private instead, and the type has no format but the store's.
pub type Complainant { last_digits: Text }

pub Complainant is store.Row

pub fn Caller.new(name: Str, phone: Str) -> Caller {
  digits = phone.bytes.filter(byte => byte.is_digit())
  is_phone = phone.bytes.all(byte => byte.is_digit() or " +-.()".has(byte))
  if not is_phone or not phone_numbers.min_digits <= digits.size <= max_phone_digits {
    fail Refusal.phone
  }

  // These are the same whether or not the number was given with its area or country code.
  last_digits = digits.last_items(phone_numbers.min_digits).utf8_lossy()
  Caller { name: Hidden(Text(name)), last_digits: Hidden(last_digits) }
}

pub fn Caller.complainant(self) -> Complainant { Complainant { last_digits: reveal @last_digits } }

// Whether `text` has the caller's name, or their number even with words among its digits.
pub fn Caller.is_identified_by(self, text: Str) -> Bool {
  names.is_in(reveal @name, text) or digits_of(text).contains(reveal @last_digits)
}

// Replaces each digit with #, wherever the complainant's number is written between two words.
pub fn Complainant.hide_in(self, text: Str) -> Text {
  var hidden = "", part = ""
  for c in text.chars {
    part.push_char(c)
    if characters.is_letter(c) { hidden.add(@hide_if_own(replace(edit part, ""))) }
  }

  hidden + @hide_if_own(part)
}

fn Complainant.hide_if_own(self, part: Str) -> Text {
  if digits_of(part).contains(@last_digits) { phone_numbers.hide_digits(part) } else { part }
}

// The digits of any script, in ASCII.
fn digits_of(text: Str) -> Text {
  text.chars.filter_map(c => unicode.digit_value(c)).map(digit => "{digit}").join("")
}

pub type ShownCount = Int where it >= 3

// A smaller count never leaves this module.
pub type Headcount = fewer_than_three | exactly(ShownCount)

// Counts the different complainants.
pub fn headcount(complainants: [Complainant]) -> Headcount {
  // A number is given exactly when three of them are all different.
  claim (result is :exactly(_)) == any a in complainants {
    any b in complainants {
      any c in complainants { a != b and a != c and b != c }
    }
  }

  claim if result is :exactly(shown) { shown == Set.of(complainants).size }

  count = Set.of(complainants).size
  if count >= 3 { :exactly(count) } else { :fewer_than_three }
}

test "a text identifies a caller if it has their whole name or their number" {
  ann = Caller("Ann Park", "212-555-0101")
  expect ann.is_identified_by(each("above ANN PARK's flat", "Park, Ann", "1 Elm (555 0101)"))
  expect not ann.is_identified_by(each("12 Park Ave", "555 Annapolis Park"))
  expect not Caller("", "555-0101").is_identified_by("12 Oak St")
}

test "a number is the same complainant however it's written" {
  ann = Caller("Ann Lee", "555-0101").complainant()
  expect Caller("A. Lee", each("5550101", "(212) 555-0101", "+1 212.555.0101")).complainant() == ann
  expect Caller("Ann Lee", "555-0102").complainant() != ann
}

test "a phone number needs 7 to 15 digits and no letters" {
  expect Caller("Ann", each("", "555-010", "1234567890123456", "555-0101 x2")) fails :phone
}
