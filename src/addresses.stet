// Street addresses, and when two of them are the same source.
import unicode
import server/store
import ./phone_numbers

const max_address_size = 200

// Addresses with the same key are the same source.
pub type AddressKey = Text

pub type Address { written: Text, pub readonly key: AddressKey }

pub Address is store.Row { written as "text" }

// The address as it's printed. An earlier release may have saved one with a phone number in it.
pub fn Address.text(self) -> Text { phone_numbers.hide(@written) }

pub fn parse(text: Str) -> Address? {
  // An address is printed on other people's terminals.
  if text.size > max_address_size or text.chars.any(c => c.is_unsafe_to_print()) { return none }
  words = plain_words(text)
  if words.is_empty() { return none }
  Address { written: text, key: words.map(word => abbreviation(word)).join(" ") }
}

// Puts a space on each side of every number.
pub fn space_numbers(text: Str) -> Text {
  var spaced = "", is_in_number = false
  for c in text.chars {
    if unicode.is_digit(c) != is_in_number { spaced.push(' ') }
    is_in_number = unicode.is_digit(c)
    spaced.push_char(c)
  }

  spaced
}

// The words of a text, without case or punctuation. "St. Mark's" has "st" and "marks".
fn plain_words(text: Str) -> List<Text> {
  folded = unicode.name_key(text).replace(".", "").replace("'", "").replace("’", "")
  unicode
    .split_where(folded, c => c.is_space() or unicode.is_punctuation_or_symbol(c))
    .filter(word => not word.is_empty())
    .map(word => Text(word))
}

// Keys are saved, so a new row here wouldn't apply to the complaints that are already filed.
pub fn abbreviation(word: Str) -> Text {
  match word {
    "street" => "st"
    "avenue" => "ave"
    "road" => "rd"
    "boulevard" => "blvd"
    "drive" => "dr"
    "lane" => "ln"
    "place" => "pl"
    "court" => "ct"
    "square" => "sq"
    "apartment" => "apt"
    "north" => "n"
    "south" => "s"
    "east" => "e"
    "west" => "w"
    else => word
  }
}
