// Street addresses, and when two of them match.
part address_upgrades

import unicode
import server/store
import ./callers { Complainant }
import ./characters
import ./phone_numbers

const max_address_size = 200

// Addresses with the same key match. sources.stet tells apart the buildings that share one.
pub type AddressKey = Text

pub type Address { written: Text, pub readonly key: AddressKey }

// The address as it's printed. An earlier release may have saved one with a phone number in it.
pub fn Address.text(self) -> Text { phone_numbers.hide(@written) }

pub fn parse(text: Str) -> Address? {
  // An address is printed on other people's terminals.
  if text.size > max_address_size or text.chars.any(c => c.is_unsafe_to_print()) { return none }
  key = key_of(text)
  if key.is_empty() { none } else { Address { written: text, key } }
}

// The comments follow "12 M. L. King Road, Apt 2". Keys are saved, so see address_upgrades.stet
// before you change a step.
fn key_of(text: Str) -> AddressKey {
  words = plain_words(text)            // 12 m l king road apt 2
  short = abbreviated(words)           // 12 m l king rd apt 2
  joined = with_letters_joined(short)  // 12 ml king rd apt 2
  without_unit_labels(joined)          // 12 ml king rd 2
}

// ## The steps of a key, in order

// The words and numbers of a text, without case or punctuation. "St.Mark's 2B" has "st", "marks",
// "2" and "b".
fn plain_words(text: Str) -> List<Text> {
  folded = characters.space_numbers(unicode.name_key(characters.with_plain_apostrophes(text)))
    .replace("'", "")
  unicode.split_where(folded, c => is_divider(c)).flat_map(dotted => split_at_periods(dotted))
}

fn is_divider(c: Char) -> Bool {
  c.is_space() or (c != '.' and unicode.is_punctuation_or_symbol(c))
}

// A period ends a word, except among initials such as "j.f.k."
fn split_at_periods(dotted: Str) -> List<Text> {
  var words = List<Text>(), is_after_initial = false
  for piece in dotted.split('.') {
    if piece.is_empty() { continue }
    is_initial = piece.char_count() == 1
    if is_initial and is_after_initial and words.pop() is some(initials) {
      words.push(initials + piece)
    } else {
      words.push(piece)
    }

    is_after_initial = is_initial
  }

  words
}

fn abbreviated(words: [Text]) -> Text { words.map(word => abbreviation(word)).join(" ") }

// Makes one word of single letters in a row, so "m l king" matches "ml king". It's a later step
// than `split_at_periods`, or "12A M.L. King" would stop matching "12A ML King".
fn with_letters_joined(words: Str) -> Text {
  var joined = List<Text>()
  for row in words.split(' ').list().chunks_by(word => is_single_letter(word)) {
    apart = if is_single_letter(row[0]) { compass_size(row) } else { row.size }
    for word in row[..apart] { joined.push(word) }
    if apart < row.size { joined.push(abbreviation(row[apart..].join(""))) }
  }

  joined.join(" ")
}

fn is_single_letter(word: Str) -> Bool {
  word.char_count() == 1 and word.chars.all(c => unicode.is_letter(c))
}

// How many letters at the start of a row may be a compass point. NW has become "n w" by now, so
// that's two in "NW M. L. King", but one in "N. W. C. Handy".
fn compass_size(row: [Str]) -> Int {
  match row {
    ["n" | "s", "e" | "w", _, _, ..] => 2
    ["n" | "s" | "e" | "w", ..] => 1
    else => 0
  }
}

// Apt and Unit count for nothing before a number, so "Apt 2" and "Apt/Unit 2" both match "#2".
fn without_unit_labels(words: Str) -> Text {
  var kept = List<Str>()
  for word in words.split(' ') {
    if word.chars.first() is some(c) and unicode.is_digit(c) {
      while kept.last() is some("apt" | "unit") { _ = kept.pop() }
    }

    kept.push(word)
  }

  kept.join(" ")
}

// ## Abbreviations

// The short form of a word, as `plain_words` would divide it.
pub fn abbreviation(word: Str) -> Text {
  match word {
    "street" => "st"
    "avenue" | "av" => "ave"
    "road" => "rd"
    "boulevard" => "blvd"
    "drive" => "dr"
    "lane" => "ln"
    "place" => "pl"
    "court" => "ct"
    "square" => "sq"
    "terrace" | "terr" => "ter"
    "circle" => "cir"
    "crescent" => "cres"
    "alley" => "aly"
    "plaza" => "plz"
    "trail" => "trl"
    "route" => "rte"
    "highway" => "hwy"
    "parkway" => "pkwy"
    "freeway" => "fwy"
    "expressway" => "expy"
    "turnpike" => "tpke"
    "saint" => "st"
    "mount" => "mt"
    "fort" => "ft"
    "apartment" => "apt"
    "building" => "bldg"
    "floor" => "fl"
    "room" => "rm"
    "suite" => "ste"
    "north" => "n"
    "south" => "s"
    "east" => "e"
    "west" => "w"
    "northeast" | "ne" => "n e"
    "northwest" | "nw" => "n w"
    "southeast" | "se" => "s e"
    "southwest" | "sw" => "s w"
    "first" => "1 st"
    "second" => "2 nd"
    "third" => "3 rd"
    "fourth" => "4 th"
    "fifth" => "5 th"
    "sixth" => "6 th"
    "seventh" => "7 th"
    "eighth" => "8 th"
    "ninth" => "9 th"
    "tenth" => "10 th"
    "eleventh" => "11 th"
    "twelfth" => "12 th"
    else => word
  }
}
