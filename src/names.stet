// Recognizes a person's name in an address, even if it isn't written just as they gave it.
import unicode
import ./addresses
import ./phone_numbers

// These don't tell one person from another.
const titles_and_particles: List<Text> = [
  "mr", "mrs", "ms", "mx", "miss", "dr", "prof", "rev", "sir", "jr", "sr", "ii", "iii",
  "and", "of", "the", "da", "de", "del", "der", "di", "el", "la", "st", "van", "von",
]

const street_kinds: List<Text> = [
  "st", "ave", "rd", "blvd", "dr", "ln", "pl", "ct", "sq", "way", "park", "terrace",
]

// A number after one of these isn't a house's.
const unit_kinds: List<Text> = ["apt", "flat", "unit", "suite", "room", "floor"]

// Whether `address` has all of the name, or any part that could tell who it is. One word may be in
// the name of the street, as when Ann Park reports 12 Park Ave.
pub fn is_in(name: Str, address: Str) -> Bool {
  has_every_word(address, name) or has_telling_part(address, words_of(name))
}

fn has_every_word(address: Str, name: Str) -> Bool {
  (wanted, words) = (addresses.plain_words(name), addresses.plain_words(address))
  not wanted.is_empty() and wanted.all(word => words.has(word) or words.has("{word}s"))
}

fn has_telling_part(address: Str, name: [Text]) -> Bool {
  telling = name.filter(part => is_telling(part))
  joined = run_together(name)
  words = phrased_words(address)
  street = street_in(words)
  var is_street_named = false
  for at, word in words {
    if joined.any(both => spells(word, both)) { return true }
    if telling.any(part => spells(word, part)) {
      if is_street_named or not street.has(at) { return true }
      is_street_named = true
    }
  }

  false
}

// An initial, a number or a title isn't.
fn is_telling(part: Str) -> Bool {
  part.chars.filter(c => unicode.is_letter(c)).size >= 2 and not titles_and_particles.has(part)
}

// It may be a possessive. Chinese and Japanese, whose characters are wide, have no spaces.
fn spells(word: Str, part: Str) -> Bool {
  word == part
    or word.strip_suffix("s") == part
    or (word.contains(part) and part.chars.any(c => unicode.char_width(c) == 2))
}

// Each part of the name joined to the next one and to the last, as in AnnLee or alee@example.com.
fn run_together(name: [Text]) -> Set<Text> {
  var joined = Set<Text>()
  for at in 1..name.size {
    first = name[at - 1]
    for second in [name[at], name[name.size - 1]] {
      joined.extend([first + second, second + first].filter(both => is_telling(both)))
      if is_telling(second) { joined.add(unicode.first_graphemes(first, 1) + second) }
    }
  }

  joined
}

// The places of the words that name the address's street: one or two after a house number, and a
// kind such as St. If two phrases look like that, either could be a person, so neither counts.
fn street_in(words: [Text]) -> List<Int> {
  var street = List<Int>(), ends = Set<Int>()
  for number, word in words {
    if not word.bytes[0].is_digit() { continue }
    end = street_end(words, number) else continue
    ends.add(end)
    if is_house_number(words, number) {
      for at in number + 1..=end { street.push_unique(at) }
    }
  }

  if ends.size == 1 { street } else { [] }
}

fn street_end(words: [Text], number: Int) -> Int? {
  for at in number + 1..min(number + 4, words.size) {
    if words[at] == "," { break }
    if at > number + 1 and street_kinds.has(addresses.abbreviation(words[at])) { return at }
  }

  none
}

fn is_house_number(words: [Text], at: Int) -> Bool {
  is_unit = words.get(at - 1) is some(before) and unit_kinds.has(addresses.abbreviation(before))
  not is_unit and not phone_numbers.starts_with_ordinal(words[at])
}

// The words of an address, with a "," after each phrase.
fn phrased_words(address: Str) -> List<Text> {
  unicode
    .split_where(address, c => c is ',' | ';' | '(' | ')')
    .flat_map(phrase => words_of(phrase) + [","])
}

// The words of a text without their accents. A period ends one, as in A.Lee.
fn words_of(text: Str) -> List<Text> {
  var bare = ""
  for c in unicode.nfkd(text).chars {
    if unicode.char_width(c) > 0 or unicode.is_letter(c) or c.is_space() { bare.push_char(c) }
  }

  addresses.plain_words(unicode.nfc(bare).replace(".", " "))
}
