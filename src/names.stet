// Recognizes a person's name in an address, even if it isn't written just as they gave it.
import unicode
import ./addresses

// These don't tell one person from another.
const titles_and_particles: List<Text> = [
  "mr", "mrs", "ms", "mx", "miss", "dr", "prof", "rev", "sir", "jr", "sr", "ii", "iii",
  "and", "of", "the", "da", "de", "del", "der", "di", "el", "la", "st", "van", "von",
]

const street_kinds: List<Text> = [
  "st", "ave", "rd", "blvd", "dr", "ln", "pl", "ct", "sq", "way", "park", "terrace",
]

// Whether `address` has all of the name, or any part that could tell who it is. One word may be in
// the name of the street, as when Ann Park reports 12 Park Ave.
pub fn is_in(name: Str, address: Str) -> Bool {
  has_every_word(address, name) or has_telling_part(address, words_of(name))
}

fn has_every_word(address: Str, name: Str) -> Bool {
  (wanted, words) = (addresses.plain_words(name), addresses.plain_words(address))
  not wanted.is_empty() and wanted.all(word => words.has(word) or words.has("{word}s"))
}

fn has_telling_part(address: Str, name: [Text]) -> Bool {
  telling = name.filter(part => is_telling(part))
  joined = run_together(name)
  var is_street_named = false
  for phrase in unicode.split_where(address, c => c is ',' | ';' | '(' | ')') {
    words = words_of(phrase)
    for at, word in words {
      if joined.any(both => spells(word, both)) { return true }
      if telling.any(part => spells(word, part)) {
        if is_street_named or not is_in_street_name(words, at) { return true }
        is_street_named = true
      }
    }
  }

  false
}

// An initial, a number or a title isn't.
fn is_telling(part: Str) -> Bool {
  part.chars.filter(c => unicode.is_letter(c)).size >= 2 and not titles_and_particles.has(part)
}

// It may be a possessive. Chinese and Japanese, whose characters are wide, have no spaces.
fn spells(word: Str, part: Str) -> Bool {
  word == part
    or word.strip_suffix("s") == part
    or (word.contains(part) and part.chars.any(c => unicode.char_width(c) == 2))
}

// Each part of the name joined to the next one and to the last, as in AnnLee or alee@example.com.
fn run_together(name: [Text]) -> Set<Text> {
  var joined = Set<Text>()
  for at in 1..name.size {
    first = name[at - 1]
    for second in [name[at], name[name.size - 1]] {
      joined.extend([first + second, second + first].filter(both => is_telling(both)))
      if is_telling(second) { joined.add(unicode.first_graphemes(first, 1) + second) }
    }
  }

  joined
}

// A street is a house number, one or two words, and a kind such as St.
fn is_in_street_name(words: [Text], at: Int) -> Bool {
  for number in max(at - 3, 0)..at {
    if not words[number].bytes[0].is_digit() { continue }
    for kind in max(at, number + 2)..min(number + 4, words.size) {
      if street_kinds.has(addresses.abbreviation(words[kind])) { return true }
    }
  }

  false
}

// The words of a text without their accents. A period ends one, as in A.Lee.
fn words_of(text: Str) -> List<Text> {
  var bare = ""
  for c in unicode.nfkd(text).chars {
    if unicode.char_width(c) > 0 or unicode.is_letter(c) or c.is_space() { bare.push_char(c) }
  }

  addresses.plain_words(unicode.nfc(bare).replace(".", " "))
}
