// Finds the words of an address that name its street, so that names.stet can let one be a caller's.
import ./addresses { abbreviation }
import ./phone_numbers

// This list and the next have words as `abbreviation` gives them.
const street_kinds: List<Text> = [
  "st", "ave", "rd", "blvd", "dr", "ln", "pl", "ct", "sq", "way", "park", "ter",
  "hwy", "pkwy", "fwy", "expy", "tpke", "cir", "cres", "aly", "plz", "trl",
]

// A number after one of these isn't a house's.
const unit_kinds: List<Text> = ["apt", "flat", "unit", "ste", "rm", "fl"]

// Which phrase has the street, and the places of its first and last words there.
pub data Street { phrase: Int, first: Int, last: Int }

// A street is one or two words after a house number, and then a kind such as St, all in one phrase.
// If two places look like that after any number, either could be a person, so neither counts.
pub fn find(phrases: [List<Text>]) -> Street? {
  var candidates = List<Street>()
  for phrase, words in phrases {
    for at, word in words {
      if word.bytes[0].is_digit() and kind_after(words, at) is some(last) {
        candidates.push(Street { phrase, first: at + 1, last })
      }
    }
  }

  // Those that end at the same word are one street, as in "Flat 2 12 Oak St".
  if Set.of(candidates.map(it => (it.phrase, it.last))).size > 1 { return none }
  candidates.first_where(it => is_house_number(phrases[it.phrase], it.first - 1))
}

// The place of the kind of street that comes two or three words after a number.
fn kind_after(words: [Text], number: Int) -> Int? {
  for at in number + 2..min(number + 4, words.size) {
    if street_kinds.has(abbreviation(words[at])) { return at }
  }

  none
}

fn is_house_number(words: [Text], at: Int) -> Bool {
  is_unit = words.get(at - 1) is some(before) and unit_kinds.has(abbreviation(before))
  not is_unit and not phone_numbers.starts_with_ordinal(words[at])
}
