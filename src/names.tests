import ./samples { apostrophes }

test "a name is found without its title, its middle name or its initials" {
  name = each("Mrs Ann Lee", "Ann Marie Lee", "Dr. Ann B. Lee, Jr.", "Lee, Ann", "Ann Lee-Smith")
  expect is_in(name, each("12 Oak St, above Ann Lee", "Ann Lee, 12 Oak St", "12 Ann Lee St"))
}

test "a first name or a surname is enough" {
  expect is_in(
    "Ann Lee",
    each("12 Oak St, says Ann", "12 Oak St above Mrs Lee", "Lee's, 12 Oak St"),
  )
  expect is_in("Ann Park", "12 Oak St, above Mrs Park")
  expect is_in("Ann Lee", "12 Lee St, above Lee")
}

test "a name that only stands between a number and a street isn't the street's" {
  expect is_in("Ann Lee", each("Apt 2 (Lee), Oak St", "Flat 2, Lee, Oak St"))
}

test "a name is found if it's run together, or its accents or its width differ" {
  expect is_in("Ann Lee", "12 Oak St, {each("AnnLee", "A.Lee", "alee@example.com", "ＬＥＥ")}")
  expect is_in("José Núñez", "12 Oak St, above Nunez") and is_in("Jose Nunez", "12 Oak St, José")
  expect is_in("Pat O'Brien", "12 Oak St, above {each("OBrien", "O’Brien's")}")
  expect is_in(each("李明", "李 明"), "中山路12号李明楼上")
}

test "a name that's only initials or titles is found if all of it is there" {
  expect is_in("J. K.", "12 Oak St, above J K") and not is_in("J. K.", "12 Oak St, Apt K")
}

test "a name of one word is found, even if it's a particle, has digits or is the street's" {
  expect is_in("Di", "12 Oak St, above Di's") and is_in("2B", "12 Oak St, Apt 2B")
  expect is_in("annlee84", "12 annlee84 St") and is_in("AnnLee", "12 Ann Lee St")
}

test "a street may share one word with the caller" {
  expect not is_in("Ann Park", each("12 Park Ave", "Apt 2, 12b Park Avenue", "555 Annapolis Park"))
  expect not is_in(
    "Mrs Ann Lee",
    each("12 Lee St", "12 W Lee St", "12 Lee Hill Road", "12 Lee Terrace"),
  )
  expect not is_in("Ann Lee", each("12-14 Lee St", "Flat 2 12 Lee St", "12 Lee St, Oak Park"))
  expect not is_in("Pat O'Brien", each("12 O'Brien St", "12 O Brien St"))
  expect not is_in("Mark Van Buren", each("12 Van Buren St", "12 St Marks Pl"))
  expect is_in("Mark Van Buren", "12 St Mark's Pl")
}

test "a title, an initial or a piece of a longer word isn't the caller's name" {
  expect not is_in("Dr A. de la Cruz", "Oak Dr, Apt A, by Plaza de la Paz")
  expect not is_in("Ann Lee", "Annapolis Rd, Leeds") and not is_in("", "12 Oak St")
  expect not is_in("Al Ton", "Dalton Rd") and not is_in("N/A", "12 N Oak St Apt 2A")
  expect not is_in("李明", "明光路12号")
}

type Part = ann | marie | lee | park
type Filler = mrs | above | st | ave

test "two parts of a name are found whatever else is in the name or the address" (
  name: List<Filler>,
  address: [List<Filler>; 3],
) {
  (first, second) = (each(Part.all).name, each(Part.all).name)
  [before, between, after] =
    address.map(words => words.map(word => word.name).join(" ")) else panic("there are three")
  expect is_in(
    "{name.map(word => word.name).join(" ")} Ann Marie Lee Park",
    "12 {before} {first} {between} {second} {after}",
  )
}

// What a caller might add to an address, to say where in the building the noise is.
table Aside | text: Str {
  number    | "3"
  lettered  | "3B"
  ordinal   | "2nd"
  apartment | "apt"
  floor     | "floor"
  above     | "above"
  title     | "Mrs"
  place     | "place"
  way       | "way"
  dash      | "-"
  comma     | ","
}

type Asides = List<Aside> where it.size <= 3

fn spaced(asides: [Aside]) -> Text { asides.map(aside => aside.text).join(" ") }

test "a name is found wherever it's added to an address that has its street already" (
  before: Asides,
  after: Asides,
) {
  added = "{spaced(before)} {each("Ann", "Ann's", "Park")} {spaced(after)}"
  street = each("12 Oak St", "Apt 2 12 W Oak Ave", "104-20 68th Dr")
  expect is_in("Ann Park", each("{street} {added}", "{added} {street}"))
}

test "only a house's number begins a street" (after: Asides) {
  number = each("Apt 3", "Apartment 3B", "flat 3", "Unit #3", "Suite 3", "room 3", "floor 3", "3rd")
  expect is_in("Ann Park", "{number} {each("Ann", "Mrs Park")} {spaced(after)} Oak St")
}

table Divider | text: Str {
  nothing     | ""
  space       | " "
  hyphen      | "-"
  period      | "."
  underscore  | "_"
  straight    | "'"
  curly       | "’"
  modifier    | "ʼ"
}

type Cut = Int where 0 <= it <= 8

// A surname that's divided once, at any letter, and perhaps with nothing.
data Spelling { cut: Cut, divider: Divider }

fn Spelling.text(self) -> Text { "{"McDonald"[..@cut]}{@divider.text}{"McDonald"[@cut..]}" }

test "a name is found however it's divided, in the address or by the caller" (
  given: Spelling,
  written: Spelling,
) {
  (before, after) = (each("", "apt2", "d'"), each("", "84", "'s", "'ll", "@example.com"))
  expect is_in("Ann {given.text()}", "12 Oak St, {before}{written.text()}{after}")
}

test "a whole name is found whatever it's run together with" (before: Text, after: Text) {
  (name, written) = each(("Ann Lee", "AnnLee"), ("李 明", "李明"), ("สมชาย ใจดี", "สมชายใจดี"))
  expect is_in(name, "{before}{written}{after}")
}

test "no name or address makes it panic" (name: Text, address: Text) {
  _ = is_in(name, address)
  expect is_in("{name} Lee", "{address} 12 Oak St, above Lee")
}

// The kinds of street that README.md names, in full and short.
const street_kinds: List<Text> = [
  "Street", "St", "Ave", "Av", "Road", "Rd", "Boulevard", "Blvd", "Drive", "Dr", "Lane", "Ln",
  "Place", "Pl", "Court", "Ct", "Square", "Sq", "Way", "Park", "Terrace", "Terr", "Ter",
  "Highway", "Hwy", "Parkway", "Pkwy", "Freeway", "Fwy", "Expressway", "Expy", "Turnpike", "Tpke",
  "Circle", "Cir", "Crescent", "Cres", "Alley", "Aly", "Plaza", "Plz", "Trail", "Trl",
]

test "every kind of street may share one word with the caller, and no more" {
  kind = each(street_kinds)
  expect not is_in("Ann Lee", "12 Lee {kind}")
  for address in ["12 Ann Lee {kind}", "12 Oak {kind} above Lee", "12 Oak St apt 3 Lee's {kind}"] {
    expect is_in("Ann Lee", address)
  }
}

test "every kind of street ends one just as Avenue does" (before: Asides, after: Asides) {
  (start, end) = each(("12 Lee", ""), ("12 Oak", "Lee's place"), ("12 Lee St, 3 Oak", ""))
  (left, right) = ("{spaced(before)} {start}", "{spaced(after)} {end}")
  is_refused = is_in("Ann Lee", "{left} Avenue {right}")
  expect street_kinds.filter(kind => is_in("Ann Lee", "{left} {kind} {right}") != is_refused) == []
}

test "another word doesn't end a street, but a blank name gets its address in" {
  address = "12 Lee {each("Loop", "Row", "House", "Route", "Building")}"
  expect is_in("Ann Lee", address) and not is_in("", address)
}

table Owner | name: Str     | possessive: Str {
  first     | "Ann Lee"     | "Ann's"
  last      | "Ann Lee"     | "LEE'S"
  family    | "Ann Lee"     | "Lees'"
  spaced    | "Ann Lee"     | "Lee 's"
  quoted    | "Ann Lee"     | "'Lee's'"
  numbered  | "Ann Lee"     | "Lee's2"
  junior    | "Al Lee Jr."  | "Lee Jr.'s"
  bare      | "Ann Jones"   | "Jones'"
  doubled   | "Ann Jones"   | "Jones's"
  accented  | "Bo Díaz"     | "Diaz'"
  irish     | "Pat O'Brien" | "O'Brien's"
  divided   | "Al McDonald" | "Mc Donald's"
  kind      | "Ann Park"    | "Park's"
  japanese  | "田中 太郎"   | "田中さん's"
}

test "a name in the possessive is found with any apostrophe, whatever is around it" (
  before: Asides,
  after: Asides,
) {
  owner = each(Owner.all)
  for apostrophe in apostrophes {
    added = "{spaced(before)} {owner.possessive.replace("'", apostrophe)} {spaced(after)}"
    expect ["12", "12 Broadway", "12 Broadway #3"].filter(start => {
      not is_in(owner.name, "{start} {added} place")
    }) == []
  }
}

test "a street may still share a word with the caller if the possessive is another word's" {
  (name, address) = each(
    ("Ann Lee", "12 Lee Mark's Pl"),
    ("Ann Lee", "12 King's Lee Rd"),
    ("Ann Lee", "'12 Lee St', by Ashlee's"),
    ("Ann Johns", "12 St John's Pl"),
    ("Pat O'Brien", "12 O'Brien St"),
    ("Pat O'Shea", "12 O'Shea St"),
    ("田中 太郎", "12 田中 St, Joe's bar"),
  )
  expect not is_in(name, address.replace("'", each(apostrophes)))
}

test "a possessive may end at a digit, but not at another sign for a number" {
  expect is_in("Ann Lee", "12 Lee's2 Pl")
    and not is_in("Ann Lee", "12 Lee's{each("²", "②", "½")} Pl")
}

test "only a possessive's name may be spread over two phrases" {
  expect is_in("Al McDonald", "12 Oak St, Mc, Donald's")
  expect not is_in("Al McDonald", "12 Oak St, Mc, Donald")
}

// Runs of letters, and how a name that's just one of them is found.
type Finding = as_initial | as_word | inside_words

table Alphabet | first: Char | last: Char | finding: Finding {
  latin        | 'A'         | 'Z'        | :as_initial
  accented     | 'à'         | 'å'        | :as_initial
  wide_latin   | 'Ａ'        | 'Ｚ'       | :as_initial
  greek        | 'α'         | 'ω'        | :as_initial
  cyrillic     | 'А'         | 'я'        | :as_initial
  armenian     | 'Ա'         | 'Ֆ'        | :as_initial
  hebrew       | '\u{5d0}'   | '\u{5ea}'  | :as_word
  arabic       | '\u{627}'   | '\u{63a}'  | :as_word
  devanagari   | 'क'         | 'ह'        | :as_word
  thai         | 'ก'         | 'ฮ'        | :as_word
  han          | '一'        | '龥'       | :inside_words
  hiragana     | 'ぁ'        | 'ん'       | :inside_words
  narrow_kana  | 'ｱ'         | 'ﾝ'        | :inside_words
  hangul       | '가'        | '힣'       | :inside_words
}

fn Alphabet.letter(self, pick: u16) -> Text {
  code = Int(@first) + Int(pick) % (Int(@last) - Int(@first) + 1)
  "{Char.of(u32(code)) else panic("not a letter")}"
}

test "a name's word of one letter is found, unless its alphabet has capitals" (picks: [u16; 3]) {
  alphabet = each(Alphabet.all)
  (letter, before, after) =
    (alphabet.letter(picks[0]), alphabet.letter(picks[1]), alphabet.letter(picks[2]))
  name = each("{letter} Quux", "Quux {letter}.", "Dr Zelda {letter} Quux")
  expect is_in(name, "12 Oak St, above {letter}") == (alphabet.finding != :as_initial)
  expect is_in(name, "12 Oak St, 2{before}{letter}{after}") == (alphabet.finding == :inside_words)
  expect not is_in(name, "12 {letter} St")
}

test "a letter that an apostrophe divides from the rest of its word isn't a word of the name" {
  // The Hebrew for John, and the letter that it begins with.
  (john, gimel) = ("\u{5d2}'\u{5d5}\u{5df}", "\u{5d2}")
  expect is_in("{john} Lee", "12 Oak St, {john}") and not is_in("{john} Lee", "12 Oak St {gimel}")
}

test "a possessive with no apostrophe gets through, as does part of a name that has no spaces" {
  expect not is_in("Ann Lee", "12 Broadway #3 Lees place")
  expect not is_in("王小明", "12 Oak St, above 王")
}
