import ./samples { apostrophes }

test "case, spacing, punctuation and the usual abbreviations don't make a different source" {
  spelling = each("12 West St. Mark's Place", "12  w st marks pl", "12, W. ST MARK’S PL.")
  expect parse(spelling)?.key == "12 w st marks pl"
}

test "a different number, street or apartment is a different source" {
  other = each("1 2 Oak St", "120 Oak St", "12 Oak Ave", "12 Oak St Apt 2")
  expect parse(other)?.key != parse("12 Oak St")?.key
}

expect parse(each("", " - ", "12 Oak\u{1b}[2J St", "12 Oak\rSt", "\u{202e}12 Oak St")) is none
expect parse("a".repeat(200)) is not none and parse("a".repeat(201)) is none

// A word or a number of an address, in full and abbreviated.
table Part  | full: Str   | short: Str {
  one       | "1"         | "1"
  two       | "2"         | "2"
  twelve    | "12"        | "12"
  oak       | "Oak"       | "OAK"
  west      | "West"      | "W"
  street    | "Street"    | "St"
  apartment | "Apartment" | "Apt"
  unit      | "Unit"      | "UNIT"
}

table Divider  | text: Str {
  nothing      | ""
  space        | " "
  period       | "."
  period_space | ". "
  comma        | ", "
  hyphen       | "-"
  hash         | " #"
}

data Typed { part: Part, is_short: Bool, divider: Divider }

type Typing = List<Typed> where it.size <= 6

// Whether two parts would read as one: as a longer word or number, or as initials like J.F.K.
fn run_together(before: Str, divider: Divider, after: Str) -> Bool {
  (is_word_before, is_word_after) = (before.to_int() is none, after.to_int() is none)
  match divider {
    :nothing => is_word_before == is_word_after
    :period => is_word_before and is_word_after and before.size == 1 and after.size == 1
    else => false
  }
}

fn key_as_typed(typing: [Typed]) -> AddressKey? {
  var text = "Elm", last: Text = "Elm"
  for Typed { part, is_short, divider } in typing {
    next = if is_short { part.short } else { part.full }
    text.add(if run_together(last, divider, next) { " " } else { divider.text })
    text.add(next)
    last = next
  }

  parse(text)?.key
}

test "an address's words and numbers decide its source, and not how they're typed" (
  typing: Typing,
) {
  plain = typing.map(typed => Typed { ..typed, is_short: false, divider: :space })
  expect key_as_typed(typing) == key_as_typed(plain)
}

// Apartment and Unit only count if the next part of any other kind isn't a number.
fn parts_that_count(typing: [Typed]) -> List<Part> {
  var counted = List<Part>()
  for at, Typed { part, .. } in typing {
    next = typing[at..].first_where(it => it.part is not :apartment | :unit)?.part
    is_label = part is :apartment | :unit and next is some(:one | :two | :twelve)
    if not is_label { counted.push(part) }
  }

  counted
}

test "addresses with different words or numbers are different sources" (a: Typing, b: Typing) {
  are_same = parts_that_count(a) == parts_that_count(b)
  expect (key_as_typed(a) == key_as_typed(b)) == are_same
}

test "Apt, Apartment or Unit before a number is the same as #, anywhere in an address" (
  before: Typing,
  after: Typing,
) {
  number = Typed { part: each(Part.one, :twelve), is_short: false, divider: each(Divider.all) }
  label = Typed { part: each(Part.apartment, :unit), is_short: each(false, true), divider: :comma }
  expect key_as_typed(before + [label, number] + after)
    == key_as_typed(before + [Typed { ..number, divider: :hash }] + after)
}

type Small = Int where 0 <= it <= 999

test "no punctuation makes one number out of two" (first: Small, second: Small) {
  between = each(".", "'", "’", "-", "/", ",", ":", " ")
  expect parse("Flat {first}{between}{second}")?.key != parse("Flat {first}{second}")?.key
}

test "Apt and Unit count unless a number follows, and other labels always count" {
  expect parse("12 Oak St {each("Apt #2B", "Apt/Unit 2-B", "unit2b")}")?.key == "12 oak st 2 b"
  (a, b) = each(("Apt B", "Unit B"), ("Apt B", "#B"), ("Suite 2", "#2"), ("Floor 2", "Apt 2"))
  expect parse("12 Oak St {a}")?.key != parse("12 Oak St {b}")?.key
}

test "initials may have periods" {
  expect parse(each("12 E M.L.K. Blvd", "12 E. M.L.K Blvd"))?.key == parse("12 E MLK Blvd")?.key
}

// ## Initials and apostrophes

// Some of these are compass points, and some spell a word that's abbreviated or left out.
table Letter | text: Str {
  m          | "M"
  l          | "L"
  zhe        | "Ж"
  a          | "A"
  v          | "V"
  p          | "P"
  t          | "T"
  n          | "N"
  s          | "S"
  e          | "E"
  w          | "W"
}

table Spacing  | text: Str {
  space        | " "
  period_space | ". "
  space_period | " . "
}

type Row = List<(Letter, Spacing)> where 1 <= it.size <= 5

fn spaced(row: [(Letter, Spacing)]) -> Text {
  row.map(((letter, spacing)) => "{letter.text}{spacing.text}").join("")
}

fn letters(row: [(Letter, Spacing)]) -> List<Str> { row.map(((letter, _)) => letter.text) }

test "letters in a row are one word, however they're divided, after any compass point" (row: Row) {
  set_time_limit(120s)
  if row[0].0 is :n | :s | :e | :w { return }
  (before, after) = (each("100", "Oak St", "100 NW", "100 S. E."), each("King Blvd", "2", ""))
  expect parse("{before} {spaced(row)}{after}")?.key
    == parse("{before} {letters(row).join(each("", "."))} {after}")?.key

  point = each("N", "South", "E.", "W")
  expect parse("100 {point} {spaced(row)}{after}")?.key
    == parse("100 {point} {letters(row).join("")} {after}")?.key
}

test "initials after a compass point may begin with another" {
  expect parse("100 N. W. C. Handy Ave")?.key == parse("100 North W.C. Handy Ave")?.key
  expect parse("100 W. E. B. Du Bois Ave")?.key == parse("100 W EB Du Bois Ave")?.key
}

test "a row isn't joined to a leading compass point, or to letters that only periods divide" {
  (a, b) = each(
    ("12 S. R. 9", "12 S.R. 9"),
    ("12 J. F.K. Blvd", "12 JFK Blvd"),
    ("12A M.L. King Blvd", "12A M. L. King Blvd"),
    ("12 F. D. R. East", "12 FDR East"),
  )
  expect parse(a)?.key != parse(b)?.key
}

test "a different letter in a row is a different source" (row: Row, at: u8, letter: Letter) {
  var other = List<(Letter, Spacing)>()
  other.extend(row)
  other[Int(at) % row.size].0 = letter
  expect (parse("100 {spaced(row)}St")?.key == parse("100 {spaced(other)}St")?.key)
    == (other == row)
}

// Before spaces could join letters, M.L. was the word ML whatever was beside it.
test "initials that only periods divide still match their word, even beside other letters" (
  rows: [Row; 3],
) {
  (before, after) = (each("12", "12A", "12 NE"), each("King Blvd", "West", "#2"))
  dotted = rows.map(row => letters(row).join(".")).join(each(" ", ". ", ", "))
  whole = rows.map(row => letters(row).join("")).join(" ")
  expect parse("{before} {dotted} {after}")?.key == parse("{before} {whole} {after}")?.key
}

test "every apostrophe counts as ', wherever it is" (pieces: [Text; 3]) {
  start = each("", "12 St Mark", "12 O", "Flat 1")
  expect key_of(start + pieces.join(each(apostrophes))) == key_of(start + pieces.join("'"))
}

// ## Pairs that a user might ask about

fn are_matched(a: Str, b: Str) -> Bool {
  (some(first), some(second)) = (parse(a), parse(b)) else panic("not an address")
  first.key == second.key
}

test are_matched {
  "12A West Main St", "12 A W. Main St"      => true
  "12A West Main St", "12B West Main St"     => false
  "12A NW Main St", "12A Northwest Main St"  => true

  // README.md gives the rest as limits. These are different homes.
  "12 Oak St #E", "12 Oak St East"           => true
  "12 E St", "12 East St"                    => true
  "2-12 Oak St", "Apt 2, 12 Oak St"          => true

  // These are spellings of one home.
  "12 Oak St Apt 2", "12 Oak St Apt 02"      => false
  "12 Oak St Apt 2", "12 Oak St Apt No 2"    => false
  "12½ Oak St", "12 1/2 Oak St"              => false
  "12 Oak St", "１２ Oak St"                 => false
  "12 Peña St", "12 Pena St"                 => false
  "Atatürk Caddesi 12", "ATATÜRK CADDESİ 12" => false
  "12 Işık St", "12 IŞIK ST"                 => false
}

// ## Addresses that an earlier release saved

fn upgraded(saved: AddressV2) -> Address { Address.upgrade(AddressV3.upgrade(saved)) }

test "an address that an earlier release saved gets today's key" {
  saved = AddressV1 { text: "12 Oak St Apt.2", key: "12 oak st apt2" }
  expect upgraded(AddressV2.upgrade(saved)) == parse("12 Oak St Apt.2")

  later = AddressV2 { written: "12 Oak St, Unit 2", key: "12 oak st unit 2" }
  expect upgraded(later) == parse("12 Oak St, Unit 2")
  expect upgraded(later).key == parse("12 Oak St #2")?.key
}

test "a house number that the first release saved is printed in full" {
  saved = AddressV1 { text: "104-20 108 St", key: "104 20 108 st" }
  expect upgraded(AddressV2.upgrade(saved)).text() == "104-20 108 St"
}

test "initials and apostrophes that the last release saved get today's key" {
  (written, key) = each(
    ("100 M. L. King Blvd", "100 m l king blvd"),
    ("100 NW M L King Blvd A P T 2", "100 n w m l king blvd a p t 2"),
    ("8 St Mark‘s Pl", "8 st mark s pl"),
    ("8 St Markʼs Pl", "8 st markʼs pl"),
    ("8 St Mark´s Pl", "8 st mark s pl"),
    ("8 St Mark`s Pl", "8 st mark s pl"),
  )
  expect Address.upgrade(AddressV3 { written, key }) == parse(written)
}

test "a saved address keeps its source if its caller's number was replaced with #" {
  saved = AddressV3 { written: "#### ### Mark’s Pl", key: "５５５０ １０１ marks pl" }
  expect Address.upgrade(saved).key == parse("５５５０ １０１ Mark’s Pl")?.key
}
