fn at(text: Str) -> Moment { time.parse(text) else panic("not a time") }

fn parse_at_noon(line: Str) -> Request { parse(line, at("2027-01-07T12:00:00Z")) }

test "a report ignores case and spacing, and its time may have any offset" {
  :report(complaint) = parse_at_noon(
    "  REPORT\tAnn|555-0101 |2027-01-06T23:10:00-05:00|1, 2| 12 Oak St |Music "
  ) else panic("not a report")
  expect complaint.heard_at == at("2027-01-07T04:10:00Z")
  expect complaint.position.text() == "1.000000,2.000000"
  expect complaint.address.text() == "12 Oak St"
  expect complaint.kind == :music
}

test "a time may be up to five minutes ahead" {
  expect parse_at_noon("report Ann | 555-0101 | 2027-01-07T12:05:00Z | 1,2 | Oak St | music")
    is :report(_)
  expect parse_at_noon(
    "report Ann | 555-0101 | 2027-01-07T12:05:01Z | 1,2 | Oak St | music"
  ) fails :future
}

test "a bad report is refused for the field that's wrong" {
  expect parse_at_noon("report Ann | 555-0101 | now") fails :usage
  expect parse_at_noon("report 555-0101 | Ann | now | 1,2 | Oak St | music") fails :phone
  expect parse_at_noon(
    "report Ann | 555-0101 | 2027-01-06T23:10:00 | 1,2 | Oak St | music"
  ) fails :time
  expect parse_at_noon("report Ann | 555-0101 | now | 1,2 | Oak St | loud") fails :kind
  expect parse_at_noon("report Ann | 555-0101 | now | 91,2 | Oak St | music") fails :position
  expect parse_at_noon("report Ann | 555-0101 | now | 1,2 | | music") fails :address
}

test "an address that would give the caller away is refused" {
  name = each("Ann Lee", "Mrs Ann Lee")
  address = each(
    "12 Oak St, says Ann Lee",
    "12 Oak St, above Ann Lee",
    "12 Oak St, call 555 0101",
    "555 Oak St, 0101",
    "12 Oak St, call ５５５, ０１０１",
  )
  expect parse_at_noon(
    "report {name} | 555-0101 | now | 1,2 | {address} | music"
  ) fails :has_name_or_phone
}

test "a caller's name is refused after an apartment's number, even if it reads like a street" {
  (name, address) = each(
    ("Ann Lee", "12 Oak St apt 3 Lee's place"),
    ("Ann Lee", "12 Oak St, 2nd floor Ann's place"),
    ("Ann Lee", "Flat 2 - Lee - Oak St"),
    ("Ann Park", "12 Oak St, apt 2 Mrs Park"),
    ("Ann Lane", "12 Oak St, 2 below Lane"),
  )
  expect parse_at_noon(
    "report {name} | 555-0101 | now | 1,2 | {address} | music"
  ) fails :has_name_or_phone
}

test "a caller's name is refused even if its words are divided differently" {
  (name, written) = each(
    ("Ann Lee", "annlee84@example.com"),
    ("Ann Lee", "annleenyc@example.com"),
    ("Ann Lee", "Apt2Lee"),
    ("Ann Lee", "Lee'll buzz you in"),
    ("Ann Marie Lee", "AnnMarieLee"),
    ("Pat O'Brien", "above O Brien"),
    ("Pat O'Brien", "above OʼBrien"),
    ("Al McDonald", "above Mc Donald"),
    ("Maria de la Cruz", "above Delacruz"),
    ("Jean d'Arc", "above Arc"),
    ("Søren Yıldız", "above Soren Yildiz"),
    ("สมชาย ใจดี", "บ้านสมชายใจดี"),
  )
  line = "report {name} | 555-0101 | now | 1,2 | 12 Oak St, {written} | music"
  expect parse_at_noon(line) fails :has_name_or_phone
}

type Digit = Int where 0 <= it <= 9
type Separator = Int where 0 <= it <= 6

test "any caller's number is refused in someone else's address, unless it's grouped like a house's" (
  digits: [(Digit, Separator); 7],
  before: Text,
  after: Text,
) {
  separators = ["", " ", "+", "-", ".", "(", ") "]
  number = digits.map(((digit, separator)) => "{separators[separator]}{digit}").join("")
  expect Caller("Ann", number) succeeds

  // Of seven digits in two or three groups, only a group of six or the usual 3 and 4 are a phone's.
  groups =
    unicode.split_where(number, c => not c.is_digit()).map(it => it.size).filter(it => it > 0)
  if groups.size is 2 | 3 and not groups.has(6) and groups != [3, 4] { return }

  // A digit just before the number would make it a different one.
  space = if before.chars.list().last() is some(c) and unicode.is_digit(c) { " " } else { "" }
  address = "{before}{space}{number} {after}".replace("|", " ")
  expect outcome_of("report Bo | 555-0102 | now | 1,2 | {address} | music")
    == if address.contains("\u{fffd}") { "encoding" } else { "private" }
}

test "anyone's number is refused in its usual forms, even beside a house's" (digits: [Digit; 7]) {
  all = digits.map(digit => "{digit}").join("")
  local = "{all[..3]}{each("", "-", " ", ".")}{all[3..]}"
  number = "{each("", "1 ", "212-", "+1 (212) ")}{local}"
  address = each("{number} Oak St", "12 {number}", "Oak St {number} 2", "104-20 68 Dr {number}")
  expect parse_at_noon(
    "report Bo | 555-0102 | now | 1,2 | {address} | music"
  ) fails :has_name_or_phone
}

test "a caller's own number is refused however it's grouped" {
  (first, second) = (each(0..=7), each(0..=7))
  (a, b) = (min(first, second), max(first, second))
  written = "{each("", "1", "12 ")}{"8675309"[..a]}-{"8675309"[a..b]} {"8675309"[b..]}"
  expect parse_at_noon(
    "report Ann | 212-867-5309 | now | 1,2 | {written} Oak St | music"
  ) fails :has_name_or_phone
}

// ASCII, wide, Arabic, Persian, Devanagari and Thai.
const zeros: List<Char> = ['0', '０', '٠', '۰', '०', '๐']

type Script = Int where 0 <= it <= 5

test "a caller's own number is refused in any digits, whatever is between them" (
  digits: [(Digit, Script); 7],
) {
  number = digits.map(((digit, _)) => "{digit}").join("")
  written = digits.map(((digit, script)) => {
    "{Char.of(u32(Int(zeros[script]) + digit)) else panic("not a digit")}"
  })

  address = "12 Oak St, call {written.join(each("", ", ", " then "))}"
  expect parse_at_noon(
    "report Ann | {number} | now | 1,2 | {address} | music"
  ) fails :has_name_or_phone
}

test "the advice on kinds names them all" {
  expect Refusal.kind.advice.contains(each(Kind.all).name)
}

test "show takes a number, and may ask for a later page" {
  expect parse_at_noon("show 7") == :show(7, 0)
  expect parse_at_noon("Show 7 AFTER 120") == :show(7, 120)
  expect parse_at_noon(each("show", "show 7 8", "show 7 after")) fails :usage
  expect parse_at_noon(each("show -1", "show 99999999999999999999", "show 7 after x")) fails :number
}

test "list may ask for a later page, and close takes just one number" {
  expect parse_at_noon("list") == :list(0) and parse_at_noon("list after 9") == :list(9)
  expect parse_at_noon("close 7") == :close(7)
  expect parse_at_noon(each("list 9", "close", "close 7 8")) fails :usage
}

test "list busiest may ask for a later page, and no other word may follow list" {
  expect parse_at_noon(each("list busiest", " LIST  Busiest ")) == :busiest(0)
  expect parse_at_noon("list busiest AFTER 100") == :busiest(100)
  expect parse_at_noon("list busiest after {each("x", "-1", "99999999999999999999")}") fails :number
  for rest in ["busy", "busiest 5", "busiest after", "busiest busiest", "after 1 busiest"] {
    expect parse_at_noon("list {rest}") fails :usage
  }
}

test "withdraw and restore take just one number" {
  expect parse_at_noon("Withdraw 7") == :withdraw(7) and parse_at_noon("restore  7 ") == :restore(7)
  command = each("withdraw", "restore")
  expect parse_at_noon("{command}{each("", " 7 8")}") fails :usage
  expect parse_at_noon("{command} -7") fails :number
}

test "a correction ignores case, spacing and order, but keeps an address as it was written" {
  line =
    each("correct 7 kind party|address 1, Oak St", " CORRECT\t7  Address 1, Oak St | KIND\tParty ")
  expect parse_at_noon(line)
    == :correct(7, Correction { address: addresses.parse("1, Oak St"), kind: :party })
}

fn outcome_of(line: Str) -> Text {
  request = parse_at_noon(line) catch refusal { return refusal.code }
  match request {
    :report(it) => "{it.heard_at} {it.position.text()} {it.address.text()} {it.kind}"
    :correct(_, Correction {
      heard_at: some(heard_at),
      position: some(position),
      address: some(address),
      kind: some(kind),
    }) => "{heard_at} {position.text()} {address.text()} {kind}"
    else => panic("not a whole complaint")
  }
}

test "a correction's values are read and refused just as a report's are" {
  when = each("NOW", "2027-01-07T12:05:00Z", "2027-01-07T12:05:01Z", "")
  place = each("1, -2", "91,2", "")
  address = each("104-20 68 Dr", "Oak St 555-0101", "Oak\u{1b}St", "a".repeat(201), "")
  kind = each("Party", "")
  expect outcome_of("correct 1 kind {kind} | address {address} | position {place} | time {when}")
    == outcome_of("report | 867-5309 | {when} | {place} | {address} | {kind}")
}

test "a correction needs a number, and known fields that aren't repeated" {
  fields = each("|", "kind party |", "name Bo", "kind loud | phone 1", "kind party | Kind party")
  expect parse_at_noon("correct 7 {fields}") fails :field
  expect parse_at_noon(each("correct", "correct 7 ")) fails :usage
  expect parse_at_noon("correct kind party") fails :number
}

type Given = time | position | address | kind | phone | name
type Value = blank | word | phone_number

test "a correction's advice names its fields if one is wrong, and never speaks of a name" (
  given: List<(Given, Value)>,
) {
  fields = given.map(((field, value)) => "{field.name} {["", "party", "555-0102"][Int(value)]}")
  _ = parse_at_noon("correct 1 {fields.join("|")}") catch refusal {
    expect not refusal.advice.contains("name")
    if given.any(((field, _)) => field is :phone | :name) {
      expect Field.all.all(field => refusal.advice.contains(field.name))
    }

    return
  }
}

test "repeats takes a position and a radius" {
  expect parse_at_noon("repeats 1.5, -2 500 after 100") is :repeats(area, 100)
    and area.center.text() == "1.500000,-2.000000"
    and area.radius == 500
  expect parse_at_noon("repeats 1,2") fails :usage
  expect parse_at_noon("repeats 1 2") fails :position
  expect parse_at_noon("repeats 1,2 {each("-1", "1km", "20000001")}") fails :radius
}

test "no text makes the parser panic" (fields: [Text; 6], rest: Text) {
  good = ["Ann", "555-0101", "now", "1,2", "12 Oak St", "music"]
  for at, field in fields {
    line = List.filled_by(6, other => if other == at { field } else { Text(good[other]) }).join("|")
    _ = parse_at_noon("report {line}") catch _ {}
  }

  for command in [
    "", "list after", "show", "close", "repeats", "repeats 1,2", "withdraw", "restore", "correct",
    "correct 1", "correct 1 address", "correct 1 time", "correct 1 position", "list busiest",
    "list busiest after",
  ] {
    _ = parse_at_noon("{command} {rest}") catch _ {}
  }
}
