// Parses a line into a request.
import time
import unicode
import ./addresses { Address }
import ./callers { Caller }
import ./complaints { Complaint, Correction, Kind }
import ./incidents { ComplaintId, IncidentId }
import ./phone_numbers
import ./positions { Meters, Position }
import ./refusal { Refusal }
import ./sources { Area }

// How far an intake client's clock may run ahead of ours.
const max_clock_lead = 5m

pub type Request =
  | report(Complaint)
  | list(after: IncidentId)
  | busiest(after: Int)
  | show(id: ComplaintId, after: ComplaintId)
  | close(IncidentId)
  | withdraw(ComplaintId)
  | restore(ComplaintId)
  | correct(id: ComplaintId, correction: Correction)
  | repeats(area: Area, after: Int)
  | help
  | quit

pub fn parse(line: Str, now: Moment) -> Request {
  (command, rest) = first_word(line)
  arguments = rest.lower_ascii().replace(", ", ",")  // Maps copy a position with a space in it.
  words = unicode.words(arguments)
  match command.lower_ascii() {
    "report" | "correct" if has_lost_letters(line) => fail Refusal.encoding
    "report" => :report(parse_complaint(rest, now))
    "list" => match words {
      ["busiest", ..] => :busiest(parse_after(words[1..]))
      else => :list(parse_after(words))
    }
    "show" => {
      [id, ..] = words else fail Refusal.usage
      :show(parse_number(id), parse_after(words[1..]))
    }
    "close" => :close(parse_only_number(words))
    "withdraw" => :withdraw(parse_only_number(words))
    "restore" => :restore(parse_only_number(words))
    "correct" => {
      (id, fields) = first_word(rest)
      if fields.is_empty() { fail Refusal.usage }
      :correct(parse_number(id), parse_correction(fields, now))
    }
    "repeats" => {
      [center, radius, ..] = words else fail Refusal.usage
      :repeats(parse_area(center, radius), parse_after(words[2..]))
    }
    "help" => :help
    "quit" => :quit
    else => fail Refusal.unknown
  }
}

// U+FFFD stands for bytes that weren't UTF-8, whether talk.stet or the client put it there.
fn has_lost_letters(line: Str) -> Bool { line.contains("\u{fffd}") }

// Returns the first word of a text, and the rest.
fn first_word(text: Str) -> (Str, Str) {
  (word, rest) = unicode.split_prefix_where(unicode.trim(text), c => not c.is_space())
  (word, unicode.trim(rest))
}

// Reads the "after N" that asks for a later page.
fn parse_after(words: [Str]) -> Int {
  match words {
    [] => 0
    ["after", number] => parse_number(number)
    else => fail Refusal.usage
  }
}

fn parse_only_number(words: [Str]) -> Int {
  [word] = words else fail Refusal.usage
  parse_number(word)
}

fn parse_number(word: Str) -> Int { word.parse_digits(10) else fail Refusal.number }

fn parse_area(center: Str, radius: Str) -> Area {
  meters = radius.parse_digits(10) else fail Refusal.radius
  Area { center: parse_position(center), radius: Meters.of(meters) else fail Refusal.radius }
}

fn parse_complaint(text: Str, now: Moment) -> Complaint {
  fields = text.split('|').map(field => unicode.trim(field))
  [name, phone, heard_at, position, address, kind] = fields else fail Refusal.usage
  caller = Caller(name, phone)

  // The address is the only free text that's ever shown.
  if caller.is_identified_by(address) or phone_numbers.are_in(address) {
    fail Refusal.has_name_or_phone
  }

  Complaint {
    complainant: caller.complainant(),
    heard_at: parse_time(heard_at, now),
    position: parse_position(position),
    address: parse_address(address),
    kind: parse_kind(kind),
  }
}

type Field = time | position | address | kind

// Reads "FIELD VALUE | FIELD VALUE". The values are checked in the same order as a report's.
fn parse_correction(text: Str, now: Moment) -> Correction {
  var values = Map<Field, Text>()
  for given in text.split('|') {
    (name, value) = first_word(given)
    field = Field.from_name(name.lower_ascii()) else fail Refusal.field
    if values.has(field) { fail Refusal.field }
    values[field] = value
  }

  // It mustn't be compared with the caller, since a refusal would confirm a guess at their number.
  if values.get(:address) is some(address) and phone_numbers.are_in(address) {
    fail Refusal.has_phone
  }

  Correction {
    heard_at: values.get(:time).map(value => parse_time(value, now)),
    position: values.get(:position).map(value => parse_position(value)),
    address: values.get(:address).map(value => parse_address(value)),
    kind: values.get(:kind).map(value => parse_kind(value)),
  }
}

fn parse_position(text: Str) -> Position { positions.parse(text) else fail Refusal.position }

fn parse_address(text: Str) -> Address { addresses.parse(text) else fail Refusal.address }

fn parse_kind(text: Str) -> Kind { Kind.from_name(text.lower_ascii()) else fail Refusal.kind }

fn parse_time(text: Str, now: Moment) -> Moment {
  if text.equals_no_case_ascii("now") { return now }
  moment = time.parse(text) else fail Refusal.time
  if moment > now + max_clock_lead { fail Refusal.future }
  moment
}
