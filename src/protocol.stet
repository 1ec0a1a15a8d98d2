// Parses a line into a request.
import time
import unicode
import ./callers { Caller }
import ./complaints { Complaint, Kind }
import ./refusal { Refusal }

// How far an intake client's clock may run ahead of ours.
const max_clock_lead = 5m

pub type Request = report(Complaint)

pub fn parse(line: Str, now: Moment) -> Request {
  (command, rest) = unicode.split_prefix_where(unicode.trim(line), c => not c.is_space())
  match command.lower_ascii() {
    "report" => :report(parse_complaint(rest, now))
    else => fail Refusal.unknown
  }
}

fn parse_complaint(text: Str, now: Moment) -> Complaint {
  [name, phone, heard_at, kind] =
    text.split('|').map(field => unicode.trim(field)) else fail Refusal.usage
  Complaint {
    complainant: Caller(name, phone).complainant(),
    heard_at: parse_time(heard_at, now),
    kind: Kind.from_name(kind.lower_ascii()) else fail Refusal.kind,
  }
}

fn parse_time(text: Str, now: Moment) -> Moment {
  if text.equals_no_case_ascii("now") { return now }
  moment = time.parse(text) else fail Refusal.time
  if moment > now + max_clock_lead { fail Refusal.future }
  moment
}
