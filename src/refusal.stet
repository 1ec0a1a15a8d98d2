// Why a request was refused. The client gets "ERR", the code and the advice. Clients depend on the
// codes, so cases that differ only in their advice share one. No case holds any of the request,
// because a field that's out of place could be a name or a phone number.
pub table Refusal   | code: Str     | advice: Str {
  unknown           | "unknown"     | "that isn't a command; send help for the list"
  encoding          | "encoding"    | "the line has a character that can't be read; send it in UTF-8"
  usage             | "usage"       | "the command has too few or too many parts; send help for its form"
  field             | "usage"       | "the fields are time, position, address and kind; give each at most once, and divide them with |"
  phone             | "phone"       | "a phone number has 7 to 15 digits, and may have spaces and + - . ( )"
  time              | "time"        | "give the time as now, or like 2027-01-06T23:10:00-05:00"
  future            | "future"      | "that time is in the future"
  position          | "position"    | "give the position as latitude,longitude in degrees, like 40.7306,-73.9866"
  address           | "address"     | "an address needs a word or a number, in up to 200 bytes of printable text"
  has_name_or_phone | "private"     | "the address has the caller's name or a phone number in it; if that's by chance, leave the name blank, or put a comma and a space between the address's numbers"
  has_phone         | "private"     | "the address has a phone number in it; if that's by chance, put a comma and a space between the address's numbers"
  kind              | "kind"        | "the kinds are music, party, voices, animal, construction, machinery, vehicle, alarm and other"
  number            | "number"      | "give a whole number"
  radius            | "radius"      | "give the radius in whole meters, up to 20000000"
  no_incident       | "missing"     | "there's no incident with that number"
  no_complaint      | "missing"     | "there's no complaint with that number"
  merged            | "merged"      | "that's part of another incident, which show will name"
  closed            | "closed"      | "that incident is already closed"
  withdrawn         | "withdrawn"   | "that complaint has been withdrawn; restore files it again"
  standing          | "standing"    | "that complaint isn't withdrawn"
  too_long          | "too_long"    | "a line may have 1,024 bytes"
  busy              | "busy"        | "the server is too busy, so try again later"
  not_saved         | "not_saved"   | "nothing was saved, so try again later"
  unconfirmed       | "unconfirmed" | "that may or may not have been saved, so check before you send it again"
}

test "a case's code is its name, unless it shares one" {
  expect Refusal.all.filter(it => it.code != it.name).map(it => "{it.name}: {it.code}") == [
    "field: usage",
    "has_name_or_phone: private",
    "has_phone: private",
    "no_incident: missing",
    "no_complaint: missing",
  ]
}
