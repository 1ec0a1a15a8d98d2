// Why a request was refused. The client gets "ERR", the case's code and its advice. No case holds
// any of the request, because a field that's out of place could be a name or a phone number.
pub table Refusal | advice: Str {
  unknown         | "that isn't a command; send help for the list"
  encoding        | "the line has a character that can't be read; send it in UTF-8"
  usage           | "the command has too few or too many parts; send help for its form"
  field           | "the fields are time, position, address and kind; give each at most once, and divide them with |"
  phone           | "a phone number has 7 to 15 digits, and may have spaces and + - . ( )"
  time            | "give the time as now, or like 2027-01-06T23:10:00-05:00"
  future          | "that time is in the future"
  position        | "give the position as latitude,longitude in degrees, like 40.7306,-73.9866"
  address         | "an address needs a word or a number, in up to 200 bytes of printable text"
  private         | "the address has the caller's name or a phone number in it; if that's by chance, leave the name blank, or put a comma and a space between the address's numbers"
  has_phone       | "the address has a phone number in it; if that's by chance, put a comma and a space between the address's numbers"
  kind            | "the kinds are music, party, voices, animal, construction, machinery, vehicle, alarm and other"
  number          | "give a whole number"
  radius          | "give the radius in whole meters, up to 20000000"
  missing         | "there's no incident with that number"
  no_complaint    | "there's no complaint with that number"
  merged          | "that's part of another incident, which show will name"
  closed          | "that incident is already closed"
  withdrawn       | "that complaint has been withdrawn; restore files it again"
  standing        | "that complaint isn't withdrawn"
  too_long        | "a line may have 1,024 bytes"
  busy            | "the server is too busy, so try again later"
  not_saved       | "nothing was saved, so try again later"
  unconfirmed     | "that may or may not have been saved, so check before you send it again"
}

// A few cases share another's code, and differ only in their advice.
pub fn Refusal.code(self) -> Str {
  match self {
    :field => "usage"
    :has_phone => "private"
    :no_complaint => "missing"
    else => @name
  }
}
