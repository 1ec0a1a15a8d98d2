// The few people, places and nights that generated scenes draw from, so that their calls overlap.
import time
import ./helpers { Report }

pub type Person = Int where 0 <= it <= 3

// Blocks run east along the equator, and are 111 m long.
pub type Block = Int where 0 <= it <= 3

// The number of a complaint or an incident, which may not exist.
pub type Number = Int where 1 <= it <= 6

// The last is too long ago to count toward a flag.
pub table Night | ago: Duration {
  last          | 24h
  earlier       | 240h
  long_ago      | 744h
}

fn Night.moment(self) -> Moment {
  (time.parse("2027-03-01T00:00:00Z") else panic("not a time")) - @ago
}

// After the four who can be a Person come two who only call when a scene says so.
pub fn name_of(who: Int) -> Text {
  ["Ann Lee", "Bo Diaz", "Cy Wu", "Di Roy", "Zelda Quux", "Eve"][who]
}

pub fn phone_of(who: Int) -> Text { "555-010{who}" }

pub data Call { who: Person, block: Block, night: Night }

// The call's report, if `caller` is the one who makes it.
pub fn Call.report(self, caller: Int) -> Report {
  Report {
    name: name_of(caller),
    phone: phone_of(caller),
    time: "{@night.moment()}",
    latitude: "0",
    longitude: longitude_of(@block),
    address: "{@block} Oak St",
    kind: "party",
  }
}

pub fn move_line(number: Int, block: Block, night: Night) -> Text {
  place = "position 0,{longitude_of(block)} | address {block} Oak St"
  "correct {number} time {night.moment()} | {place}"
}

fn longitude_of(block: Block) -> Text { "{F64(block) / 1000.0}" }
