// Complaints for the tests of other modules.
import time
import ./addresses
import ./callers { Caller }
import ./complaints { Complaint, Reach }
import ./incidents { State }
import ./positions

pub const reach = Reach { gap: 30m, distance: 120 }

pub const apostrophes: List<Text> = ["'", "’", "‘", "ʼ", "´", "`"]

pub fn midnight() -> Moment { time.parse("2027-01-07T00:00:00Z") else panic("not a time") }

// A complaint of music at `after` past midnight. Blocks run east along the equator, and are 55.7 m
// long, so `reach` covers two of them.
pub fn complaint(
  after: Duration,
  block: Int,
  address: Str = "12 Oak St",
  caller: Int = 0,
) -> Complaint {
  Complaint {
    complainant: (Caller("Ann", "555{caller.zero_pad(4)}") catch _ {
      panic("not a phone")
    }).complainant(),
    heard_at: midnight() + after,
    position: positions.parse("0,{F64(block) * 0.0005}") else panic("not a position"),
    address: addresses.parse(address) else panic("not an address"),
    kind: :music,
  }
}

pub fn filed_in_order(all: [Complaint]) -> State {
  var state = State()
  for next in all { _ = state.file(next, reach) }
  state
}
