import ./complaints { Complaint }
import ./positions
import ./samples { complaint, filed_in_order, midnight }

const day = 24h

fn three_by_midnight() -> RepeatRule { RepeatRule { threshold: 3, now: midnight() } }

// The source of the first complaint.
fn oak(state: State) -> Frozen<Source> { find(state, [1], three_by_midnight())[1] }

fn is_oak_flagged(state: State) -> Bool { oak(state).tally.is_repeat }

test "the thirty days include both of their ends, and nothing outside" {
  two = [complaint(-day, 0), complaint(day * -2, 0)]
  expect not is_oak_flagged(filed_in_order(two))
  expect is_oak_flagged(filed_in_order(two + [complaint(each(day * -30, 0s), 0)]))
  expect not is_oak_flagged(filed_in_order(two + [complaint(each(day * -30 - 1us, 1us), 0)]))
}

test "many complaints about one night aren't a repeat, even if staff keep closing it" {
  var state = State()
  for caller in 0..5 {
    state.close(state.file(complaint(-day, 0, caller: caller), samples.reach).incident)
  }

  expect not is_oak_flagged(state)
}

test "closed incidents count, and a flag is withdrawn if two turn out to be one" {
  var state = filed_in_order([complaint(-day, 0), complaint(-3h, 0), complaint(-2h, 0)])
  state.close(1)
  expect is_oak_flagged(state)
  expect linked_incidents(state, oak(state)) == [1, 2, 3]

  _ = state.file(complaint(-150m, 0), samples.reach)
  expect not is_oak_flagged(state)
  expect linked_incidents(state, oak(state)) == [1, 2]
}

test "a neighbor isn't flagged for a source's incidents, even if its address begins the same" {
  state =
    filed_in_order([complaint(-day, 0), complaint(-9h, 0), complaint(-5h, 0, "12 Oak St Apt 2")])
  expect not is_oak_flagged(state)
  expect linked_incidents(state, oak(state)) == [1, 2]
}

// Whether `usual` is flagged after two nights there, and a third at `other`.
fn is_flagged_with(usual: Str, other: Str) -> Bool {
  heard = [complaint(-day, 0, usual), complaint(day * -2, 0, usual), complaint(day * -3, 0, other)]
  is_oak_flagged(filed_in_order(heard))
}

test "a home isn't flagged for one whose number has the same digits around a period" {
  expect not is_flagged_with("Flat 12, 9 Oak St", "Flat 1.2, 9 Oak St")
  expect not is_flagged_with("125 Oak St", "12.5 Oak St")
}

test "a home is flagged though a clerk left out a space" {
  expect is_flagged_with("12 Oak St Apt 2", each("12 Oak St Apt.2", "12 Oak St.Apt 2"))
  expect is_flagged_with("12 W. Oak St", "12 W.Oak St")
  expect is_flagged_with("12 Oak St Apt 2-B", "12 Oak St Apt 2B")
}

test "a home is flagged though a clerk used a usual abbreviation" {
  (usual, other) = each(
    ("12 Oak Parkway", "12 Oak Pkwy"),
    ("12 Oak Terrace", "12 Oak Ter"),
    ("12 Oak St Suite 2", "12 Oak St Ste 2"),
    ("12 Saint Marks Pl", "12 St Marks Pl"),
    ("12 K St Northwest", "12 K St N. W."),
    ("350 Fifth Avenue", "350 5th Av"),
  )
  expect is_flagged_with(usual, other)
}

type House = Int where 0 <= it <= 3
type Night = Int where 0 <= it <= 7
type SmallThreshold = Int where 1 <= it <= 3

// Houses are 557 m apart and nights are five days apart, so each pair of those is one incident.
// The area has the first three houses, and night 7 is too long ago.
test "the repeats in an area agree with a count of each house's nights" (
  heard: List<(House, Night)>,
  threshold: SmallThreshold,
) {
  state = filed_in_order(
    heard.map(((house, night)) => complaint(day * -5 * night, house * 10, "{house} Oak St"))
  )

  var expected = List<(Int, Text)>()
  for house in 0..3 {
    nights = [0, 1, 2, 3, 4, 5, 6].count(night => heard.any(it => it.0 == house and it.1 == night))
    if nights >= threshold { expected.push((-nights, "{house} Oak St")) }
  }

  area = Area { center: complaint(0s, 0).position, radius: 1_200 }
  found = repeats_in(state, area, RepeatRule { threshold, now: midnight() })
  expect found.map(it => (-it.tally.recent_incidents, it.noise.address.text())) == expected.sorted()
}

test "a repeat is spelled as in its earliest recent complaint, or the first filed of those" {
  heard = [
    (-day, "12 OAK ST"),
    (day * -2, "12 Oak Street"),
    (day * -2, "12 oak st."),
    (day * -31, "12 oak st"),
  ]
  state = filed_in_order(heard.map(((after, address)) => complaint(after, 0, address)))
  area = Area { center: complaint(0s, 0).position, radius: 10 }
  found = repeats_in(state, area, RepeatRule { threshold: 2, now: midnight() })
  expect found.map(it => it.noise.address.text()) == ["12 Oak Street"]
}

test "sources that tie go by address, then by latitude and then longitude, lowest first" {
  places = [
    ("1 Elm St", "9,9"),
    ("1 Oak St", "-10,5"),
    ("1 Oak Street", "-2,7"),
    ("1 OAK ST", "3,-20"),
    ("1 Oak St", "3,-4"),
    ("1 Oak St", "3,1"),
    ("1 Oak St", "10,0"),
  ]
  heard = places.map(((address, at)) => {
    Complaint {
      ..complaint(-day, 0, address),
      position: positions.parse(at) else panic("not a position"),
    }
  })

  area = Area { center: complaint(0s, 0).position, radius: 20_000_000 }
  found =
    repeats_in(filed_in_order(heard.reversed()), area, RepeatRule { threshold: 1, now: midnight() })
  expect found.map(it => it.noise) == heard.map(it => it.noise())
}
