import ./samples { filed_in_order, noise, reach }

// Files the complaints in order, and returns the incident that each ends up in.
fn grouped(complaints: [Complaint]) -> List<IncidentId> {
  var state = State()
  ids = complaints.map(complaint => state.file(complaint, reach).complaint)
  ids.map(id => state.incident_of(id) else panic("a complaint was lost"))
}

test "a complaint joins an incident up to exactly the gap before or after it" {
  expect grouped([noise(0m, 0), noise(each(-30m, 0m, 30m), 0)]) == [1, 1]
  expect grouped([noise(0m, 0), noise(each(-30m - 1us, 30m + 1us), 0)]) == [1, 2]
  expect grouped([noise(999us, 0), noise(each(-30m, 30m) + 999us, 0)]) == [1, 1]
}

test "the gap and the distance have to be met by the same complaint" {
  expect grouped([noise(0m, 0), noise(30m, 2), noise(60m, -1)]) == [1, 1, 3]
}

test "an incident grows along a chain of complaints" {
  expect grouped([noise(0m, 0), noise(30m, 2), noise(60m, 4), noise(60m, 7)]) == [1, 1, 1, 4]
}

test "a complaint between incidents merges them into the largest, or the oldest of those" {
  expect grouped([noise(0m, 0), noise(0m, 4), noise(0m, 2)]) == [1, 1, 1]

  var state = filed_in_order([noise(0m, 0), noise(0m, 4), noise(0m, 5), noise(60m, 2)])
  expect state.file(noise(30m, 2), reach)
    == Filing { complaint: 5, incident: 2, effect: :joined, merged: [1, 4] }
  expect state.complaint_count(2) == 5
}

test "only an open incident can be closed, and only by its own number" {
  var state = filed_in_order([noise(0m, 0), noise(0m, 4), noise(0m, 2)])
  expect state.close(4) fails :missing
  expect state.close(each(2, 3)) fails :merged
  state.close(1)
  expect state.close(1) fails :closed
}

test "a complaint reopens the closed incident that it belongs to, and no other" {
  var state = filed_in_order([noise(0m, 0), noise(0m, 9)])
  for id in [1, 2] { state.close(id) }

  expect state.file(noise(10m, 0), reach) is Filing { incident: 1, effect: :reopened, .. }
  expect state.open.all().keys() == [1]
}

test "a merge leaves one open incident, whichever of them were closed" {
  var state = filed_in_order([noise(0m, 0), noise(0m, 4)])
  for id in [1, 2] {
    if each(true, false) { state.close(id) }
  }

  _ = state.file(noise(0m, 2), reach)
  expect state.open.all().keys() == [1]
}

type Step = Int where 0 <= it <= 12
data Spot { quarter_hour: Step, block: Step }

// The model: whether each spot can be reached from the first by hops of two steps or less.
fn reachable(spots: [Spot], first: Int) -> List<Bool> {
  var reached = List.filled_by(spots.size, at => at == first), waiting: List<Int> = [first]
  while waiting.pop() is some(from) {
    for to, spot in spots {
      is_close = (spot.quarter_hour - spots[from].quarter_hour).abs() <= 2
        and (spot.block - spots[from].block).abs() <= 2
      if is_close and not reached[to] {
        reached[to] = true
        waiting.push(to)
      }
    }
  }

  reached
}

test "in any order, complaints share an incident exactly when a chain links them" (
  spots: List<Spot>,
) {
  incidents = grouped(spots.map(spot => noise(15m * spot.quarter_hour, spot.block)))
  for at, incident in incidents {
    expect incidents.map(other => other == incident) == reachable(spots, at)
  }
}
