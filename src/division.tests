import ./samples { complaint, reach }

// The groups' numbers for complaints 1, 2 and so on, each given as a quarter hour and a block.
fn divided(spots: [(Int, Int)], incident: Int) -> List<Int> {
  members = List.filled_by(spots.size, at => {
    Member { id: at + 1, point: complaint(15m * spots[at].0, spots[at].1).point() }
  })

  numbers = divide(members, incident, reach)
  expect numbers.size == members.size
  members.map(member => numbers[member.id])
}

expect divided([], 1).is_empty()

test "a chain holds a group together, and a gap in time or on the ground divides it" {
  expect divided([(0, 0), (4, 4), (2, 2)], 1) == [1, 1, 1]
  expect divided([(0, 0), each((3, 0), (0, 3)), (0, 0)], 1) == [1, 2, 1]
}

test "a group keeps the incident's number if it has that complaint, or else takes its lowest" {
  spots = [(0, 0), (0, 9), (0, 1), (0, 8)]
  expect divided(spots, 4) == [1, 4, 1, 4]
  expect divided(spots, 7) == [1, 2, 1, 2]
}

type Step = Int where 0 <= it <= 12

test "the groups are those that measuring every pair gives" (spots: List<(Step, Step)>) {
  var lowest = List.filled_by(spots.size, at => at + 1)
  for a, here in spots {
    for b, there in spots {
      if (here.0 - there.0).abs() > 2 or (here.1 - there.1).abs() > 2 { continue }
      (low, high) = (min(lowest[a], lowest[b]), max(lowest[a], lowest[b]))
      lowest = lowest.map(number => if number == high { low } else { number })
    }
  }

  expect divided(spots.map(((time, block)) => (Int(time), Int(block))), 0) == lowest
}
