import ./samples { complaint, filed_in_order }

// Each list has the callers of one incident, which is far from the others.
fn called_by(crowds: [List<Int>]) -> State {
  var state = State()
  for at, crowd in crowds {
    for caller in crowd {
      _ = state.file(complaint(0m, 9 * at, caller: caller), samples.reach)
    }
  }

  state
}

test "the incident with the most different callers comes first, and ties go by number" {
  state = called_by([[1, 2, 3], [1, 1, 1, 1, 1], [1, 2, 3, 4], [4, 5, 6, 6]])
  expect busiest_first(state) == [9, 1, 13, 4]
}

test "the order doesn't tell an incident with two callers from one with one" {
  state = called_by([[1, each(1, 2)], [3, each(3, 4)], [1, 2, 3], [5, each(5, 6)]])
  expect busiest_first(state) == [5, 1, 3, 8]
}

test "only open incidents are ranked" {
  var state = filed_in_order([0, 9, 9, 9].map(block => complaint(0m, block)))
  state.close(2)
  expect busiest_first(state) == [1]
  state.close(1)
  expect busiest_first(state).is_empty()
}
