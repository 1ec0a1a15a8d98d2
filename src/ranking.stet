// Orders the open incidents by how many people complained of each. The order goes by the count
// that's shown, since ranking two complainants above one would give away the counts that aren't.
import ./callers { Headcount }
import ./incidents { IncidentId, State }

// Those that tie go by number, lowest first.
pub fn busiest_first(state: State) -> List<IncidentId> {
  // It has every open incident once, and no other.
  claim every id: Int { result.has(id) == (state.open.row(id) is not none) }
  claim every j in 0..result.size {
    every i in 0..j { result[i] != result[j] }
  }

  claim every j in 0..result.size {
    every i in 0..j {
      (a, b) = (result[i], result[j])
      goes_before(a, state.incident(a).headcount, b, state.incident(b).headcount)
    }
  }

  var ranked = state.open.all().keys().map(id => (-weight(state.incident(id).headcount), id))
  ranked.sort()
  ranked.map(((_, id)) => id)
}

fn weight(headcount: Headcount) -> Int {
  match headcount {
    :fewer_than_three => 0
    :exactly(count) => count
  }
}

// ## The rules, for proofs

spec fn goes_before(a: Int, of_a: Headcount, b: Int, of_b: Headcount) -> Bool {
  match (of_a, of_b) {
    (:exactly(x), :exactly(y)) => x > y or (x == y and a < b)
    (:exactly(_), :fewer_than_three) => true
    (:fewer_than_three, :exactly(_)) => false
    (:fewer_than_three, :fewer_than_three) => a < b
  }
}

// The order gives away nothing that `list` doesn't. Whoever called, and however often, it's the
// same if the same incidents are open and show the same counts.
pub proof fn order_hides_callers(a: State, b: State) {
  require every id: Int { (a.open.row(id) is none) == (b.open.row(id) is none) }
  require every id: Int {
    if a.open.row(id) is not none { a.incident(id).headcount == b.incident(id).headcount }
  }

  claim busiest_first(a) == busiest_first(b)

  // The same incidents have only one such order.
  same_members_sorted(busiest_first(a), busiest_first(b), (x, y) => {
    goes_before(x, a.incident(x).headcount, y, a.incident(y).headcount)
  })
}
