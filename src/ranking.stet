// Orders the open incidents by how many people complained of each. The order goes by the count
// that's shown, since ranking two complainants above one would give away the counts that aren't.
import ./callers { Headcount }
import ./incidents { IncidentId, State }

// Those that tie go by number, lowest first.
pub fn busiest_first(state: State) -> List<IncidentId> {
  var ranked = state.open.all().keys().map(id => (-weight(state.incident(id).headcount), id))
  ranked.sort()
  ranked.map(((_, id)) => id)
}

fn weight(headcount: Headcount) -> Int {
  match headcount {
    :fewer_than_three => 0
    :exactly(count) => count
  }
}
