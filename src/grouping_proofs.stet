// What follows from the rules of grouping, and why each change keeps them.
part of incidents

// ## What follows

// The spec's "every complaint in an incident is within the gap and distance of another in it".
pub proof fn grouping_leaves_no_strays(state: State, reach: Reach) {
  require state.is_grouped(reach)
  claim state.has_no_strays(reach)

  prove every a: Int, b: Int {
    if a != b and state.incident_at(a) is some(incident) and state.incident_at(b) == incident {
      state.has_neighbor(a, reach)
    }
  } by {
    finds_a_neighbor(state, a, b, reach)
  }
}

spec fn State.has_neighbor(self, id: Int, reach: Reach) -> Bool {
  any other: Int {
    @incident_at(other) == @incident_at(id) and @are_neighbors(id, other, reach)
  }
}

// A complaint that shares its incident is within the gap and distance of another in it.
spec fn State.has_no_strays(self, reach: Reach) -> Bool {
  every a: Int, b: Int {
    if a != b and @incident_at(a) is some(incident) and @incident_at(b) == incident {
      @has_neighbor(a, reach)
    }
  }
}

proof fn finds_a_neighbor(state: State, a: Int, b: Int, reach: Reach) {
  require a != b,
    state.incident_at(a) is some(incident)
      and state.incident_at(b) == incident
      and state.is_one_chain(incident, reach)
  claim state.has_neighbor(a, reach)

  (some(incident), some(point)) = (state.incident_at(a), state.point_at(a)) else return
  side: List<Point> = [point]
  if state.is_on(b, side) {
    reach.is_reflexive(point)
    prove state.are_neighbors(a, b, reach)
  } else {
    prove state.are_across(a, b, incident, side)
    prove state.is_crossed(incident, side, reach)
  }
}

// Two states whose standing complaints have the same times and positions, under any numbers, group
// them alike. So it doesn't matter what was withdrawn, restored or corrected on the way.
pub proof fn history_is_ignored(
  x: State,
  y: State,
  in_x: (Int, Int),
  in_y: (Int, Int),
  reach: Reach,
) {
  require x.complaints.entries().size <= Size.max_items(),
    y.complaints.entries().size <= Size.max_items()
  require x.is_grouped(reach), y.is_grouped(reach), has_points_of(x, y), has_points_of(y, x)
  require x.point_at(in_x.0) is some(a) and y.point_at(in_y.0) == a
  require x.point_at(in_x.1) is some(b) and y.point_at(in_y.1) == b
  claim (x.incident_at(in_x.0) == x.incident_at(in_x.1))
    == (y.incident_at(in_y.0) == y.incident_at(in_y.1))

  if x.incident_at(in_x.0) == x.incident_at(in_x.1) { stays_together(x, y, in_x, in_y, reach) }
  if y.incident_at(in_y.0) == y.incident_at(in_y.1) { stays_together(y, x, in_y, in_x, reach) }
}

spec fn has_points_of(state: State, other: State) -> Bool {
  every id: Int {
    if other.point_at(id) is some(point) {
      any same: Int { state.point_at(same) == point }
    }
  }
}

proof fn stays_together(x: State, y: State, in_x: (Int, Int), in_y: (Int, Int), reach: Reach) {
  require x.incident_at(in_x.0) is some(incident)
    and x.incident_at(in_x.1) == incident
    and x.is_one_chain(incident, reach)
  require y.keeps_neighbors_together(reach),
    has_points_of(y, x),
    y.complaints.entries().size <= Size.max_items()
  require y.point_at(in_y.0) == x.point_at(in_x.0), y.point_at(in_y.1) == x.point_at(in_x.1)
  claim y.incident_at(in_y.0) == y.incident_at(in_y.1)

  (some(here), some(there)) = (x.incident_at(in_x.0), y.incident_at(in_y.0)) else return

  // No step leads out of the points of the first one's incident in `y`.
  rest = y.complaints.entries()
    .filter(it => it.1.incident == there)
    .map(it => Member { id: it.0, point: it.1.complaint.point() })
  side: List<Point> = rest.map(it => it.point)
  if y.incident_at(in_y.1) == there { return }
  prove every it in rest {
    y.incident_at(it.id) == there and y.point_at(it.id) == it.point
  }

  prove every id: Int {
    if y.incident_at(id) == there { y.is_on(id, side) }
  }

  prove every id: Int {
    if y.is_on(id, side) { y.incident_at(id) == there }
  } by {
    prove every it in rest {
      if y.point_at(id) == it.point { y.incident_at(id) == there }
    } by {
      reach.is_reflexive(it.point)
    }
  }

  prove every a: Int, b: Int {
    if y.are_neighbors(a, b, reach) { y.is_on(a, side) == y.is_on(b, side) }
  }

  prove every a: Int, b: Int {
    if x.are_neighbors(a, b, reach) { x.is_on(a, side) == x.is_on(b, side) }
  }
}

// ## Why each change keeps them

// Closing, and changing an address, a kind or the withdrawn table, regroup nothing.
proof fn grouping_ignores_the_rest(before: State, after: State, reach: Reach) {
  require every at: Int {
    after.point_at(at) == before.point_at(at)
      and after.incident_at(at) == before.incident_at(at)
      and (before.is_open(at) or not after.is_open(at))
  }

  claim keeps_grouping(before, after, reach)

  prove every incident: Int {
    if before.is_one_chain(incident, reach) { after.is_one_chain(incident, reach) }
  }
}

proof fn chain_is_kept(before: State, after: State, incident: Int, reach: Reach) {
  require before.is_one_chain(incident, reach)
  require every at: Int {
    (after.incident_at(at) == incident) == (before.incident_at(at) == incident)
  }

  require every at: Int {
    if before.incident_at(at) == incident { after.point_at(at) == before.point_at(at) }
  }

  claim after.is_one_chain(incident, reach)
}

proof fn filing_keeps_grouping(
  before: State,
  after: State,
  complaint: Complaint,
  reach: Reach,
  id: Int,
  incident: Int,
) {
  require is_filing(before, after, complaint, reach, id, incident)
  claim if before.is_well_formed() { after.is_well_formed() }
  claim if before.keeps_neighbors_together(reach) { after.keeps_neighbors_together(reach) }
  claim keeps_grouping(before, after, reach)

  if not before.is_grouped(reach) { return }

  prove every other: Int { after.is_one_chain(other, reach) } by {
    if other == incident {
      prove every side: List<Point> {
        if after.is_cut(incident, side) { after.is_crossed(incident, side, reach) }
      } by {
        filing_joins_chains(before, after, complaint, reach, id, incident, side)
      }
    } else if not before.is_near(other, complaint.point(), reach) {
      chain_is_kept(before, after, other, reach)
    }
  }
}

// If no step crosses a cut, each incident that was merged is on the new complaint's side of it.
proof fn filing_joins_chains(
  before: State,
  after: State,
  complaint: Complaint,
  reach: Reach,
  id: Int,
  incident: Int,
  side: List<Point>,
) {
  require is_filing(before, after, complaint, reach, id, incident), before.is_well_formed()
  require every other: Int { before.is_one_chain(other, reach) }
  claim if after.is_cut(incident, side) { after.is_crossed(incident, side, reach) }

  if after.is_crossed(incident, side, reach) { return }
  prove every a: Int, b: Int {
    if after.incident_at(a) == incident
        and after.incident_at(b) == incident
        and after.are_neighbors(a, b, reach) {
      after.is_on(a, side) == after.is_on(b, side)
    }
  }

  prove every was: Int {
    if before.is_near(was, complaint.point(), reach) { not before.is_crossed(was, side, reach) }
  }

  prove every at: Int, near: Int {
    if before.incident_at(at) is some(was)
        and before.incident_at(near) == was
        and after.are_neighbors(id, near, reach) {
      after.is_on(at, side) == after.is_on(id, side)
    }
  } by {
    if before.incident_at(at) is some(same) {
      prove not before.are_across(at, near, same, side)
        and not before.are_across(near, at, same, side)
    }
  }

  prove every at: Int {
    if after.incident_at(at) == incident { after.is_on(at, side) == after.is_on(id, side) }
  }
}

proof fn renumbering_divides(
  before: State,
  after: State,
  id: Int,
  incident: Int,
  rest: [Member],
  numbers: Numbers,
  reach: Reach,
) {
  require before.incident_at(id) == incident,
    is_rest_of(before, id, incident, rest),
    is_renumbering(before, after, id, incident, numbers)
  require every at: Int {
    numbers.has(at) == (at != id and before.incident_at(at) == incident)
  }

  require division.are_numbered(numbers, incident),
    division.keeps_neighbors(rest, numbers, reach),
    division.has_no_gaps(rest, numbers, reach)
  claim is_division(before, after, id, incident, reach)

  prove every it in rest {
    after.incident_at(it.id) == numbers.get(it.id) and after.point_at(it.id) == it.point
  }

  prove every a: Int, b: Int {
    if before.incident_at(a) == incident
        and before.incident_at(b) == incident
        and after.are_neighbors(a, b, reach) {
      after.incident_at(a) == after.incident_at(b)
    }
  }

  if not before.is_well_formed() { return }
  prove every part: Int, side: List<Point> {
    if before.incident_at(part) == incident and after.is_cut(part, side) {
      after.is_crossed(part, side, reach)
    }
  } by {
    prove every at: Int {
      if after.incident_at(at) == part {
        any it in rest { it.id == at }
      }
    }

    prove division.is_cut(rest, numbers, part, side)
    prove division.is_crossed(rest, numbers, part, side, reach)
    prove every a in rest {
      every b in rest {
        if numbers.get(a.id) == part
            and numbers.get(b.id) == part
            and side.has(a.point)
            and not side.has(b.point)
            and reach.covers(a.point, b.point) {
          after.are_across(a.id, b.id, part, side) and after.are_neighbors(a.id, b.id, reach)
        }
      }
    }
  }
}

proof fn division_keeps_grouping(
  before: State,
  after: State,
  id: Int,
  incident: Int,
  reach: Reach,
) {
  require is_division(before, after, id, incident, reach)
  claim if before.is_well_formed() { after.is_well_formed() }
  claim keeps_grouping(before, after, reach)

  if not before.is_grouped(reach) { return }

  prove every other: Int { after.is_one_chain(other, reach) } by {
    if before.incident_at(other) != incident { chain_is_kept(before, after, other, reach) }
  }
}

proof fn dividing_and_filing_move(
  before: State,
  divided: State,
  after: State,
  complaint: Complaint,
  id: Int,
  former: Int,
  incident: Int,
  reach: Reach,
) {
  require is_division(before, divided, id, former, reach),
    is_filing(divided, after, complaint, reach, id, incident)
  require after.withdrawn.row(id) is none
  claim is_move(before, after, id, incident)
}
