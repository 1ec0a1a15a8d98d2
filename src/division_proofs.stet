// Why taking one chain at a time gives just the groups that the gap and distance join.
part of division

spec fn cuts(side: [Point], group: [Member]) -> Bool {
  any a in group {
    any b in group { side.has(a.point) and not side.has(b.point) }
  }
}

spec fn has_step_from(side: [Point], group: [Member], reach: Reach) -> Bool {
  any a in group {
    any b in group {
      side.has(a.point) and not side.has(b.point) and reach.covers(a.point, b.point)
    }
  }
}

spec fn is_chain(group: [Member], reach: Reach) -> Bool {
  every side: List<Point> {
    if cuts(side, group) { has_step_from(side, group, reach) }
  }
}

spec fn are_apart(these: [Member], those: [Member], reach: Reach) -> Bool {
  every a in these {
    every b in those { not reach.covers(a.point, b.point) }
  }
}

spec fn is_head(head: Member, group: [Member], incident: Int) -> Bool {
  group.has(head)
    and (head.id == incident or every it in group { it.id != incident and head.id <= it.id })
}

spec fn is_assigned(before: Numbers, after: Numbers, group: [Member], number: Int) -> Bool {
  every id: Int {
    after.get(id) == if any it in group { it.id == id } { some(number) } else { before.get(id) }
  }
}

// The members that aren't waiting are in whole groups, which have their numbers.
spec fn is_under_way(
  members: [Member],
  waiting: [Member],
  numbers: Numbers,
  incident: Int,
  reach: Reach,
) -> Bool {
  (every it in waiting { members.has(it) })
    and (every it in members { numbers.has(it.id) != waiting.has(it) })
    and (every id: Int {
      if numbers.has(id) {
        any it in members { it.id == id }
      }
    })
    and are_numbered(numbers, incident)
    and keeps_neighbors(members, numbers, reach)
    and has_no_gaps(members, numbers, reach)
}

proof fn adding_a_group(
  members: [Member],
  waited: [Member],
  waiting: [Member],
  group: [Member],
  head: Member,
  before: Numbers,
  after: Numbers,
  incident: Int,
  reach: Reach,
) {
  require have_own_ids(members), is_under_way(members, waited, before, incident, reach)
  require every it: Member { (group.has(it) or waiting.has(it)) == waited.has(it) }
  require is_chain(group, reach), are_apart(group, waiting, reach)
  require is_head(head, group, incident), is_assigned(before, after, group, head.id)
  claim is_under_way(members, waiting, after, incident, reach)

  prove every it in group { members.has(it) and not before.has(it.id) }
  prove every it in group { not waiting.has(it) }
  prove every it in members {
    after.get(it.id) == if group.has(it) { some(head.id) } else { before.get(it.id) }
  }

  prove every it in members { (after.get(it.id) == head.id) == group.has(it) }
  prove are_numbered(after, incident)
  prove every a in group {
    every b in members {
      if reach.covers(a.point, b.point) or reach.covers(b.point, a.point) { group.has(b) }
    }
  }

  prove keeps_neighbors(members, after, reach)
  prove every number: Int, side: List<Point> {
    if is_cut(members, after, number, side) { is_crossed(members, after, number, side, reach) }
  } by {
    // A step within the new group crosses any cut of it, and the earlier groups are as they were.
    if number == head.id {
      prove has_step_from(side, group, reach)
    } else {
      prove is_crossed(members, before, number, side, reach)
    }
  }
}
