// Divides what's left of an incident into the groups that the gap and distance still join.
part division_proofs

import ./complaints { Point, Reach }

// A complaint, by its number. Nothing here can depend on who made it.
pub data Member { id: Int, point: Point }

// The number of each member's group.
pub type Numbers = Map<Int, Int>

// The group that has complaint `incident` keeps that number, and any other takes its lowest.
pub fn divide(members: [Member], incident: Int, reach: Reach) -> Numbers {
  proved require have_own_ids(members)
  claim every id: Int {
    result.has(id) == any it in members { it.id == id }
  }

  claim are_numbered(result, incident)
  claim keeps_neighbors(members, result, reach)
  claim has_no_gaps(members, result, reach)

  var numbers = Numbers(), waiting = copy members
  while waiting.pop() is some(first) {
    // Each round takes one whole group, so nothing that's numbered is near what still waits.
    invariant is_under_way(members, waiting, numbers, incident, reach)

    spec earlier = numbers
    spec rest = waiting
    group = take_group(first, edit waiting, reach)
    head = head_of(group, incident)
    assign(edit numbers, group, head.id)
    proof adding_a_group(
      members,
      rest + [first],
      waiting,
      group,
      head,
      earlier,
      numbers,
      incident,
      reach,
    )
  }

  numbers
}

// Returns `first`, and those that a chain joins to it. They stop waiting as soon as they're
// reached, so a crowd in which each is near every other takes only one pass.
fn take_group(first: Member, edit waiting: List<Member>, reach: Reach) -> List<Member> {
  claim every it: Member {
    (result.has(it) or waiting.has(it)) == (it == first or (old waiting).has(it))
  }

  claim result.has(first) and is_chain(result, reach) and are_apart(result, waiting, reach)

  var group: List<Member> = [first], done = 0
  while done < group.size {
    invariant 0 <= done <= group.size and group.has(first) and is_chain(group, reach)

    // Once every member has been searched from, the group is whole.
    invariant are_apart(group[..done], waiting, reach)

    from = group[done]
    take_near(from.point, edit waiting, edit group, reach)
    done += 1
  }

  group
}

fn take_near(from: Point, edit waiting: List<Member>, edit group: List<Member>, reach: Reach) {
  claim (old group).is_prefix_of(group)
  claim every it: Member {
    waiting.has(it) == ((old waiting).has(it) and not reach.covers(from, it.point))
  }

  claim every it: Member {
    group.has(it)
      == ((old group).has(it) or ((old waiting).has(it) and reach.covers(from, it.point)))
  }

  for at in reverse 0..waiting.size {
    invariant every later in at..waiting.size { not reach.covers(from, waiting[later].point) }
    invariant every it in old waiting {
      waiting.has(it) or (group.has(it) and reach.covers(from, it.point))
    }

    if reach.links(from, waiting[at].point) { group.push(waiting.swap_remove(at)) }
  }
}

fn head_of(group: [Member], incident: Int) -> Member {
  claim is_head(result, group, incident)

  group.first_where(it => it.id == incident)
    else group.min_by(it => it.id)
    else panic("a group has a member")
}

fn assign(edit numbers: Numbers, group: [Member], number: Int) {
  claim is_assigned(old numbers, numbers, group, number)

  for member in group { numbers[member.id] = number }
}

// ## The rules, for proofs

pub spec fn have_own_ids(members: [Member]) -> Bool {
  every a in members {
    every b in members {
      if a.id == b.id { a == b }
    }
  }
}

// A group's number is that of a member: `incident` if it has that one, and otherwise its lowest.
pub spec fn are_numbered(numbers: Numbers, incident: Int) -> Bool {
  every id: Int {
    if numbers.get(id) is some(number) {
      numbers.get(number) == number and (number == incident or (id != incident and number <= id))
    }
  }
}

pub spec fn keeps_neighbors(members: [Member], numbers: Numbers, reach: Reach) -> Bool {
  every a in members {
    every b in members {
      if reach.covers(a.point, b.point) { numbers.get(a.id) == numbers.get(b.id) }
    }
  }
}

// However a group is cut in two, some step crosses the cut.
pub spec fn has_no_gaps(members: [Member], numbers: Numbers, reach: Reach) -> Bool {
  every number: Int, side: List<Point> {
    if is_cut(members, numbers, number, side) { is_crossed(members, numbers, number, side, reach) }
  }
}

pub spec fn is_cut(members: [Member], numbers: Numbers, number: Int, side: [Point]) -> Bool {
  any a in members {
    any b in members {
      numbers.get(a.id) == number
        and numbers.get(b.id) == number
        and side.has(a.point)
        and not side.has(b.point)
    }
  }
}

pub spec fn is_crossed(
  members: [Member],
  numbers: Numbers,
  number: Int,
  side: [Point],
  reach: Reach,
) -> Bool {
  any a in members {
    any b in members {
      numbers.get(a.id) == number
        and numbers.get(b.id) == number
        and side.has(a.point)
        and not side.has(b.point)
        and reach.covers(a.point, b.point)
    }
  }
}
