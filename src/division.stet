// Divides what's left of an incident into the groups that the gap and distance still join.
import ./complaints { Point, Reach }

// A complaint, by its number. Nothing here can depend on who made it.
pub data Member { id: Int, point: Point }

// The number of each member's group.
pub type Numbers = Map<Int, Int>

// The group that has complaint `incident` keeps that number, and any other takes its lowest.
pub fn divide(members: [Member], incident: Int, reach: Reach) -> Numbers {
  var numbers = Numbers(), waiting = copy members
  while waiting.pop() is some(first) {
    group = take_group(first, edit waiting, reach)
    head = group.min_by(it => (it.id != incident, it.id)) else panic("a group has a member")
    for member in group { numbers[member.id] = head.id }
  }

  numbers
}

// Returns `first`, and those that a chain joins to it. They stop waiting as soon as they're
// reached, so a crowd in which each is near every other takes only one pass.
fn take_group(first: Member, edit waiting: List<Member>, reach: Reach) -> List<Member> {
  var group: List<Member> = [first], done = 0
  while done < group.size {
    from = group[done].point
    for at in reverse 0..waiting.size {
      if reach.links(from, waiting[at].point) { group.push(waiting.swap_remove(at)) }
    }

    done += 1
  }

  group
}
