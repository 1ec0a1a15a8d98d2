// A slow, plain model of how complaints are grouped and incidents are numbered. It follows the
// words of NOTES.md, and shares no code with the program.

// A time and a place, in whole steps. As a reach, it's how many steps apart two may be.
pub data Spot { time: Int, block: Int }

// It has only the complaints that stand.
pub data Grouping {
  spots: Map<Int, Spot> = Map(),
  incidents: Map<Int, Int> = Map(),
  open: Set<Int> = Set(),
}

// The other incidents' numbers that were given up, and the other parts of the old incident.
pub data Regrouped { merged: List<Int>, leaving: List<Int> }

// Puts complaint `id` at `spot`, whether or not it stood before. With none, it's withdrawn.
pub fn Grouping.regroup(edit self, id: Int, spot: Spot?, reach: Spot) -> Regrouped {
  (before, former) = (copy self, copy @incidents.get(id))
  @spots.retain((other, _) => other != id)
  if spot is some(there) { @spots[id] = there }
  @incidents = Map()
  @open = Set()

  var merged = List<Int>(), leaving = List<Int>()
  for first in @spots.keys() {
    if @incidents.has(first) { continue }
    group = @group_of(first, id, before, reach)
    held = group.filter(member => before.incidents.get(member) == member)
    number = held.max_by(it => (group.count(member => before.incidents.get(member) == it), -it))
      else group[0]
    for member in group { @incidents[member] = number }

    if group.has(id) or before.open.has(before.incidents[first]) { @open.add(number) }
    if group.has(id) {
      merged = held.filter(it => it != number and it != id)
    } else if before.incidents[first] == former {
      leaving.push(number)
    }
  }

  Regrouped { merged, leaving: leaving.sorted() }
}

// The group of `first` once complaint `id` has changed, lowest first.
fn Grouping.group_of(self, first: Int, id: Int, before: Grouping, reach: Spot) -> List<Int> {
  var group: List<Int> = [first], done = 0
  while done < group.size {
    (from, here) = (group[done], @spots[group[done]])
    for to, there in @spots {
      is_near = (here.time - there.time).abs() <= reach.time
        and (here.block - there.block).abs() <= reach.block
      was = before.incidents.get(from)
      is_joined = if from == id or to == id {
        is_near
      } else {
        was == before.incidents.get(to) and (is_near or was != before.incidents.get(id))
      }

      if is_joined { group.push_unique(to) }
    }

    done += 1
  }

  group.sorted()
}
