// What follows from the definition of a source, and why `find` meets it.
part of sources

// Complaints with one address are one source if they're within 1,000 meters.
pub proof fn neighbors_are_one_source(state: State, a: Int, b: Int) {
  claim if state.noise_at(a) is some(first)
      and state.noise_at(b) is some(second)
      and first.address.key == second.address.key
      and first.position.is_within(1_000, second.position) {
    are_one_source(state, a, b)
  }
}

// So are those that a third one joins.
pub proof fn sources_are_transitive(state: State, a: Int, between: Int, b: Int) {
  claim if are_one_source(state, a, between) and are_one_source(state, b, between) {
    are_one_source(state, a, b)
  }
}

// An incident never counts toward a building's flag if all of its complaints with that address are
// across a gap of over 1,000 meters.
pub proof fn distant_incidents_never_count(
  state: State,
  id: Int,
  here: List<Position>,
  now: Moment,
  incident: Int,
) {
  require state.noise_at(id) is some(noise)
    and here.has(noise.position)
    and is_past_gap(state, noise.address.key, here)
    and every other: Int {
      if state.incident_at(other) == incident
          and state.noise_at(other) is some(there)
          and there.address.key == noise.address.key {
        not here.has(there.position)
      }
    }

  claim not is_recent_at(state, id, now, incident)
}

// Two states with the same addresses at the same positions, under any numbers, have the same
// sources, whether they were filed that way or corrected.
pub proof fn order_is_ignored(a: State, b: State, in_a: (Int, Int), in_b: (Int, Int)) {
  require has_places_of(a, b), has_places_of(b, a)
  require place_at(a, in_a.0) == place_at(b, in_b.0), place_at(a, in_a.1) == place_at(b, in_b.1)
  claim are_one_source(a, in_a.0, in_a.1) == are_one_source(b, in_b.0, in_b.1)

  prove every address: AddressKey, side: List<Position> {
    is_past_gap(a, address, side) == is_past_gap(b, address, side)
  }
}

spec fn place_at(state: State, id: Int) -> (AddressKey, Position)? {
  noise = try state.noise_at(id)
  (noise.address.key, noise.position)
}

spec fn has_places_of(state: State, other: State) -> Bool {
  every id: Int {
    if place_at(other, id) is some(place) {
      any same: Int { place_at(state, same) == place }
    }
  }
}

spec fn is_whole_source(state: State, complaints: [Int]) -> Bool {
  complaints.size > 0 and every a in complaints {
    every b: Int { complaints.has(b) == are_one_source(state, a, b) }
  }
}

spec fn are_all_naming(state: State, address: AddressKey, ids: [Int]) -> Bool {
  every id: Int { ids.has(id) == (state.noise_at(id)?.address.key == address) }
}

proof fn sites_are_sources(state: State, address: AddressKey, ids: [Int], places: [Position]) {
  require are_all_naming(state, address, ids), places.size == ids.size
  require every at in 0..ids.size { state.noise_at(ids[at])?.position == places[at] }
  claim every a in 0..ids.size {
    every b in 0..ids.size {
      sites.are_joined(places, places[a], places[b]) == are_one_source(state, ids[a], ids[b])
    }
  }

  prove every side: List<Position> {
    if sites.is_past_gap(places, side) { is_past_gap(state, address, side) }
  }

  prove every side: List<Position> {
    if is_past_gap(state, address, side) { sites.is_past_gap(places, side) }
  }
}

// Whether each group has just the ids with its label.
spec fn are_grouped(groups: Map<Int, List<ComplaintId>>, ids: [Int], labels: [Size]) -> Bool {
  ids.size <= labels.size
    and (every at in 0..ids.size { groups.has(labels[at]) and groups[labels[at]].has(ids[at]) })
    and every label, group in groups {
      group.size > 0 and every id in group {
        any at in 0..ids.size { ids[at] == id and labels[at] == label }
      }
    }
}

proof fn groups_are_sources(
  state: State,
  address: AddressKey,
  ids: [Int],
  labels: [Size],
  groups: Map<Int, List<ComplaintId>>,
) {
  require are_all_naming(state, address, ids), are_grouped(groups, ids, labels)
  require every a in 0..ids.size {
    every b in 0..ids.size {
      (labels[a] == labels[b]) == are_one_source(state, ids[a], ids[b])
    }
  }

  claim every _, group in groups { is_whole_source(state, group) }
}
