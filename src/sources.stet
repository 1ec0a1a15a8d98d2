// A source is a building: the complaints whose addresses match, and that are within 1,000 meters of
// each other, directly or through others with that address. Its incidents are those that have one
// of its complaints. Sources and flags are worked out when they're asked for and never saved, so
// the order of filing plays no part, and a flag lapses by itself.
part source_proofs

import ./addresses { AddressKey }
import ./sites
import ./complaints { Noise }
import ./incidents { ComplaintId, IncidentId, State }
import ./positions { Meters, Position }

const thirty_days = 720h

pub type Threshold = Int where it >= 1

// A source is a repeat if it has had `threshold` incidents in the thirty days up to `now`.
pub data RepeatRule { threshold: Threshold, now: Moment }

// A source's count and flag. Only `tally_of` can make one, so nothing else can flag a source.
pub type Tally { pub readonly recent_incidents: Int, pub readonly is_repeat: Bool }

// A source is known by its first complaint.
pub type Source {
  pub readonly first: ComplaintId,
  pub readonly tally: Tally,
  complaints: List<ComplaintId>,
}

// The source of each of some complaints.
pub type Sources = Map<ComplaintId, Frozen<Source>>

// The result has these complaints, and all the others with their addresses.
pub fn find(state: State, ids: [ComplaintId], rule: RepeatRule) -> Sources {
  claim every id in ids { result.has(id) }
  claim every id, source in result { is_source_of(state, id, rule, source) }

  var found = Sources()
  for done, id in ids {
    if found.has(id) { continue }

    groups = group_by_source(state, state.entry(id).noise.address.key)
    for at, complaints in groups {
      invariant every earlier in ids[..done] { found.has(earlier) }
      invariant every group in groups[..at] {
        every member in group { found.has(member) }
      }

      // Adding a source leaves those that were already found right.
      invariant every member, source in found { is_source_of(state, member, rule, source) }

      add_source(edit found, state, complaints, rule)
    }
  }

  found
}

fn add_source(edit found: Sources, state: State, complaints: [ComplaintId], rule: RepeatRule) {
  proved require is_whole_source(state, complaints)
  claim every id: Int { found.has(id) == ((old found).has(id) or complaints.has(id)) }
  claim every id, source in found {
    is_source_of(state, id, rule, source)
      or ((old found).has(id) and identical((old found)[id], source))
  }

  source =
    Frozen.of(Source { first: complaints[0], tally: tally_of(state, complaints, rule), complaints })

  for id in complaints { found[id] = source }
}

// The complaints that name an address, in a list for each source.
fn group_by_source(state: State, address: AddressKey) -> List<List<ComplaintId>> {
  claim every group in result { is_whole_source(state, group) }
  claim every id: Int {
    if state.noise_at(id)?.address.key == address {
      any group in result { group.has(id) }
    }
  }

  ids = state.naming(address)
  places = ids.map(id => state.entry(id).noise.position)
  labels = sites.labels(places)
  proof sites_are_sources(state, address, ids, places)

  var groups = Map<Int, List<ComplaintId>>()
  for done, id in ids {
    invariant are_grouped(groups, ids[..done], labels)

    groups.get_or_insert(labels[done], []).push(id)
  }

  proof groups_are_sources(state, address, ids, labels, groups)
  groups.values()
}

fn tally_of(state: State, complaints: [ComplaintId], rule: RepeatRule) -> Tally {
  proved require is_whole_source(state, complaints)
  claim every id in complaints { is_tally_of(state, id, rule, result) }

  recent = recent_incidents(state, complaints, rule.now)
  prove every other: Set<IncidentId> {
    if every incident: Int { other.has(incident) == recent.has(incident) } {
      other.size <= recent.size
    }
  }

  count = recent.size
  Tally { recent_incidents: count, is_repeat: count >= rule.threshold }
}

fn recent_incidents(state: State, complaints: [ComplaintId], now: Moment) -> Set<IncidentId> {
  claim every incident: Int {
    result.has(incident) == any id in complaints { is_recent_in(state, id, now, incident) }
  }

  var found = Set<IncidentId>()
  for id in complaints {
    entry = state.entry(id)
    if now - thirty_days <= entry.noise.heard_at <= now { found.add(entry.incident) }
  }

  found
}

// Every incident that there has been at a source, in order of number.
pub fn linked_incidents(state: State, source: Source) -> List<IncidentId> {
  Set.of(source.complaints.map(id => state.entry(id).incident)).keys().sorted()
}

pub data Area { center: Position, radius: Meters }

// A repeat source, and the complaint that it's shown by.
pub data Repeat { complaint: ComplaintId, noise: Noise, tally: Tally }

// The repeat sources that a recent complaint places in the area, with the most incidents first.
// Each is shown by its earliest recent complaint there.
pub fn repeats_in(state: State, area: Area, rule: RepeatRule) -> List<Repeat> {
  claim every repeat in result {
    state.noise_at(repeat.complaint) == repeat.noise
      and is_in_area(state, repeat.complaint, area, rule.now)
      and has_reached_threshold(state, repeat.complaint, rule)
  }

  claim every id: Int {
    if is_in_area(state, id, area, rule.now) and has_reached_threshold(state, id, rule) {
      any repeat in result { are_one_source(state, id, repeat.complaint) }
    }
  }

  ids = state.heard_between(rule.now - thirty_days, rule.now)
    .filter(id => state.entry(id).noise.position.is_within(area.radius, area.center))
  prove every id: Int { ids.has(id) == is_in_area(state, id, area, rule.now) }
  found = find(state, ids, rule)

  var earliest = Map<ComplaintId, Repeat>()
  for done, id in ids {
    invariant every first, repeat in earliest {
      state.noise_at(repeat.complaint) == repeat.noise
        and is_in_area(state, repeat.complaint, area, rule.now)
        and has_reached_threshold(state, repeat.complaint, rule)
        and are_one_source(state, repeat.complaint, first)
    }

    invariant every earlier in ids[..done] {
      if has_reached_threshold(state, earlier, rule) { earliest.has(found[earlier].first) }
    }

    source = found[id]
    if not source.tally.is_repeat { continue }
    noise = state.entry(id).noise
    if earliest.get(source.first) is some(other) and other.noise.heard_at <= noise.heard_at {
      continue
    }

    earliest[source.first] = Repeat { complaint: id, noise, tally: source.tally }
  }

  prove every id in ids {
    if has_reached_threshold(state, id, rule) {
      are_one_source(state, id, earliest[found[id].first].complaint)
    }
  } by {
    sources_are_transitive(state, id, found[id].first, earliest[found[id].first].complaint)
  }

  earliest.values().sorted_by(repeat => {
    Noise { address, position, .. } = repeat.noise
    (-repeat.tally.recent_incidents, address.key[..], position.latitude, position.longitude)
  })
}

// ## The rules, for proofs

// Whether two complaints have one address, and steps of up to 1,000 meters lead from one to the
// other through complaints with that address. That's so just when no gap has them on different
// sides.
pub spec fn are_one_source(state: State, a: Int, b: Int) -> Bool {
  opaque
  state.noise_at(a) is some(first)
    and state.noise_at(b) is some(second)
    and first.address.key == second.address.key
    and every side: List<Position> {
      if is_past_gap(state, first.address.key, side) {
        side.has(first.position) == side.has(second.position)
      }
    }
}

// Whether an address's complaints in `side` are all over 1,000 meters from the rest of them.
spec fn is_past_gap(state: State, address: AddressKey, side: [Position]) -> Bool {
  every a: Int, b: Int {
    if state.noise_at(a) is some(first)
        and state.noise_at(b) is some(second)
        and first.address.key == address
        and second.address.key == address
        and first.position.is_within(1_000, second.position) {
      side.has(first.position) == side.has(second.position)
    }
  }
}

// The spec's "its incidents in the last thirty days reach the threshold", of complaint `id`'s
// source.
pub spec fn has_reached_threshold(state: State, id: Int, rule: RepeatRule) -> Bool {
  any incidents: Set<IncidentId> {
    incidents.size >= rule.threshold and every incident: Int {
      incidents.has(incident) == is_recent_at(state, id, rule.now, incident)
    }
  }
}

// Whether `source` has just the complaints of `id`'s source, and its count and flag.
spec fn is_source_of(state: State, id: Int, rule: RepeatRule, source: Source) -> Bool {
  (every other: Int {
    source.complaints.has(other) == are_one_source(state, id, other)
  })
    and are_one_source(state, id, source.first)
    and is_tally_of(state, id, rule, source.tally)
}

// Whether `tally` has the flag and the count of complaint `id`'s source.
spec fn is_tally_of(state: State, id: Int, rule: RepeatRule, tally: Tally) -> Bool {
  tally.is_repeat == has_reached_threshold(state, id, rule)
    and tally.is_repeat == (tally.recent_incidents >= rule.threshold)
    and any incidents: Set<IncidentId> {
      incidents.size == tally.recent_incidents and every incident: Int {
        incidents.has(incident) == is_recent_at(state, id, rule.now, incident)
      }
    }
}

// Whether `incident` has a complaint of `id`'s source from the thirty days up to `now`.
spec fn is_recent_at(state: State, id: Int, now: Moment, incident: Int) -> Bool {
  any other: Int {
    are_one_source(state, id, other) and is_recent_in(state, other, now, incident)
  }
}

spec fn is_recent_in(state: State, id: Int, now: Moment, incident: Int) -> Bool {
  state.incident_at(id) == incident and state.noise_at(id) is some(noise) and is_recent(noise, now)
}

// Whether complaint `id` is in the area, and from the thirty days up to `now`.
spec fn is_in_area(state: State, id: Int, area: Area, now: Moment) -> Bool {
  state.noise_at(id) is some(noise)
    and is_recent(noise, now)
    and noise.position.is_within(area.radius, area.center)
}

spec fn is_recent(noise: Noise, now: Moment) -> Bool {
  0 <= now.micros() - noise.heard_at.micros() <= 30 * 86_400 * 1_000_000
}
