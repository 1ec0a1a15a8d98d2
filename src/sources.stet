// A source is a building: the complaints whose addresses match, and that are within 1,000 meters of
// each other, directly or through others with that address. Its incidents are those that have one
// of its complaints. Sources and flags are worked out when they're asked for and never saved, so
// the order of filing plays no part, and a flag lapses by itself.
import ./addresses { AddressKey }
import ./clusters
import ./complaints { Noise }
import ./incidents { ComplaintId, IncidentId, State }
import ./positions { Meters, Position }

const thirty_days = 720h

pub type Threshold = Int where it >= 1

// A source is a repeat if it has had `threshold` incidents in the thirty days up to `now`.
pub data RepeatRule { threshold: Threshold, now: Moment }

// Only `standing` can make one, so nothing else can flag a source.
pub type Standing { pub readonly recent_incidents: Int, pub readonly is_repeat: Bool }

// A source is known by its first complaint.
pub type Source {
  pub readonly first: ComplaintId,
  pub readonly standing: Standing,
  complaints: List<ComplaintId>,
}

// The source of each of some complaints.
pub type Sources = Map<ComplaintId, Frozen<Source>>

// The result has these complaints, and all the others with their addresses.
pub fn find(state: State, ids: [ComplaintId], rule: RepeatRule) -> Sources {
  claim every id in ids { result.has(id) }
  claim every id, source in result { is_standing_of(state, id, rule, source.standing) }

  var found = Sources()
  for id in ids {
    if found.has(id) { continue }
    for complaints in divide(state, state.entry(id).noise.address.key) {
      source = Frozen.of(Source {
        first: complaints[0],
        standing: standing(state, complaints, rule),
        complaints,
      })

      for member in complaints { found[member] = source }
    }
  }

  found
}

// The complaints that name an address, in a list for each source.
fn divide(state: State, address: AddressKey) -> List<List<ComplaintId>> {
  ids = state.naming(address)
  labels = clusters.labels(ids.map(id => state.entry(id).noise.position))
  var groups = Map<Int, List<ComplaintId>>()
  for at, id in ids { groups.get_or_insert(labels[at], []).push(id) }
  groups.values()
}

fn standing(state: State, complaints: [ComplaintId], rule: RepeatRule) -> Standing {
  count = recent_incidents(state, complaints, rule.now).size
  Standing { recent_incidents: count, is_repeat: count >= rule.threshold }
}

fn recent_incidents(state: State, complaints: [ComplaintId], now: Moment) -> Set<IncidentId> {
  var found = Set<IncidentId>()
  for id in complaints {
    entry = state.entry(id)
    if now - thirty_days <= entry.noise.heard_at <= now { found.add(entry.incident) }
  }

  found
}

// Every incident that there has been at a source, in order of number.
pub fn linked_incidents(state: State, source: Source) -> List<IncidentId> {
  Set.of(source.complaints.map(id => state.entry(id).incident)).keys().sorted()
}

pub data Area { center: Position, radius: Meters }

// A repeat source, and the complaint that it's shown by.
pub data Repeat { complaint: ComplaintId, noise: Noise, standing: Standing }

// The repeat sources that a recent complaint places in the area, with the most incidents first.
// Each is shown by its earliest recent complaint there.
pub fn repeats_in(state: State, area: Area, rule: RepeatRule) -> List<Repeat> {
  claim every repeat in result {
    state.noise_at(repeat.complaint) == repeat.noise
      and is_in_area(state, repeat.complaint, area, rule.now)
      and has_reached_threshold(state, repeat.complaint, rule)
  }

  claim every id: Int {
    if is_in_area(state, id, area, rule.now) and has_reached_threshold(state, id, rule) {
      any repeat in result { are_one_source(state, id, repeat.complaint) }
    }
  }

  ids = state.heard_between(rule.now - thirty_days, rule.now)
    .filter(id => state.entry(id).noise.position.is_within(area.radius, area.center))
  found = find(state, ids, rule)

  var earliest = Map<ComplaintId, Repeat>()
  for id in ids {
    source = found[id]
    if not source.standing.is_repeat { continue }
    noise = state.entry(id).noise
    if earliest.get(source.first) is some(other) and other.noise.heard_at <= noise.heard_at {
      continue
    }

    earliest[source.first] = Repeat { complaint: id, noise, standing: source.standing }
  }

  earliest.values().sorted_by(repeat => {
    Noise { address, position, .. } = repeat.noise
    (-repeat.standing.recent_incidents, address.key[..], position.latitude, position.longitude)
  })
}

// ## The rules, for proofs

// Whether two complaints have one address, and steps of up to 1,000 meters lead from one to the
// other through complaints with that address. That's so just when no gap has them on different
// sides.
pub spec fn are_one_source(state: State, a: Int, b: Int) -> Bool {
  state.noise_at(a) is some(first)
    and state.noise_at(b) is some(second)
    and first.address.key == second.address.key
    and every side: List<Position> {
      if is_past_gap(state, first.address.key, side) {
        side.has(first.position) == side.has(second.position)
      }
    }
}

// Whether an address's complaints in `side` are all over 1,000 meters from the rest of them.
spec fn is_past_gap(state: State, address: AddressKey, side: [Position]) -> Bool {
  every a: Int, b: Int {
    if state.noise_at(a) is some(first)
        and state.noise_at(b) is some(second)
        and first.address.key == address
        and second.address.key == address
        and first.position.is_within(1_000, second.position) {
      side.has(first.position) == side.has(second.position)
    }
  }
}

// The spec's "its incidents in the last thirty days reach the threshold", of complaint `id`'s
// source.
pub spec fn has_reached_threshold(state: State, id: Int, rule: RepeatRule) -> Bool {
  any incidents: Set<IncidentId> {
    incidents.size >= rule.threshold and every incident: Int {
      incidents.has(incident) == is_recent_at(state, id, rule.now, incident)
    }
  }
}

// Whether `standing` has the flag and the count of complaint `id`'s source.
spec fn is_standing_of(state: State, id: Int, rule: RepeatRule, standing: Standing) -> Bool {
  standing.is_repeat == has_reached_threshold(state, id, rule)
    and standing.is_repeat == (standing.recent_incidents >= rule.threshold)
    and any incidents: Set<IncidentId> {
      incidents.size == standing.recent_incidents and every incident: Int {
        incidents.has(incident) == is_recent_at(state, id, rule.now, incident)
      }
    }
}

// Whether `incident` has a complaint of `id`'s source from the thirty days up to `now`.
spec fn is_recent_at(state: State, id: Int, now: Moment, incident: Int) -> Bool {
  any other: Int {
    are_one_source(state, id, other)
      and state.incident_at(other) == incident
      and state.noise_at(other) is some(noise)
      and is_recent(noise, now)
  }
}

// Whether complaint `id` is in the area, and from the thirty days up to `now`.
spec fn is_in_area(state: State, id: Int, area: Area, now: Moment) -> Bool {
  state.noise_at(id) is some(noise)
    and is_recent(noise, now)
    and noise.position.is_within(area.radius, area.center)
}

spec fn is_recent(noise: Noise, now: Moment) -> Bool {
  0 <= now.micros() - noise.heard_at.micros() <= 30 * 86_400 * 1_000_000
}
