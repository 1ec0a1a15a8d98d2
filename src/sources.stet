// A source is an address, and its incidents are those in which a complaint names it. A flag is
// worked out when it's asked for and never saved, so it lapses by itself.
import ./addresses { Address, AddressKey }
import ./complaints { Noise }
import ./incidents { IncidentId, State }
import ./positions { Meters, Position }

const thirty_days = 720h

pub type Threshold = Int where it >= 1

// A source is a repeat if it has had `threshold` incidents in the thirty days up to `now`.
pub data RepeatRule { threshold: Threshold, now: Moment }

// Only `standing` can make one, so nothing else can flag a source.
pub type Standing { pub readonly recent_incidents: Int, pub readonly is_repeat: Bool }

pub fn standing(state: State, address: AddressKey, rule: RepeatRule) -> Standing {
  claim result.is_repeat == has_reached_threshold(state, address, rule)
  claim result.is_repeat == (result.recent_incidents >= rule.threshold)
  claim any incidents: Set<IncidentId> {
    incidents.size == result.recent_incidents and every incident: Int {
      incidents.has(incident) == is_recent_at(state, address, rule.now, incident)
    }
  }

  recent = recent_incidents(state, address, rule.now)
  prove every other: Set<IncidentId> {
    if every incident: Int { other.has(incident) == recent.has(incident) } {
      other.size <= recent.size
    }
  }

  count = recent.size
  Standing { recent_incidents: count, is_repeat: count >= rule.threshold }
}

fn recent_incidents(state: State, address: AddressKey, now: Moment) -> Set<IncidentId> {
  claim every incident: Int {
    result.has(incident) == is_recent_at(state, address, now, incident)
  }

  var found = Set<IncidentId>()
  ids = state.naming_since(address, now - thirty_days)
  for done, id in ids {
    invariant every incident: Int {
      if found.has(incident) { is_recent_at(state, address, now, incident) }
    }

    invariant every earlier in ids[..done] {
      if state.noise_at(earlier) is some(noise) and noise.heard_at <= now {
        state.incident_at(earlier) is some(incident) and found.has(incident)
      }
    }

    entry = state.entry(id)
    if entry.noise.heard_at <= now { found.add(entry.incident) }
  }

  found
}

// The spec's "its incidents in the last thirty days reach the threshold".
pub spec fn has_reached_threshold(state: State, address: AddressKey, rule: RepeatRule) -> Bool {
  any incidents: Set<IncidentId> {
    incidents.size >= rule.threshold and every incident: Int {
      incidents.has(incident) == is_recent_at(state, address, rule.now, incident)
    }
  }
}

// Whether a complaint in `incident` named `address` in the thirty days up to `now`.
spec fn is_recent_at(state: State, address: AddressKey, now: Moment, incident: Int) -> Bool {
  any id: Int {
    state.noise_at(id) is some(noise)
      and state.incident_at(id) == incident
      and noise.address.key == address
      and is_recent(noise, now)
  }
}

// Every incident that there has been at an address, in order of number.
pub fn linked_incidents(state: State, address: AddressKey) -> List<IncidentId> {
  Set.of(state.naming(address).map(id => state.entry(id).incident)).keys().sorted()
}

pub data Area { center: Position, radius: Meters }
pub data Repeat { address: Address, standing: Standing }

// The repeat sources that a recent complaint places in the area, with the most incidents first.
pub fn repeats_in(state: State, area: Area, rule: RepeatRule) -> List<Repeat> {
  claim every repeat in result { has_reached_threshold(state, repeat.address.key, rule) }
  claim every address: AddressKey {
    result.any(repeat => repeat.address.key == address)
      == (is_in_area(state, address, area, rule.now)
        and has_reached_threshold(state, address, rule))
  }

  var found = List<Repeat>()
  named = addresses_in(state, area, rule.now)
  for done, address in named {
    invariant every repeat in found {
      is_in_area(state, repeat.address.key, area, rule.now)
        and has_reached_threshold(state, repeat.address.key, rule)
    }

    invariant every earlier in named[..done] {
      if has_reached_threshold(state, earlier.key, rule) {
        found.any(repeat => repeat.address.key == earlier.key)
      }
    }

    repeat = Repeat { address, standing: standing(state, address.key, rule) }
    if repeat.standing.is_repeat { found.push(repeat) }
  }

  found.sorted_by(repeat => (-repeat.standing.recent_incidents, repeat.address.key[..]))
}

// Each is spelled as in its earliest recent complaint there.
fn addresses_in(state: State, area: Area, now: Moment) -> List<Address> {
  claim every address: AddressKey {
    result.any(found => found.key == address) == is_in_area(state, address, area, now)
  }

  var earliest = Map<AddressKey, Noise>()
  ids = state.heard_between(now - thirty_days, now)
  for done, id in ids {
    invariant every key, noise in earliest {
      noise.address.key == key and is_in_area(state, key, area, now)
    }

    invariant every earlier in ids[..done] {
      if state.noise_at(earlier) is some(noise)
          and noise.position.is_within(area.radius, area.center) {
        earliest.has(noise.address.key)
      }
    }

    noise = state.entry(id).noise
    if not noise.position.is_within(area.radius, area.center) { continue }
    if earliest.get(noise.address.key) is some(first) and first.heard_at <= noise.heard_at {
      continue
    }

    earliest[noise.address.key] = noise
  }

  earliest.values().map(noise => noise.address)
}

// Whether a complaint from the thirty days up to `now` places `address` in the area.
spec fn is_in_area(state: State, address: AddressKey, area: Area, now: Moment) -> Bool {
  any id: Int {
    state.noise_at(id) is some(noise)
      and noise.address.key == address
      and is_recent(noise, now)
      and noise.position.is_within(area.radius, area.center)
  }
}

spec fn is_recent(noise: Noise, now: Moment) -> Bool {
  0 <= now.micros() - noise.heard_at.micros() <= 30 * 86_400 * 1_000_000
}
