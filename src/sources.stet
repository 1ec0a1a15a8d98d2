// A source is an address, and its incidents are those in which a complaint names it. A flag is
// worked out when it's asked for and never saved, so it lapses by itself.
import ./addresses { Address, AddressKey }
import ./complaints { Noise }
import ./incidents { IncidentId, State }
import ./positions { Meters, Position }

const thirty_days = 720h

pub type Threshold = Int where it >= 1

// A source is a repeat if it has had `threshold` incidents in the thirty days up to `now`.
pub data RepeatRule { threshold: Threshold, now: Moment }

// Only `standing` can make one, so nothing else can flag a source.
pub type Standing { pub readonly recent_incidents: Int, pub readonly is_repeat: Bool }

pub fn standing(state: State, address: AddressKey, rule: RepeatRule) -> Standing {
  claim result.is_repeat == (result.recent_incidents >= rule.threshold)
  claim any incidents: Set<IncidentId> {
    incidents.size == result.recent_incidents and every incident: Int {
      incidents.has(incident) == is_recent_at(state, address, rule.now, incident)
    }
  }

  count = recent_incidents(state, address, rule.now).size
  Standing { recent_incidents: count, is_repeat: count >= rule.threshold }
}

fn recent_incidents(state: State, address: AddressKey, now: Moment) -> Set<IncidentId> {
  claim every incident: Int {
    result.has(incident) == is_recent_at(state, address, now, incident)
  }

  var found = Set<IncidentId>()
  ids = state.naming_since(address, now - thirty_days)
  for done, id in ids {
    invariant every incident: Int {
      if found.has(incident) { is_recent_at(state, address, now, incident) }
    }

    invariant every earlier in ids[..done] {
      if state.noise_at(earlier) is some(noise) and noise.heard_at <= now {
        state.incident_at(earlier) is some(incident) and found.has(incident)
      }
    }

    entry = state.entry(id)
    if entry.noise.heard_at <= now { found.add(entry.incident) }
  }

  found
}

// Whether a complaint in `incident` named `address` in the thirty days up to `now`.
spec fn is_recent_at(state: State, address: AddressKey, now: Moment, incident: Int) -> Bool {
  any id: Int {
    state.noise_at(id) is some(noise)
      and state.incident_at(id) == incident
      and noise.address.key == address
      and 0 <= now.micros() - noise.heard_at.micros() <= 30 * 86_400 * 1_000_000
  }
}

// Every incident that there has been at an address, in order of number.
pub fn linked_incidents(state: State, address: AddressKey) -> List<IncidentId> {
  Set.of(state.naming(address).map(id => state.entry(id).incident)).keys().sorted()
}

pub data Area { center: Position, radius: Meters }
pub data Repeat { address: Address, standing: Standing }

// The repeat sources that a recent complaint places in the area, with the most incidents first.
pub fn repeats_in(state: State, area: Area, rule: RepeatRule) -> List<Repeat> {
  var earliest = Map<AddressKey, Noise>()
  for id in state.heard_between(rule.now - thirty_days, rule.now) {
    noise = state.entry(id).noise
    if noise.position.is_within(area.radius, area.center) {
      edit first = earliest.get_or_insert(noise.address.key, noise)
      if noise.heard_at < first.heard_at { first = noise }
    }
  }

  earliest.values()
    .map((Noise { address, .. }) => Repeat {
      address,
      standing: standing(state, address.key, rule),
    })
    .filter(repeat => repeat.standing.is_repeat)
    .sorted_by(repeat => (-repeat.standing.recent_incidents, repeat.address.key[..]))
}
