// A source is an address, and its incidents are those in which a complaint names it. A flag is
// worked out when it's asked for and never saved, so it lapses by itself.
import ./addresses { Address, AddressKey }
import ./incidents { IncidentId, State }
import ./positions { Meters, Position }

const thirty_days = 720h

pub type Threshold = Int where it >= 1

// A source is a repeat if it has had `threshold` incidents in the thirty days up to `now`.
pub data RepeatRule { threshold: Threshold, now: Moment }

// Only `standing` can make one, so nothing else can flag a source.
pub type Standing { pub readonly recent_incidents: Int, pub readonly is_repeat: Bool }

pub fn standing(state: State, address: AddressKey, rule: RepeatRule) -> Standing {
  count = recent_incidents(state, address, rule.now).size
  Standing { recent_incidents: count, is_repeat: count >= rule.threshold }
}

fn recent_incidents(state: State, address: AddressKey, now: Moment) -> Set<IncidentId> {
  var found = Set<IncidentId>()
  rows = state.complaints
    .all_by(it => it.source)
    .from((address, now - thirty_days))
    .through((address, now))
  for row in rows { found.add(row.value().incident) }
  found
}

// Every incident that there has been at an address, in order of number.
pub fn linked_incidents(state: State, address: AddressKey) -> List<IncidentId> {
  var found = Set<IncidentId>()
  for row in state.complaints.all_by(it => it.source).under(address) {
    found.add(row.value().incident)
  }

  found.keys().sorted()
}

pub data Area { center: Position, radius: Meters }
pub data Repeat { address: Address, standing: Standing }

// The repeat sources that a recent complaint places in the area, with the most incidents first.
pub fn repeats_in(state: State, area: Area, rule: RepeatRule) -> List<Repeat> {
  var named = Map<AddressKey, Address>()
  for row in state.complaints
      .all_by(it => it.heard_at)
      .from(rule.now - thirty_days)
      .through(rule.now) {
    complaint = row.value().complaint
    if complaint.position.is_within(area.radius, area.center) {
      _ = named.get_or_insert(complaint.address.key, complaint.address)
    }
  }

  named.values()
    .map(address => Repeat { address, standing: standing(state, address.key, rule) })
    .filter(repeat => repeat.standing.is_repeat)
    .sorted_by(repeat => (-repeat.standing.recent_incidents, repeat.address.key[..]))
}
