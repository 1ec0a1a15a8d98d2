// The saved complaints, and how they're grouped into incidents. Only this module can change them.
import server/saved_state
import server/store
import ./addresses { AddressKey }
import ./complaints { Complaint, Reach }
import ./refusal { Refusal }

// Complaints are numbered from 1, in the order that they arrive.
pub type ComplaintId = Int

// An incident has the number of the complaint that opened it. So when it's merged into another, its
// number still leads there, by way of that complaint.
pub type IncidentId = Int

pub data Filed { complaint: Complaint, incident: IncidentId }

pub data Open {}

pub data Indexes {
  heard_at: store.Index<Moment>,
  incident: store.Index<IncidentId>,
  source: store.Index<(AddressKey, Moment)>,
}

pub Indexes is store.Indexes<ComplaintId, Filed> {
  fn add_keys(edit self, _id: ComplaintId, filed: Filed) {
    @heard_at.add(filed.complaint.heard_at)
    @incident.add(filed.incident)
    @source.add((filed.complaint.address.key, filed.complaint.heard_at))
  }
}

pub type State {
  pub readonly complaints: store.Table<ComplaintId, Filed, store.InMemory, Indexes> = store.Table(),
  pub readonly open: store.Table<IncidentId, Open> = store.Table(),
}

pub State is store.Tables

pub const database = saved_state.Database<State>.new()

pub State is saved_state.Stored {
  fn rules(before: State, after: State, edit tx: saved_state.Tx) {
    are_kept = after.complaints.all_changes(before.complaints, (_, was, now) => {
      was is none or was?.complaint == now?.complaint
    })

    tx.guard_rule("a complaint is never changed or removed", are_kept)
  }
}

pub fn State.new() -> State { State {} }

pub fn State.incident_of(self, id: ComplaintId) -> IncidentId? { @complaints.get(id)?.incident }

pub fn State.complaint_count(self, incident: IncidentId) -> Int {
  @complaints.count_by(it => it.incident, incident)
}

pub fn State.complaints_in(self, incident: IncidentId) -> List<Complaint> {
  @complaints.all_with_key(it => it.incident, incident).map(row => row.value().complaint)
}

// ## Filing

pub type Effect = opened | joined | reopened

// `merged` has the incidents that became part of `incident`, in order.
pub data Filing {
  complaint: ComplaintId,
  incident: IncidentId,
  effect: Effect,
  merged: List<IncidentId>,
}

// Adds a complaint to the incident that it's near, or to a new one. If it's near several, they
// become one. Either way, that incident is then open.
pub fn State.file(edit self, take complaint: Complaint, reach: Reach) -> Filing {
  id = @complaints.size() + 1
  nearby = @incidents_near(complaint, reach).keys().sorted()

  // The largest keeps its number, so that the fewest rows are rewritten.
  incident = nearby.max_by(other => (@complaint_count(other), -other)) else id
  merged = nearby.filter(other => other != incident)
  effect: Effect = if nearby.is_empty() {
    :opened
  } else if @open.has(incident) {
    :joined
  } else {
    :reopened
  }

  for other in merged { @merge(other, into: incident) }

  @complaints.insert(id, Filed { complaint, incident })
  @open.put(incident, Open {})
  Filing { complaint: id, incident, effect, merged }
}

fn State.incidents_near(self, complaint: Complaint, reach: Reach) -> Set<IncidentId> {
  var found = Set<IncidentId>()
  (first, last) = (complaint.heard_at - reach.gap, complaint.heard_at + reach.gap)
  for row in @complaints.all_by(it => it.heard_at).from(first).through(last) {
    filed = row.value()
    if reach.links(complaint, filed.complaint) { found.add(filed.incident) }
  }

  found
}

fn State.merge(edit self, from: IncidentId, into: IncidentId) {
  for id in @complaints.all_with_key(it => it.incident, from).keys() {
    _ = @complaints.update(id, filed => { filed.incident = into })
  }

  @open.remove(from)
}

// ## Closing

// The number of a merged incident is refused, since whoever sent it may not have seen the rest.
pub fn State.close(edit self, id: IncidentId) {
  incident = @incident_of(id) else fail Refusal.missing
  if incident != id { fail Refusal.merged }
  if not @open.has(id) { fail Refusal.closed }
  @open.remove(id)
}
