// The saved complaints, and how they're grouped into incidents. Only this module can change them.
part amending, privacy, reading, store_rules

import server/rules
import server/saved_state
import server/store
import ./addresses { AddressKey }
import ./callers { Complainant, Headcount }
import ./complaints { Complaint, Correction, Noise, Point, Reach }
import ./division { Member }
import ./refusal { Refusal }

// Complaints are numbered from 1, in the order that they arrive.
pub type ComplaintId = Int

// An incident has the number of one of its complaints, at first the one that opened it. So when
// it's merged into another, its number still leads there, by way of that complaint.
pub type IncidentId = Int

pub data Filed { complaint: Complaint, incident: IncidentId }

// `leaving` has the incidents that were left when the complaint was withdrawn.
pub data Withdrawn { complaint: Complaint, leaving: List<IncidentId> }

pub data Open {}

pub data Indexes {
  heard_at: store.Index<Moment>,
  incident: store.Index<IncidentId>,
  address: store.Index<AddressKey>,
}

pub Indexes is store.Indexes<ComplaintId, Filed> {
  fn add_keys(edit self, _id: ComplaintId, filed: Filed) {
    @heard_at.add(filed.complaint.heard_at)
    @incident.add(filed.incident)
    @address.add(filed.complaint.address.key)
  }
}

// The complaints are private, since they say who called. reading.stet gives out the rest. Those
// that are withdrawn have their own table, so that no search or count can come across them.
pub type State {
  complaints: store.Table<ComplaintId, Filed, store.InMemory, Indexes> = store.Table(),
  withdrawn: store.Table<ComplaintId, Withdrawn> = store.Table(),
  pub readonly open: store.Table<IncidentId, Open> = store.Table(),
}

pub State is store.Tables

pub const database = saved_state.Database<State>.new()

pub fn State.new() -> State { State {} }

fn State.complaint_count(self, incident: IncidentId) -> Int {
  claim if every id: Int { @incident_at(id) != incident } { result == 0 }

  @complaints.count_by(it => it.incident, incident)
}

// Refuses the number of any complaint that doesn't stand.
fn State.standing(self, id: ComplaintId) -> Filed {
  @complaints.get(id) else fail if @withdrawn.has(id) { Refusal.withdrawn } else { Refusal.missing }
}

// ## Changes

pub type Change =
  | file(Complaint)
  | close(IncidentId)
  | withdraw(ComplaintId)
  | restore(ComplaintId)
  | correct(ComplaintId, Correction)

pub type Outcome =
  | filed(Filing)
  | closed(IncidentId)
  | withdrew(Withdrawal)
  | restored(Filing)
  | corrected(Revision)

// Makes a change, and returns once it's on disk. main.stet claims that nothing else writes. The
// rules here depend on the settings and the request, which the store's own rules can't see.
pub fn save(change: Change, reach: Reach) -> Outcome {
  claim if succeeds {
    any saved_state.Database<State>.change<Outcome>(_, _) returned saved { saved == result }
  }

  database.change(rules.no_caller(), (state, _) => {
    claim if succeeds { has_made(state, change, result) }
    claim keeps_grouping(old state, state, reach)
    claim keeps_open(old state, state, change)

    state.apply(change, reach)
  })
}

pub fn State.apply(edit self, change: Change, reach: Reach) -> Outcome {
  match change {
    :file(complaint) => :filed(@file(complaint, reach))
    :close(id) => {
      @close(id)
      :closed(id)
    }
    :withdraw(id) => :withdrew(@withdraw(id, reach))
    :restore(id) => :restored(@restore(id, reach))
    :correct(id, correction) => :corrected(@correct(id, correction, reach))
  }
}

// ## Filing

pub type Effect = opened | joined | reopened

// `merged` has the incidents that became part of `incident`, in order.
pub data Filing {
  complaint: ComplaintId,
  incident: IncidentId,
  effect: Effect,
  merged: List<IncidentId>,
}

pub fn State.file(edit self, take complaint: Complaint, reach: Reach) -> Filing {
  @file_as(@complaints.size() + @withdrawn.size() + 1, complaint, reach)
}

// Adds a complaint to the incident that it's near, or to a new one. If it's near several, they
// become one. Either way, that incident is then open.
fn State.file_as(edit self, id: ComplaintId, take complaint: Complaint, reach: Reach) -> Filing {
  claim result == (old self).plan_filing(id, old complaint, reach)
  claim is_filing(old self, self, old complaint, reach, id, result.incident)
  claim if (old self).is_well_formed() { @is_well_formed() }
  claim if (old self).keeps_neighbors_together(reach) { @keeps_neighbors_together(reach) }
  claim if (old self).is_well_formed() and (old self).has_no_strays(reach) { @has_no_strays(reach) }

  filing = @plan_filing(id, complaint, reach)
  @place(id, complaint, filing.incident, filing.merged)
  proof filing_leaves_no_strays(old self, self, old complaint, reach, id, filing.incident)
  filing
}

// Puts a complaint in `incident`, along with those of `merged`, and opens it.
fn State.place(
  edit self,
  id: ComplaintId,
  take complaint: Complaint,
  incident: IncidentId,
  merged: [IncidentId],
) {
  require not @withdrawn.has(id)

  for done, other in merged {
    invariant every at: Int {
      @complaint_at(at) == (old self).complaint_at(at)
        and @incident_at(at)
          == if (old self).incident_at(at) is some(was) and merged[..done].has(was) {
            some(incident)
          } else {
            (old self).incident_at(at)
          }
    }

    invariant every at: Int {
      @is_open(at) == ((old self).is_open(at) and not merged[..done].has(at))
    }

    @merge(other, into: incident)
  }

  @complaints.insert(id, Filed { complaint, incident })
  @open.put(incident, Open {})
}

// Decides where a complaint goes.
fn State.plan_filing(self, id: ComplaintId, complaint: Complaint, reach: Reach) -> Filing {
  claim if any other: Int { @is_near(other, complaint.point(), reach) } {
    @is_near(result.incident, complaint.point(), reach)
  } else {
    result.incident == result.complaint
  }

  claim every other: Int {
    result.merged.has(other)
      == (other != result.incident and @is_near(other, complaint.point(), reach))
  }

  nearby = @incidents_near(complaint.point(), reach)

  // The largest keeps its number, so that the fewest rows are rewritten.
  incident = nearby.max_by(other => (@complaint_count(other), -other)) else id
  effect: Effect = if nearby.is_empty() {
    :opened
  } else if @open.has(incident) {
    :joined
  } else {
    :reopened
  }

  Filing { complaint: id, incident, effect, merged: nearby.filter(other => other != incident) }
}

fn State.incidents_near(self, point: Point, reach: Reach) -> List<IncidentId> {
  claim is_ascending(result)
  claim every incident: Int { result.has(incident) == @is_near(incident, point, reach) }

  (first, last) = (point.heard_at - reach.gap, point.heard_at + reach.gap)
  within_gap = @complaints.all_by(it => it.heard_at).from(first).through(last).values()
  prove every id: Int {
    if @complaints.row(id) is some(filed) and reach.covers(point, filed.complaint.point()) {
      within_gap.has(filed)
    }
  }

  var found = Set<IncidentId>()
  for done, filed in within_gap {
    invariant every incident: Int {
      if found.has(incident) { @is_near(incident, point, reach) }
    }

    invariant every earlier in within_gap[..done] {
      if reach.covers(point, earlier.complaint.point()) { found.has(earlier.incident) }
    }

    if reach.links(point, filed.complaint.point()) { found.add(filed.incident) }
  }

  ascending(found.keys())
}

fn State.merge(edit self, from: IncidentId, into: IncidentId) {
  claim every id: Int {
    @complaint_at(id) == (old self).complaint_at(id)
      and @incident_at(id)
        == if (old self).incident_at(id) == from { some(into) } else { (old self).incident_at(id) }
  }

  claim every id: Int { @is_open(id) == ((old self).is_open(id) and id != from) }

  ids = @complaints.all_with_key(it => it.incident, from).keys()
  for done, moved in ids {
    invariant every id: Int {
      @complaint_at(id) == (old self).complaint_at(id)
        and @incident_at(id)
          == if ids[..done].has(id) { some(into) } else { (old self).incident_at(id) }
    }

    _ = @complaints.update(moved, filed => { filed.incident = into })
  }

  @open.remove(from)
}

// ## Closing

// The number of a merged incident is refused, since whoever sent it may not have seen the rest.
pub fn State.close(edit self, id: IncidentId) {
  claim succeeds == ((old self).incident_at(id) == id and (old self).is_open(id))
  claim every other: Int {
    @is_open(other) == ((old self).is_open(other) and not (succeeds and other == id))
  }

  claim identical(@complaints, old @complaints)
  claim if (old self).is_well_formed() { @is_well_formed() }

  if @standing(id).incident != id { fail Refusal.merged }
  if not @open.has(id) { fail Refusal.closed }
  @open.remove(id)
}

// ## The rules, for proofs

spec fn State.complaint_at(self, id: Int) -> Complaint? { @complaints.row(id)?.complaint }

pub spec fn State.incident_at(self, id: Int) -> Int? { @complaints.row(id)?.incident }

spec fn State.is_open(self, id: Int) -> Bool { @open.row(id) is not none }

// Whether `incident` has a complaint that's within reach of this point.
spec fn State.is_near(self, incident: Int, point: Point, reach: Reach) -> Bool {
  any id: Int {
    @complaints.row(id) is some(filed)
      and filed.incident == incident
      and reach.covers(point, filed.complaint.point())
  }
}

// What it means to file `complaint` as number `id` of `incident`.
spec fn is_filing(
  before: State,
  after: State,
  complaint: Complaint,
  reach: Reach,
  id: Int,
  incident: Int,
) -> Bool {
  // It's added under a new number, and the others stay as they were.
  is_added = before.complaint_at(id) is none and every at: Int {
    after.complaint_at(at) == if at == id { some(complaint) } else { before.complaint_at(at) }
  }

  // Its incident takes in those that it's near, and no others.
  is_placed = after.incident_at(id) == incident
    and (incident == id or before.is_near(incident, complaint.point(), reach))
  is_merged = every at: Int {
    if before.incident_at(at) is some(was) {
      after.incident_at(at)
        == if before.is_near(was, complaint.point(), reach) { incident } else { was }
    }
  }

  // Its incident is open, and only those that were merged into it leave the open list.
  is_listed = every at: Int {
    after.is_open(at)
      == (at == incident
        or (before.is_open(at) and not before.is_near(at, complaint.point(), reach)))
  }

  is_added and is_placed and is_merged and is_listed
}

spec fn State.are_neighbors(self, a: Int, b: Int, reach: Reach) -> Bool {
  a != b
    and @complaint_at(a) is some(first)
    and @complaint_at(b) is some(second)
    and reach.covers(first.point(), second.point())
}

// Each complaint's incident exists and hasn't been merged away, and so does each open one.
spec fn State.is_well_formed(self) -> Bool {
  every id: Int {
    (if @incident_at(id) is some(incident) { @incident_at(incident) == incident })
      and (if @is_open(id) { @incident_at(id) == id })
  }
}

spec fn State.keeps_neighbors_together(self, reach: Reach) -> Bool {
  every a: Int, b: Int {
    if @are_neighbors(a, b, reach) { @incident_at(a) == @incident_at(b) }
  }
}

spec fn State.has_neighbor(self, id: Int, reach: Reach) -> Bool {
  any other: Int {
    @incident_at(other) == @incident_at(id) and @are_neighbors(id, other, reach)
  }
}

// A complaint that shares its incident is within the gap and distance of another in it.
spec fn State.has_no_strays(self, reach: Reach) -> Bool {
  every a: Int, b: Int {
    if a != b and @incident_at(a) is some(incident) and @incident_at(b) == incident {
      @has_neighbor(a, reach)
    }
  }
}

// Whether `state` has what `outcome` confirms.
spec fn has_made(state: State, change: Change, outcome: Outcome) -> Bool {
  match change {
    :file(complaint) => outcome is :filed(filing)
      and state.complaint_at(filing.complaint) == complaint
      and state.incident_at(filing.complaint) == filing.incident
      and state.is_open(filing.incident)
    :close(id) => outcome is :closed(closed) and closed == id and not state.is_open(id)
    :withdraw(id) => outcome is :withdrew(withdrawal)
      and withdrawal.complaint == id
      and state.complaint_at(id) is none
      and state.withdrawn.row(id)?.leaving == withdrawal.leaving
    :restore(id) => outcome is :restored(filing)
      and filing.complaint == id
      and state.withdrawn.row(id) is none
      and state.incident_at(id) == filing.incident
      and state.is_open(filing.incident)
    :correct(id, _) => outcome is :corrected(revision)
      and revision.complaint == id
      and state.incident_at(id) == revision.incident
  }
}

spec fn State.is_grouped(self, reach: Reach) -> Bool {
  @is_well_formed() and @keeps_neighbors_together(reach) and @has_no_strays(reach)
}

spec fn keeps_grouping(before: State, after: State, reach: Reach) -> Bool {
  not before.is_grouped(reach) or after.is_grouped(reach)
}

// A standing complaint in an open incident is still in an open one, unless staff asked to close
// that.
spec fn keeps_open(before: State, after: State, change: Change) -> Bool {
  every id: Int {
    if before.incident_at(id) is some(was) and before.is_open(was) {
      (change is :close(closed) and closed == was)
        or (change is :withdraw(withdrawn) and withdrawn == id)
        or (after.incident_at(id) is some(now) and after.is_open(now))
    }
  }
}

pub proof fn rules_hold_at_first(reach: Reach) { claim State {}.is_grouped(reach) }

proof fn filing_leaves_no_strays(
  before: State,
  after: State,
  complaint: Complaint,
  reach: Reach,
  id: Int,
  incident: Int,
) {
  require is_filing(before, after, complaint, reach, id, incident)
  claim if before.is_well_formed() and before.has_no_strays(reach) { after.has_no_strays(reach) }

  if not (before.is_well_formed() and before.has_no_strays(reach)) { return }

  // No complaint loses a neighbor.
  prove every at: Int {
    if before.has_neighbor(at, reach) { after.has_neighbor(at, reach) }
  }

  // In an incident that it joins, a complaint either had a neighbor or is the one that it's near.
  prove every at: Int {
    if before.incident_at(at) is some(was) and before.is_near(was, complaint.point(), reach) {
      after.has_neighbor(at, reach) and after.has_neighbor(id, reach)
    }
  }
}
