// The saved complaints, and how they're grouped into incidents. Only this module can change them.
part amending, grouping_proofs, privacy, reading, store_rules

import server/rules
import server/saved_state
import server/store
import ./addresses { AddressKey }
import ./callers { Complainant, Headcount }
import ./complaints { Complaint, Correction, Noise, Point, Reach }
import ./division { Member, Numbers }
import ./refusal { Refusal }

// Complaints are numbered from 1, in the order that they arrive.
pub type ComplaintId = Int

// An incident has the number of one of its complaints, at first the one that opened it. So when
// it's merged into another, its number still leads there, by way of that complaint.
pub type IncidentId = Int

pub data Filed { complaint: Complaint, incident: IncidentId }

// `leaving` has the incidents that were left when the complaint was withdrawn.
pub data Withdrawn { complaint: Complaint, leaving: List<IncidentId> }

pub data Open {}

pub data Indexes {
  heard_at: store.Index<Moment>,
  incident: store.Index<IncidentId>,
  address: store.Index<AddressKey>,
}

pub Indexes is store.Indexes<ComplaintId, Filed> {
  fn add_keys(edit self, _id: ComplaintId, filed: Filed) {
    @heard_at.add(filed.complaint.heard_at)
    @incident.add(filed.incident)
    @address.add(filed.complaint.address.key)
  }
}

// The complaints are private, since they say who called. reading.stet gives out the rest. Those
// that are withdrawn have their own table, so that no search or count can come across them.
pub type State {
  complaints: store.Table<ComplaintId, Filed, store.InMemory, Indexes> = store.Table(),
  withdrawn: store.Table<ComplaintId, Withdrawn> = store.Table(),
  pub readonly open: store.Table<IncidentId, Open> = store.Table(),
}

pub State is store.Tables

pub const database = saved_state.Database<State>.new()

pub fn State.new() -> State { State {} }

fn State.complaint_count(self, incident: IncidentId) -> Int {
  claim if every id: Int { @incident_at(id) != incident } { result == 0 }

  @complaints.count_by(it => it.incident, incident)
}

// Refuses the number of any complaint that doesn't stand.
fn State.standing(self, id: ComplaintId) -> Filed {
  if @complaints.get(id) is some(filed) { return filed }
  fail if @withdrawn.has(id) { Refusal.withdrawn } else { Refusal.no_complaint }
}

// ## Changes

pub type Change =
  | file(Complaint)
  | close(IncidentId)
  | withdraw(ComplaintId)
  | restore(ComplaintId)
  | correct(ComplaintId, Correction)

pub type Outcome =
  | filed(Filing)
  | closed(IncidentId)
  | withdrew(Withdrawal)
  | restored(Filing)
  | corrected(Revision)

// Makes a change, and returns once it's on disk. main.stet claims that nothing else writes. The
// rules here depend on the settings and the request, which the store's own rules can't see.
pub fn save(change: Change, reach: Reach) -> Outcome {
  claim if succeeds {
    any saved_state.Database<State>.change<Outcome>(_, _) returned saved { saved == result }
  }

  database.change(rules.no_caller(), (state, _) => {
    claim if succeeds { has_made(state, change, result) }
    claim keeps_grouping(old state, state, reach)
    claim keeps_open(old state, state, change)
    claim keeps_complaints(old state, state, change)
    claim keeps_incidents_whole(old state, state, change)

    state.apply(change, reach)
  })
}

pub fn State.apply(edit self, change: Change, reach: Reach) -> Outcome {
  claim if fails { identical(self, old self) }
  claim if succeeds { has_made(self, change, result) }
  claim if (old self).is_well_formed() { @is_well_formed() }
  claim keeps_grouping(old self, self, reach)
  claim keeps_open(old self, self, change)
  claim keeps_complaints(old self, self, change)
  claim keeps_incidents_whole(old self, self, change)

  // These are what the store's rules ask.
  claim @complaints.has_same_origin(old @complaints)
  claim if succeeds { keeps_numbers(old self, self) }
  claim if succeeds and (old self).is_well_formed() {
    keeps_status(old self, self) and (has_amended(old self, self) or only_merges(old self, self))
  }

  match change {
    :file(complaint) => :filed(@file(complaint, reach))
    :close(id) => {
      @close(id)
      proof grouping_ignores_the_rest(old self, self, reach)
      :closed(id)
    }
    :withdraw(id) => :withdrew(@withdraw(id, reach))
    :restore(id) => :restored(@restore(id, reach))
    :correct(id, correction) => :corrected(@correct(id, correction, reach))
  }
}

// ## Filing

pub type Effect = opened | joined | reopened

// `merged` has the incidents that became part of `incident`, in order.
pub data Filing {
  complaint: ComplaintId,
  incident: IncidentId,
  effect: Effect,
  merged: List<IncidentId>,
}

pub fn State.file(edit self, take complaint: Complaint, reach: Reach) -> Filing {
  claim result == (old self).plan_filing((old self).next_number(), old complaint, reach)
  claim is_filing(old self, self, old complaint, reach, result.complaint, result.incident)
  claim identical(@withdrawn, old @withdrawn) and @withdrawn.row(result.complaint) is none
  claim if (old self).is_well_formed() { @is_well_formed() }
  claim if (old self).keeps_neighbors_together(reach) { @keeps_neighbors_together(reach) }
  claim keeps_grouping(old self, self, reach)
  claim @complaints.has_same_origin(old @complaints)

  @file_as(@next_number(), complaint, reach)
}

fn State.next_number(self) -> ComplaintId { @complaints.size() + @withdrawn.size() + 1 }

// Adds a complaint to the incident that it's near, or to a new one. If it's near several, they
// become one. Either way, that incident is then open.
fn State.file_as(edit self, id: ComplaintId, take complaint: Complaint, reach: Reach) -> Filing {
  claim result == (old self).plan_filing(id, old complaint, reach)
  claim is_filing(old self, self, old complaint, reach, id, result.incident)
  claim identical(@withdrawn, old @withdrawn) and @withdrawn.row(id) is none
  claim if (old self).is_well_formed() { @is_well_formed() }
  claim if (old self).keeps_neighbors_together(reach) { @keeps_neighbors_together(reach) }
  claim keeps_grouping(old self, self, reach)
  claim @complaints.has_same_origin(old @complaints)

  filing = @plan_filing(id, complaint, reach)
  @place(id, complaint, filing.incident, filing.merged)
  proof filing_keeps_grouping(old self, self, old complaint, reach, id, filing.incident)
  filing
}

// Puts a complaint in `incident`, along with those of `merged`, and opens it.
fn State.place(
  edit self,
  id: ComplaintId,
  take complaint: Complaint,
  incident: IncidentId,
  merged: [IncidentId],
) {
  require not @withdrawn.has(id)
  claim is_placing(old self, self, old complaint, id, incident, merged)
  claim identical(@withdrawn, old @withdrawn) and @withdrawn.row(id) is none
  claim @complaints.has_same_origin(old @complaints)

  for done, other in merged {
    invariant every at: Int {
      @complaint_at(at) == (old self).complaint_at(at)
        and @incident_at(at)
          == if (old self).incident_at(at) is some(was) and merged[..done].has(was) {
            some(incident)
          } else {
            (old self).incident_at(at)
          }
    }

    invariant every at: Int {
      @is_open(at) == ((old self).is_open(at) and not merged[..done].has(at))
    }

    @merge(other, into: incident)
  }

  @complaints.insert(id, Filed { complaint, incident })
  @open.put(incident, Open {})
}

// Decides where a complaint goes.
fn State.plan_filing(self, id: ComplaintId, complaint: Complaint, reach: Reach) -> Filing {
  claim result.complaint == id
  claim if any other: Int { @is_near(other, complaint.point(), reach) } {
    @is_near(result.incident, complaint.point(), reach)
  } else {
    result.incident == result.complaint
  }

  claim every other: Int {
    result.merged.has(other)
      == (other != result.incident and @is_near(other, complaint.point(), reach))
  }

  nearby = @incidents_near(complaint.point(), reach)

  // The largest keeps its number, so that the fewest rows are rewritten.
  incident = nearby.max_by(other => (@complaint_count(other), -other)) else id
  effect: Effect = if nearby.is_empty() {
    :opened
  } else if @open.has(incident) {
    :joined
  } else {
    :reopened
  }

  Filing { complaint: id, incident, effect, merged: nearby.filter(other => other != incident) }
}

fn State.incidents_near(self, point: Point, reach: Reach) -> List<IncidentId> {
  claim is_ascending(result)
  claim every incident: Int { result.has(incident) == @is_near(incident, point, reach) }

  (first, last) = (point.heard_at - reach.gap, point.heard_at + reach.gap)
  within_gap = @complaints.all_by(it => it.heard_at).from(first).through(last).values()
  prove every id: Int {
    if @complaints.row(id) is some(filed) and reach.covers(point, filed.complaint.point()) {
      within_gap.has(filed)
    }
  }

  var found = Set<IncidentId>()
  for done, filed in within_gap {
    invariant every incident: Int {
      if found.has(incident) { @is_near(incident, point, reach) }
    }

    invariant every earlier in within_gap[..done] {
      if reach.covers(point, earlier.complaint.point()) { found.has(earlier.incident) }
    }

    if reach.links(point, filed.complaint.point()) { found.add(filed.incident) }
  }

  ascending(found.keys())
}

fn State.merge(edit self, from: IncidentId, into: IncidentId) {
  claim every id: Int {
    @complaint_at(id) == (old self).complaint_at(id)
      and @incident_at(id)
        == if (old self).incident_at(id) == from { some(into) } else { (old self).incident_at(id) }
  }

  claim every id: Int { @is_open(id) == ((old self).is_open(id) and id != from) }
  claim @complaints.has_same_origin(old @complaints)

  ids = @complaints.all_with_key(it => it.incident, from).keys()
  for done, moved in ids {
    invariant every id: Int {
      @complaint_at(id) == (old self).complaint_at(id)
        and @incident_at(id)
          == if ids[..done].has(id) { some(into) } else { (old self).incident_at(id) }
    }

    _ = @complaints.update(moved, filed => { filed.incident = into })
  }

  @open.remove(from)
}

// ## Closing

// The number of a merged incident is refused, since whoever sent it may not have seen the rest.
pub fn State.close(edit self, id: IncidentId) {
  claim succeeds == ((old self).incident_at(id) == id and (old self).is_open(id))
  claim every other: Int {
    @is_open(other) == ((old self).is_open(other) and not (succeeds and other == id))
  }

  claim identical(@complaints, old @complaints)
  claim if fails { identical(self, old self) }
  claim identical(@withdrawn, old @withdrawn)
  claim if (old self).is_well_formed() { @is_well_formed() }

  if not @complaints.has(id) and not @withdrawn.has(id) { fail Refusal.no_incident }
  if @standing(id).incident != id { fail Refusal.merged }
  if not @open.has(id) { fail Refusal.closed }
  @open.remove(id)
}

// ## The rules, for proofs

spec fn State.complaint_at(self, id: Int) -> Complaint? { @complaints.row(id)?.complaint }

pub spec fn State.incident_at(self, id: Int) -> Int? { @complaints.row(id)?.incident }

spec fn State.withdrawn_at(self, id: Int) -> Complaint? { @withdrawn.row(id)?.complaint }

spec fn State.point_at(self, id: Int) -> Point? { @complaint_at(id)?.point() }

spec fn State.is_open(self, id: Int) -> Bool { @open.row(id) is not none }

// Whether `incident` has a complaint that's within reach of this point.
spec fn State.is_near(self, incident: Int, point: Point, reach: Reach) -> Bool {
  any id: Int {
    @complaints.row(id) is some(filed)
      and filed.incident == incident
      and reach.covers(point, filed.complaint.point())
  }
}

spec fn is_placing(
  before: State,
  after: State,
  complaint: Complaint,
  id: Int,
  incident: Int,
  merged: [Int],
) -> Bool {
  before.complaint_at(id) is none and every at: Int {
    is_moved = at == id or (before.incident_at(at) is some(was) and merged.has(was))
    after.complaint_at(at) == (if at == id { some(complaint) } else { before.complaint_at(at) })
      and after.incident_at(at) == (if is_moved { some(incident) } else { before.incident_at(at) })
      and after.is_open(at) == (at == incident or (before.is_open(at) and not merged.has(at)))
  }
}

// What it means to file `complaint` as number `id` of `incident`.
spec fn is_filing(
  before: State,
  after: State,
  complaint: Complaint,
  reach: Reach,
  id: Int,
  incident: Int,
) -> Bool {
  // It's added under a new number, and the others stay as they were.
  is_added = before.complaint_at(id) is none and every at: Int {
    after.complaint_at(at) == if at == id { some(complaint) } else { before.complaint_at(at) }
  }

  // Its incident takes in those that it's near, and no others.
  is_placed = after.incident_at(id) == incident
    and (incident == id or before.is_near(incident, complaint.point(), reach))
  is_merged = every at: Int {
    if before.incident_at(at) is some(was) {
      after.incident_at(at)
        == if before.is_near(was, complaint.point(), reach) { incident } else { was }
    }
  }

  // Its incident is open, and only those that were merged into it leave the open list.
  is_listed = every at: Int {
    after.is_open(at)
      == (at == incident
        or (before.is_open(at) and not before.is_near(at, complaint.point(), reach)))
  }

  is_added and is_placed and is_merged and is_listed
}

spec fn State.are_neighbors(self, a: Int, b: Int, reach: Reach) -> Bool {
  a != b
    and @complaint_at(a) is some(first)
    and @complaint_at(b) is some(second)
    and reach.covers(first.point(), second.point())
}

// Each complaint's incident exists and hasn't been merged away, and so does each open one.
spec fn State.is_well_formed(self) -> Bool {
  every id: Int {
    (if @incident_at(id) is some(incident) { @incident_at(incident) == incident })
      and (if @is_open(id) { @incident_at(id) == id })
  }
}

spec fn State.keeps_neighbors_together(self, reach: Reach) -> Bool {
  every a: Int, b: Int {
    if @are_neighbors(a, b, reach) { @incident_at(a) == @incident_at(b) }
  }
}

spec fn State.has_neighbor(self, id: Int, reach: Reach) -> Bool {
  any other: Int {
    @incident_at(other) == @incident_at(id) and @are_neighbors(id, other, reach)
  }
}

// A complaint that shares its incident is within the gap and distance of another in it.
spec fn State.has_no_strays(self, reach: Reach) -> Bool {
  every a: Int, b: Int {
    if a != b and @incident_at(a) is some(incident) and @incident_at(b) == incident {
      @has_neighbor(a, reach)
    }
  }
}

// Whether steps within reach lead from any of an incident's complaints to any other. That's so just
// when, however it's cut in two, some step crosses the cut.
spec fn State.is_one_chain(self, incident: Int, reach: Reach) -> Bool {
  every side: List<Point> {
    if @is_cut(incident, side) { @is_crossed(incident, side, reach) }
  }
}

spec fn State.is_cut(self, incident: Int, side: [Point]) -> Bool {
  any a: Int, b: Int { @are_across(a, b, incident, side) }
}

spec fn State.is_crossed(self, incident: Int, side: [Point], reach: Reach) -> Bool {
  any a: Int, b: Int {
    @are_across(a, b, incident, side) and @are_neighbors(a, b, reach)
  }
}

spec fn State.are_across(self, a: Int, b: Int, incident: Int, side: [Point]) -> Bool {
  @incident_at(a) == incident
    and @incident_at(b) == incident
    and @is_on(a, side)
    and not @is_on(b, side)
}

spec fn State.is_on(self, id: Int, side: [Point]) -> Bool {
  @point_at(id) is some(point) and side.has(point)
}

// Whether `state` has what `outcome` confirms.
spec fn has_made(state: State, change: Change, outcome: Outcome) -> Bool {
  match change {
    :file(complaint) => outcome is :filed(filing)
      and state.complaint_at(filing.complaint) == complaint
      and state.incident_at(filing.complaint) == filing.incident
      and state.is_open(filing.incident)
    :close(id) => outcome is :closed(closed) and closed == id and not state.is_open(id)
    :withdraw(id) => outcome is :withdrew(withdrawal)
      and withdrawal.complaint == id
      and state.complaint_at(id) is none
      and state.withdrawn.row(id)?.leaving == withdrawal.leaving
    :restore(id) => outcome is :restored(filing)
      and filing.complaint == id
      and state.withdrawn.row(id) is none
      and state.incident_at(id) == filing.incident
      and state.is_open(filing.incident)
    :correct(id, correction) => outcome is :corrected(revision)
      and revision.complaint == id
      and (state.is_open(revision.incident) or not correction.regroups())
      and state.incident_at(id) == revision.incident
  }
}

spec fn State.is_grouped(self, reach: Reach) -> Bool {
  @is_well_formed()
    and @keeps_neighbors_together(reach)
    and every incident: Int { @is_one_chain(incident, reach) }
}

spec fn keeps_grouping(before: State, after: State, reach: Reach) -> Bool {
  not before.is_grouped(reach) or after.is_grouped(reach)
}

// A standing complaint in an open incident is still in an open one, unless staff asked to close
// that.
spec fn keeps_open(before: State, after: State, change: Change) -> Bool {
  every id: Int {
    if before.incident_at(id) is some(was) and before.is_open(was) {
      (change is :close(closed) and closed == was)
        or (change is :withdraw(withdrawn) and withdrawn == id)
        or (after.incident_at(id) is some(now) and after.is_open(now))
    }
  }
}

// Every complaint keeps its number. It stands or is withdrawn as it was, and says what it did,
// unless staff asked to change that.
spec fn keeps_complaints(before: State, after: State, change: Change) -> Bool {
  every id: Int {
    (if before.complaint_at(id) is some(was) {
      after.complaint_at(id) == was
        or (change == :withdraw(id) and after.withdrawn_at(id) == was)
        or (change is :correct(corrected, correction)
          and corrected == id
          and after.complaint_at(id) is some(now)
          and now.is_correction_of(was, correction))
    })
      and (if before.withdrawn_at(id) is some(was) {
        after.withdrawn.row(id) == before.withdrawn.row(id)
          or (change == :restore(id) and after.complaint_at(id) == was)
      })
  }
}

// An incident is split only if one of its own complaints is withdrawn, or given a time or position.
spec fn keeps_incidents_whole(before: State, after: State, change: Change) -> Bool {
  every a: Int, b: Int {
    if before.incident_at(a) is some(was) and before.incident_at(b) == was {
      after.incident_at(a) == after.incident_at(b)
        or (change is :withdraw(id) and before.incident_at(id) == was)
        or (change is :correct(id, correction)
          and correction.regroups()
          and before.incident_at(id) == was)
    }
  }
}

pub proof fn rules_hold_at_first(reach: Reach) { claim State {}.is_grouped(reach) }
