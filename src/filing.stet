// How a complaint is put in an incident.
part of incidents

pub type Effect = opened | joined | reopened

// `merged` has the incidents that became part of `incident`, in order.
pub data Filing {
  complaint: ComplaintId,
  incident: IncidentId,
  effect: Effect,
  merged: List<IncidentId>,
}

pub fn State.file(edit self, take complaint: Complaint, reach: Reach) -> Filing {
  claim result == (old self).plan_filing((old self).next_number(), old complaint, reach)
  claim is_filing(old self, self, old complaint, reach, result.complaint, result.incident)
  claim identical(@withdrawn, old @withdrawn) and @withdrawn.row(result.complaint) is none
  claim if (old self).is_well_formed() { @is_well_formed() }
  claim if (old self).keeps_neighbors_together(reach) { @keeps_neighbors_together(reach) }
  claim keeps_grouping(old self, self, reach)
  claim @complaints.has_same_origin(old @complaints)

  @file_as(@next_number(), complaint, reach)
}

fn State.next_number(self) -> ComplaintId { @complaints.size() + @withdrawn.size() + 1 }

// Adds a complaint to the incident that it's near, or to a new one. If it's near several, they
// become one. Either way, that incident is then open.
fn State.file_as(edit self, id: ComplaintId, take complaint: Complaint, reach: Reach) -> Filing {
  claim result == (old self).plan_filing(id, old complaint, reach)
  claim is_filing(old self, self, old complaint, reach, id, result.incident)
  claim identical(@withdrawn, old @withdrawn) and @withdrawn.row(id) is none
  claim if (old self).is_well_formed() { @is_well_formed() }
  claim if (old self).keeps_neighbors_together(reach) { @keeps_neighbors_together(reach) }
  claim keeps_grouping(old self, self, reach)
  claim @complaints.has_same_origin(old @complaints)

  filing = @plan_filing(id, complaint, reach)
  @place(id, complaint, filing.incident, filing.merged)
  proof filing_keeps_grouping(old self, self, old complaint, reach, id, filing.incident)
  filing
}

// Puts a complaint in `incident`, along with those of `merged`, and opens it.
fn State.place(
  edit self,
  id: ComplaintId,
  take complaint: Complaint,
  incident: IncidentId,
  merged: [IncidentId],
) {
  require not @withdrawn.has(id)
  claim is_placing(old self, self, old complaint, id, incident, merged)
  claim identical(@withdrawn, old @withdrawn) and @withdrawn.row(id) is none
  claim @complaints.has_same_origin(old @complaints)

  for done, other in merged {
    invariant every at: Int {
      @complaint_at(at) == (old self).complaint_at(at)
        and @incident_at(at)
          == if (old self).incident_at(at) is some(was) and merged[..done].has(was) {
            some(incident)
          } else {
            (old self).incident_at(at)
          }
    }

    invariant every at: Int {
      @is_open(at) == ((old self).is_open(at) and not merged[..done].has(at))
    }

    @merge(other, into: incident)
  }

  @complaints.insert(id, Filed { complaint, incident })
  @open.put(incident, Open {})
}

// Decides where a complaint goes.
fn State.plan_filing(self, id: ComplaintId, complaint: Complaint, reach: Reach) -> Filing {
  claim result.complaint == id
  claim if any other: Int { @is_near(other, complaint.point(), reach) } {
    @is_near(result.incident, complaint.point(), reach)
  } else {
    result.incident == result.complaint
  }

  claim every other: Int {
    result.merged.has(other)
      == (other != result.incident and @is_near(other, complaint.point(), reach))
  }

  nearby = @incidents_near(complaint.point(), reach)

  // The largest keeps its number, so that the fewest rows are rewritten.
  incident = nearby.max_by(other => (@complaint_count(other), -other)) else id
  effect: Effect = if nearby.is_empty() {
    :opened
  } else if @open.has(incident) {
    :joined
  } else {
    :reopened
  }

  Filing { complaint: id, incident, effect, merged: nearby.filter(other => other != incident) }
}

fn State.incidents_near(self, point: Point, reach: Reach) -> List<IncidentId> {
  claim is_ascending(result)
  claim every incident: Int { result.has(incident) == @is_near(incident, point, reach) }

  (first, last) = (point.heard_at - reach.gap, point.heard_at + reach.gap)
  within_gap = @complaints.all_by(it => it.heard_at).from(first).through(last).values()
  prove every id: Int {
    if @complaints.row(id) is some(filed) and reach.covers(point, filed.complaint.point()) {
      within_gap.has(filed)
    }
  }

  var found = Set<IncidentId>()
  for done, filed in within_gap {
    invariant every incident: Int {
      if found.has(incident) { @is_near(incident, point, reach) }
    }

    invariant every earlier in within_gap[..done] {
      if reach.covers(point, earlier.complaint.point()) { found.has(earlier.incident) }
    }

    if reach.links(point, filed.complaint.point()) { found.add(filed.incident) }
  }

  ascending(found.keys())
}

fn State.merge(edit self, from: IncidentId, into: IncidentId) {
  claim every id: Int {
    @complaint_at(id) == (old self).complaint_at(id)
      and @incident_at(id)
        == if (old self).incident_at(id) == from { some(into) } else { (old self).incident_at(id) }
  }

  claim every id: Int { @is_open(id) == ((old self).is_open(id) and id != from) }
  claim @complaints.has_same_origin(old @complaints)

  ids = @complaints.all_with_key(it => it.incident, from).keys()
  for done, moved in ids {
    invariant every id: Int {
      @complaint_at(id) == (old self).complaint_at(id)
        and @incident_at(id)
          == if ids[..done].has(id) { some(into) } else { (old self).incident_at(id) }
    }

    _ = @complaints.update(moved, filed => { filed.incident = into })
  }

  @open.remove(from)
}

// ## The rules, for proofs

// Whether `incident` has a complaint that's within reach of this point.
spec fn State.is_near(self, incident: Int, point: Point, reach: Reach) -> Bool {
  any id: Int {
    @complaints.row(id) is some(filed)
      and filed.incident == incident
      and reach.covers(point, filed.complaint.point())
  }
}

spec fn is_placing(
  before: State,
  after: State,
  complaint: Complaint,
  id: Int,
  incident: Int,
  merged: [Int],
) -> Bool {
  before.complaint_at(id) is none and every at: Int {
    is_moved = at == id or (before.incident_at(at) is some(was) and merged.has(was))
    after.complaint_at(at) == (if at == id { some(complaint) } else { before.complaint_at(at) })
      and after.incident_at(at) == (if is_moved { some(incident) } else { before.incident_at(at) })
      and after.is_open(at) == (at == incident or (before.is_open(at) and not merged.has(at)))
  }
}

// What it means to file `complaint` as number `id` of `incident`.
spec fn is_filing(
  before: State,
  after: State,
  complaint: Complaint,
  reach: Reach,
  id: Int,
  incident: Int,
) -> Bool {
  // It's added under a new number, and the others stay as they were.
  is_added = before.complaint_at(id) is none and every at: Int {
    after.complaint_at(at) == if at == id { some(complaint) } else { before.complaint_at(at) }
  }

  // Its incident takes in those that it's near, and no others.
  is_placed = after.incident_at(id) == incident
    and (incident == id or before.is_near(incident, complaint.point(), reach))
  is_merged = every at: Int {
    if before.incident_at(at) is some(was) {
      after.incident_at(at)
        == if before.is_near(was, complaint.point(), reach) { incident } else { was }
    }
  }

  // Its incident is open, and only those that were merged into it leave the open list.
  is_listed = every at: Int {
    after.is_open(at)
      == (at == incident
        or (before.is_open(at) and not before.is_near(at, complaint.point(), reach)))
  }

  is_added and is_placed and is_merged and is_listed
}
