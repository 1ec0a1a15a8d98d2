// How staff mend a complaint that has been filed.
part of incidents

// ## Withdrawing

// `leaving` has what the rest of `incident` became, in order.
pub data Withdrawal { complaint: ComplaintId, incident: IncidentId, leaving: List<IncidentId> }

pub fn State.withdraw(edit self, id: ComplaintId, reach: Reach) -> Withdrawal {
  claim succeeds == ((old self).complaint_at(id) is not none)
  claim if fails { identical(self, old self) }
  claim if succeeds {
    is_division(old self, self, id, result.incident, reach)
      and are_parts(result.leaving, old self, self, result.incident)
  }

  claim if succeeds {
    is_renumbering(
      old self,
      self,
      id,
      result.incident,
      (old self).plan_division(id, result.incident, reach),
    )
  }

  claim if succeeds {
    result.complaint == id
      and (old self).withdrawn_at(id) is none
      and @withdrawn_at(id) == (old self).complaint_at(id)
      and @withdrawn.row(id)?.leaving == result.leaving
      and @withdrawn.differs_only_at(old @withdrawn, id)
  }

  claim if (old self).is_well_formed() { @is_well_formed() }
  claim keeps_grouping(old self, self, reach)
  claim @complaints.has_same_origin(old @complaints)

  Filed { complaint, incident } = @standing(id)
  leaving = @take_out(id, incident, reach)
  @withdrawn.insert(id, Withdrawn { complaint, leaving })
  Withdrawal { complaint: id, incident, leaving }
}

// Removes a complaint, and divides the rest of its incident. Returns the parts' numbers, in order.
fn State.take_out(
  edit self,
  id: ComplaintId,
  incident: IncidentId,
  reach: Reach,
) -> List<IncidentId> {
  proved require @incident_at(id) == incident
  claim is_renumbering(old self, self, id, incident, (old self).plan_division(id, incident, reach))
  claim is_division(old self, self, id, incident, reach)
    and are_parts(result, old self, self, incident)
  claim identical(@withdrawn, old @withdrawn)
  claim if (old self).is_well_formed() { @is_well_formed() }
  claim keeps_grouping(old self, self, reach)
  claim @complaints.has_same_origin(old @complaints)

  numbers = @plan_division(id, incident, reach)
  @renumber(id, incident, numbers)
  proof renumbering_divides(
    old self,
    self,
    id,
    incident,
    (old self).rest_of(id, incident),
    numbers,
    reach,
  )
  proof division_keeps_grouping(old self, self, id, incident, reach)
  ascending(numbers.values())
}

fn State.plan_division(self, id: ComplaintId, incident: IncidentId, reach: Reach) -> Numbers {
  division.divide(@rest_of(id, incident), incident, reach)
}

// The complaints of `incident` other than `id`, in order.
fn State.rest_of(self, id: ComplaintId, incident: IncidentId) -> List<Member> {
  claim is_rest_of(self, id, incident, result) and is_ascending(result.map(it => it.id))

  ids = ascending(
    @complaints.all_with_key(it => it.incident, incident).keys().filter(at => at != id)
  )
  prove every at: Int { ids.has(at) == (at != id and @incident_at(at) == incident) }
  ids.map(at => Member { id: at, point: @point_of(at) })
}

fn State.point_of(self, id: ComplaintId) -> Point {
  claim @point_at(id) == result

  @complaints.read(id, filed => filed.complaint.point()) else panic("the complaint stands")
}

fn State.renumber(edit self, id: ComplaintId, incident: IncidentId, numbers: Numbers) {
  proved require every at: Int {
    numbers.has(at) == (at != id and @incident_at(at) == incident)
  }

  claim is_renumbering(old self, self, id, incident, numbers)
  claim identical(@withdrawn, old @withdrawn)
  claim @complaints.has_same_origin(old @complaints)

  was_open = @open.has(incident)
  @complaints.remove(id)
  @open.remove(incident)
  for member, number in numbers {
    invariant every at: Int {
      is_done = numbers.has(at) and not _rest.has(at)
      @complaint_at(at) == (if at == id { none } else { (old self).complaint_at(at) })
        and @incident_at(at)
          == (if at == id {
            none
          } else if is_done {
            numbers.get(at)
          } else {
            (old self).incident_at(at)
          })
        and @is_open(at)
          == ((was_open and is_done and numbers.get(at) == at)
            or ((old self).is_open(at) and at != incident))
    }

    if number != incident {
      _ = @complaints.update(member, filed => { filed.incident = number })
    }

    if was_open and member == number { @open.put(number, Open {}) }
  }
}

// ## Restoring

pub fn State.restore(edit self, id: ComplaintId, reach: Reach) -> Filing {
  claim succeeds
    == ((old self).withdrawn_at(id) is not none and (old self).complaint_at(id) is none)
  claim if fails { identical(self, old self) }
  claim if succeeds and (old self).withdrawn_at(id) is some(complaint) {
    result == (old self).plan_filing(id, complaint, reach)
      and is_filing(old self, self, complaint, reach, id, result.incident)
  }

  claim if succeeds {
    @withdrawn.row(id) is none and @withdrawn.differs_only_at(old @withdrawn, id)
  }

  claim if (old self).is_well_formed() { @is_well_formed() }
  claim keeps_grouping(old self, self, reach)
  claim @complaints.has_same_origin(old @complaints)

  if @complaints.has(id) { fail Refusal.standing }
  Withdrawn { complaint, .. } = @withdrawn.get(id) else fail Refusal.no_complaint
  @withdrawn.remove(id)
  proof grouping_ignores_the_rest(old self, self, reach)
  @file_as(id, complaint, reach)
}

// ## Correcting

// `was` is what the complaint said before. It isn't saved. `merged` has the numbers that were given
// up, other than the complaint's own, and `leaving` has the other parts of its old incident.
pub data Revision {
  complaint: ComplaintId,
  was: Noise,
  incident: IncidentId,
  merged: List<IncidentId> = [],
  leaving: List<IncidentId> = [],
}

pub fn State.correct(edit self, id: ComplaintId, correction: Correction, reach: Reach) -> Revision {
  claim succeeds == ((old self).complaint_at(id) is not none)
  claim if fails { identical(self, old self) }
  claim identical(@withdrawn, old @withdrawn)
  claim if succeeds {
    result.complaint == id
      and (old self).noise_at(id) == result.was
      and @incident_at(id) == result.incident
      and (old self).complaint_at(id) is some(was)
      and @complaint_at(id) is some(now)
      and now.is_correction_of(was, correction)
  }

  claim every at: Int {
    if at != id { @complaint_at(at) == (old self).complaint_at(at) }
  }

  claim if not correction.regroups() {
    every at: Int {
      @incident_at(at) == (old self).incident_at(at) and @is_open(at) == (old self).is_open(at)
    }
  }

  claim if succeeds and correction.regroups() { is_move(old self, self, id, result.incident) }
  claim if succeeds
      and correction.regroups()
      and (old self).incident_at(id) is some(former)
      and @complaint_at(id) is some(now) {
    (divided, parts) = (old self).without(id, former, reach)
    is_filing(divided, self, now, reach, id, result.incident)
      and result
        == plan_move(id, result.was, former, parts, divided.shares_near(now.point(), reach))
  }

  claim if (old self).is_well_formed() { @is_well_formed() }
  claim keeps_grouping(old self, self, reach)
  claim @complaints.has_same_origin(old @complaints)

  Filed { complaint: earlier, incident: former } = @standing(id)
  (was, complaint) = (earlier.noise(), earlier.corrected(correction))
  if not correction.regroups() {
    @complaints.put(id, Filed { complaint, incident: former })
    proof grouping_ignores_the_rest(old self, self, reach)
    return Revision { complaint: id, was, incident: former }
  }

  parts = @take_out(id, former, reach)
  spec divided = self
  spec corrected = complaint
  revision = @put_back(id, was, former, parts, complaint, reach)
  proof dividing_and_filing_move(
    old self,
    divided,
    self,
    corrected,
    id,
    former,
    revision.incident,
    reach,
  )
  revision
}

// Files a complaint that was just taken out of `former`, which left `parts`.
fn State.put_back(
  edit self,
  id: ComplaintId,
  was: Noise,
  former: IncidentId,
  parts: [IncidentId],
  take complaint: Complaint,
  reach: Reach,
) -> Revision {
  claim result
    == plan_move(id, was, former, parts, (old self).shares_near((old complaint).point(), reach))
  claim result.complaint == id and result.was == was
  claim is_filing(old self, self, old complaint, reach, id, result.incident)
  claim identical(@withdrawn, old @withdrawn) and @withdrawn.row(id) is none
  claim if (old self).is_well_formed() { @is_well_formed() }
  claim keeps_grouping(old self, self, reach)
  claim @complaints.has_same_origin(old @complaints)

  nearby = @shares_near(complaint.point(), reach)
  revision = plan_move(id, was, former, parts, nearby)
  @place(
    id,
    complaint,
    revision.incident,
    nearby.map(it => it.number).filter(it => it != revision.incident),
  )
  proof filing_keeps_grouping(old self, self, old complaint, reach, id, revision.incident)
  revision
}

// How many complaints an incident brings to a group.
data Share { number: IncidentId, size: Int }

fn State.shares_near(self, point: Point, reach: Reach) -> List<Share> {
  claim result.map(it => it.number) == @incidents_near(point, reach)
  claim every share in result { share.size == @complaint_count(share.number) }

  @incidents_near(point, reach).map(number => Share { number, size: @complaint_count(number) })
}

// Numbers the group that complaint `id` makes with what's `nearby`. Its incident was `former`, the
// rest of which is now in `parts`.
fn plan_move(
  id: ComplaintId,
  was: Noise,
  former: IncidentId,
  parts: [IncidentId],
  nearby: [Share],
) -> Revision {
  claim result.complaint == id and result.was == was
  claim result.incident == id or nearby.map(it => it.number).has(result.incident)

  (is_part, is_near) = (Set.of(parts), Set.of(nearby.map(it => it.number)))
  rejoined = nearby.filter(it => is_part.has(it.number))

  // Staff have never seen the parts' own numbers, so those don't compete. The old incident's does
  // if the group has that complaint, and then all that came from it count together.
  var rivals = nearby.filter(it => not is_part.has(it.number))
  if former == id or is_near.has(former) {
    rivals.push(Share { number: former, size: 1 + rejoined.sum(it => it.size) })
  }

  lowest = min(id, rejoined.map(it => it.number).min() else id)
  incident = rivals.max_by(it => (it.size, -it.number))?.number else lowest
  Revision {
    complaint: id,
    was,
    incident,
    merged: rivals.map(it => it.number).filter(it => it != incident and it != id).sorted(),
    leaving: parts.filter(it => not is_near.has(it)),
  }
}

// ## The rules, for proofs

// What `take_out` would leave and return, for claims about the middle of a correction.
fn State.without(
  self,
  id: ComplaintId,
  incident: IncidentId,
  reach: Reach,
) -> (State, List<IncidentId>) {
  proved require @incident_at(id) == incident
  claim is_renumbering(self, result.0, id, incident, @plan_division(id, incident, reach))
  claim are_parts(result.1, self, result.0, incident)

  var rest = copy self
  parts = rest.take_out(id, incident, reach)
  (rest, parts)
}

// Whether `rest` has just the complaints of `incident` other than `id`.
spec fn is_rest_of(state: State, id: Int, incident: Int, rest: [Member]) -> Bool {
  (every it in rest {
    it.id != id and state.incident_at(it.id) == incident and state.point_at(it.id) == it.point
  })
    and every at: Int {
      if at != id and state.incident_at(at) == incident {
        any it in rest { it.id == at }
      }
    }
}

// What it means to remove complaint `id`, and put the rest of `incident` where `numbers` says.
spec fn is_renumbering(
  before: State,
  after: State,
  id: Int,
  incident: Int,
  numbers: Numbers,
) -> Bool {
  every at: Int {
    after.complaint_at(at) == (if at == id { none } else { before.complaint_at(at) })
      and after.incident_at(at)
        == (if at == id { none } else { numbers.get(at) else before.incident_at(at) })
      and after.is_open(at)
        == ((before.is_open(incident) and numbers.get(at) == at)
          or (before.is_open(at) and at != incident))
  }
}

// What it means to take complaint `id` out of `incident`.
spec fn is_division(before: State, after: State, id: Int, incident: Int, reach: Reach) -> Bool {
  // The other complaints stay as they were, and so do the other incidents.
  is_removed = before.incident_at(id) == incident and every at: Int {
    after.complaint_at(at) == (if at == id { none } else { before.complaint_at(at) })
      and (before.incident_at(at) == incident or after.incident_at(at) == before.incident_at(at))
  }

  // A part has the incident's number if it has that complaint, and otherwise its lowest's.
  is_numbered = every at: Int {
    if before.incident_at(at) == incident and after.incident_at(at) is some(part) {
      before.incident_at(part) == incident
        and after.incident_at(part) == part
        and (part == incident or (at != incident and part <= at))
    }
  }

  // The parts are the groups that the gap and distance still join.
  keeps_neighbors = every a: Int, b: Int {
    if before.incident_at(a) == incident
        and before.incident_at(b) == incident
        and after.are_neighbors(a, b, reach) {
      after.incident_at(a) == after.incident_at(b)
    }
  }

  has_no_gaps = not before.is_well_formed() or every part: Int {
    if before.incident_at(part) == incident { after.is_one_chain(part, reach) }
  }

  // The parts take the incident's place on the open list, if it had one.
  is_listed = every at: Int {
    is_part = before.incident_at(at) == incident and after.incident_at(at) == at
    after.is_open(at)
      == ((is_part and before.is_open(incident)) or (before.is_open(at) and at != incident))
  }

  is_removed and is_numbered and keeps_neighbors and has_no_gaps and is_listed
}

spec fn are_parts(parts: [Int], before: State, after: State, incident: Int) -> Bool {
  is_ascending(parts) and every at: Int {
    parts.has(at) == (before.incident_at(at) == incident and after.incident_at(at) == at)
  }
}

// What else holds once complaint `id` has been grouped afresh, and has ended in `incident`.
spec fn is_move(before: State, after: State, id: Int, incident: Int) -> Bool {
  // No incident but its old one is divided.
  keeps_others = every a: Int, b: Int {
    if before.incident_at(a) == before.incident_at(b)
        and before.incident_at(a) != before.incident_at(id) {
      after.incident_at(a) == after.incident_at(b)
    }
  }

  // Every complaint that it doesn't end up with keeps its status.
  leaves_status = every at: Int {
    if before.incident_at(at) is some(was)
        and after.incident_at(at) is some(now)
        and now != incident {
      (if before.is_open(was) { after.is_open(now) })
        and (if before.is_well_formed() and after.is_open(now) { before.is_open(was) })
    }
  }

  after.is_open(incident) and after.withdrawn.row(id) is none and keeps_others and leaves_status
}
