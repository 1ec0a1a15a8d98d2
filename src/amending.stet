// How staff mend a complaint that has been filed.
part of incidents

// ## Withdrawing

// `leaving` has what the rest of `incident` became, in order.
pub data Withdrawal { complaint: ComplaintId, incident: IncidentId, leaving: List<IncidentId> }

pub fn State.withdraw(edit self, id: ComplaintId, reach: Reach) -> Withdrawal {
  Filed { complaint, incident } = @standing(id)
  leaving = @take_out(id, incident, reach)
  @withdrawn.insert(id, Withdrawn { complaint, leaving })
  Withdrawal { complaint: id, incident, leaving }
}

// Removes a complaint, and divides the rest of its incident. Returns the parts' numbers, in order.
fn State.take_out(
  edit self,
  id: ComplaintId,
  incident: IncidentId,
  reach: Reach,
) -> List<IncidentId> {
  numbers = division.divide(@members(incident).filter(it => it.id != id), incident, reach)
  was_open = @open.has(incident)
  @complaints.remove(id)
  @open.remove(incident)
  for member, number in numbers {
    if number != incident {
      _ = @complaints.update(member, filed => { filed.incident = number })
    }

    if was_open and member == number { @open.put(number, Open {}) }
  }

  ascending(numbers.values())
}

fn State.members(self, incident: IncidentId) -> List<Member> {
  ids = ascending(@complaints.all_with_key(it => it.incident, incident).keys())
  ids.map(id => {
    point = @complaints.read(id, filed => filed.complaint.point()) else panic("it's in the index")
    Member { id, point }
  })
}

// ## Restoring

pub fn State.restore(edit self, id: ComplaintId, reach: Reach) -> Filing {
  if @complaints.has(id) { fail Refusal.standing }
  Withdrawn { complaint, .. } = @withdrawn.get(id) else fail Refusal.missing
  @withdrawn.remove(id)
  @file_as(id, complaint, reach)
}

// ## Correcting

// `was` is what the complaint said before. It isn't saved. `merged` has the numbers that were given
// up, other than the complaint's own, and `leaving` has the other parts of its old incident.
pub data Revision {
  complaint: ComplaintId,
  was: Noise,
  incident: IncidentId,
  merged: List<IncidentId> = [],
  leaving: List<IncidentId> = [],
}

pub fn State.correct(edit self, id: ComplaintId, correction: Correction, reach: Reach) -> Revision {
  Filed { complaint: earlier, incident: former } = @standing(id)
  (was, complaint) = (earlier.noise(), earlier.corrected(correction))
  if not correction.regroups() {
    @complaints.put(id, Filed { complaint, incident: former })
    return Revision { complaint: id, was, incident: former }
  }

  parts = @take_out(id, former, reach)
  nearby = @incidents_near(complaint.point(), reach)
  shares = nearby.map(number => Share { number, size: @complaint_count(number) })
  revision = plan_move(id, was, former, parts, shares)
  @place(id, complaint, revision.incident, nearby.filter(other => other != revision.incident))
  revision
}

// How many complaints an incident brings to a group.
data Share { number: IncidentId, size: Int }

// Numbers the group that complaint `id` makes with what's `nearby`. Its incident was `former`, the
// rest of which is now in `parts`.
fn plan_move(
  id: ComplaintId,
  was: Noise,
  former: IncidentId,
  parts: [IncidentId],
  nearby: [Share],
) -> Revision {
  (is_part, is_near) = (Set.of(parts), Set.of(nearby.map(it => it.number)))
  rejoined = nearby.filter(it => is_part.has(it.number))

  // Staff have never seen the parts' own numbers, so those don't compete. The old incident's does
  // if the group has that complaint, and then all that came from it count together.
  var rivals = nearby.filter(it => not is_part.has(it.number))
  if former == id or is_near.has(former) {
    rivals.push(Share { number: former, size: 1 + rejoined.sum(it => it.size) })
  }

  lowest = min(id, rejoined.map(it => it.number).min() else id)
  incident = rivals.max_by(it => (it.size, -it.number))?.number else lowest
  Revision {
    complaint: id,
    was,
    incident,
    merged: rivals.map(it => it.number).filter(it => it != incident and it != id).sorted(),
    leaving: parts.filter(it => not is_near.has(it)),
  }
}
