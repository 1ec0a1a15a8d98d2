// How staff mend a complaint that has been filed.
part of incidents

// ## Withdrawing

// `leaving` has what the rest of `incident` became, in order.
pub data Withdrawal { complaint: ComplaintId, incident: IncidentId, leaving: List<IncidentId> }

pub fn State.withdraw(edit self, id: ComplaintId, reach: Reach) -> Withdrawal {
  Filed { complaint, incident } = @standing(id)
  leaving = @take_out(id, incident, reach)
  @withdrawn.insert(id, Withdrawn { complaint, leaving })
  Withdrawal { complaint: id, incident, leaving }
}

// Removes a complaint, and divides the rest of its incident. Returns the parts' numbers, in order.
fn State.take_out(
  edit self,
  id: ComplaintId,
  incident: IncidentId,
  reach: Reach,
) -> List<IncidentId> {
  numbers = division.divide(@members(incident).filter(it => it.id != id), incident, reach)
  was_open = @open.has(incident)
  @complaints.remove(id)
  @open.remove(incident)
  for member, number in numbers {
    if number != incident {
      _ = @complaints.update(member, filed => { filed.incident = number })
    }

    if was_open and member == number { @open.put(number, Open {}) }
  }

  ascending(numbers.values())
}

fn State.members(self, incident: IncidentId) -> List<Member> {
  ids = ascending(@complaints.all_with_key(it => it.incident, incident).keys())
  ids.map(id => {
    point = @complaints.read(id, filed => filed.complaint.point()) else panic("it's in the index")
    Member { id, point }
  })
}

// ## Restoring

pub fn State.restore(edit self, id: ComplaintId, reach: Reach) -> Filing {
  if @complaints.has(id) { fail Refusal.standing }
  Withdrawn { complaint, .. } = @withdrawn.get(id) else fail Refusal.missing
  @withdrawn.remove(id)
  @file_as(id, complaint, reach)
}

// ## Correcting

// `was` is what the complaint said before. It isn't saved.
pub data Revision { complaint: ComplaintId, was: Noise, incident: IncidentId }

pub fn State.correct(edit self, id: ComplaintId, correction: Correction) -> Revision {
  Filed { complaint, incident } = @standing(id)
  @complaints.put(id, Filed { complaint: complaint.corrected(correction), incident })
  Revision { complaint: id, was: complaint.noise(), incident }
}
