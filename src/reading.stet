// What the other modules can learn about the saved complaints.
part of incidents

// Only `State.incident` can make one, so its count is always that of its own complaints.
pub type Incident {
  pub readonly id: IncidentId,
  pub readonly is_open: Bool,
  pub readonly noises: List<(ComplaintId, Noise)>,
  pub readonly headcount: Headcount,
}

pub fn State.incident(self, id: IncidentId) -> Incident {
  claim result.id == id and result.is_open == @is_open(id)

  // It has just this incident's complaints, in order of number.
  claim result.noises.map(it => it.0).strictly_sorted((a, b) => a < b)
  claim every at: Int {
    result.noises.map(it => it.0).has(at) == (@incident_at(at) == id)
  }

  claim every (at, noise) in result.noises { @noise_at(at) == noise }

  // A number is given exactly when three different people complained of this incident.
  claim (result.headcount is :exactly(_)) == any a: Complainant, b: Complainant, c: Complainant {
    a != b
      and a != c
      and b != c
      and @has_called(a, id)
      and @has_called(b, id)
      and @has_called(c, id)
  }

  claim if result.headcount is :exactly(count) {
    any all: Set<Complainant> {
      all.size == count and every who: Complainant { all.has(who) == @has_called(who, id) }
    }
  }

  rows = @complaints.all_with_key(it => it.incident, id).to_list()
  complainants = rows.map(((_, filed)) => filed.complaint.complainant)
  prove every who: Complainant { complainants.has(who) == @has_called(who, id) }
  Incident {
    id,
    is_open: @open.has(id),
    noises: rows.map(((at, filed)) => (at, filed.complaint.noise())),
    headcount: callers.headcount(complainants),
  }
}

pub spec fn State.noise_at(self, id: Int) -> Noise? { @complaint_at(id)?.noise() }

spec fn State.has_called(self, who: Complainant, incident: Int) -> Bool {
  any id: Int {
    @incident_at(id) == incident and @complaint_at(id)?.complainant == who
  }
}
