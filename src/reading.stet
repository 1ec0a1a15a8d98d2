// What the other modules can learn about the saved complaints.
part of incidents

// Only `State.incident` can make one, so its count is always that of its own complaints.
pub type Incident {
  pub readonly id: IncidentId,
  pub readonly is_open: Bool,
  pub readonly noises: List<(ComplaintId, Noise)>,
  pub readonly headcount: Headcount,
}

pub fn State.incident(self, id: IncidentId) -> Incident {
  claim result.id == id and result.is_open == @is_open(id)

  // It has just this incident's complaints, in order of number.
  claim is_ascending(result.noises.map(it => it.0))
  claim every at: Int {
    result.noises.map(it => it.0).has(at) == (@incident_at(at) == id)
  }

  claim every (at, noise) in result.noises { @noise_at(at) == noise }

  // A number is given exactly when three different people complained of this incident.
  claim (result.headcount is :exactly(_)) == any a: Complainant, b: Complainant, c: Complainant {
    a != b
      and a != c
      and b != c
      and @has_called(a, id)
      and @has_called(b, id)
      and @has_called(c, id)
  }

  claim if result.headcount is :exactly(count) {
    any all: Set<Complainant> {
      all.size == count and every who: Complainant { all.has(who) == @has_called(who, id) }
    }
  }

  rows = @complaints.all_with_key(it => it.incident, id).to_list()
  complainants = rows.map(((_, filed)) => filed.complaint.complainant)
  prove every who: Complainant { complainants.has(who) == @has_called(who, id) }
  Incident {
    id,
    is_open: @open.has(id),
    noises: rows.map(((at, filed)) => (at, filed.complaint.noise())),
    headcount: callers.headcount(complainants),
  }
}

pub fn State.incident_of(self, id: ComplaintId) -> IncidentId? { @complaints.get(id)?.incident }

// The incidents that were left when a complaint was withdrawn, or none if it isn't withdrawn.
pub fn State.left_by(self, id: ComplaintId) -> List<IncidentId>? { @withdrawn.get(id)?.leaving }

// What a complaint says, and the incident that it's in.
pub data Entry { noise: Noise, incident: IncidentId }

pub fn State.entry(self, id: ComplaintId) -> Entry {
  claim @noise_at(id) == result.noise and @incident_at(id) == result.incident

  @complaints.read(id, filed => Entry { noise: filed.complaint.noise(), incident: filed.incident })
    else panic("the number is that of a saved complaint")
}

// The complaints from `first` through `last`, across the city.
pub fn State.heard_between(self, first: Moment, last: Moment) -> List<ComplaintId> {
  claim every id: Int {
    result.has(id) == (@noise_at(id) is some(noise) and first <= noise.heard_at <= last)
  }

  claim is_ascending(result)

  ids = @complaints.all_by(it => it.heard_at).from(first).through(last).keys()
  prove every id: Int {
    ids.has(id)
      == (@complaints.row(id) is some(filed) and first <= filed.complaint.heard_at <= last)
  }

  ascending(ids)
}

// The complaints that name an address.
pub fn State.naming(self, address: AddressKey) -> List<ComplaintId> {
  claim every id: Int { result.has(id) == (@noise_at(id)?.address.key == address) }
  claim is_ascending(result)

  ascending(@complaints.all_with_key(it => it.address, address).keys())
}

// A proof doesn't know how an index orders its ties, so numbers are given in their own order.
fn ascending(take ids: List<Int>) -> List<Int> {
  claim is_ascending(result)
  claim every id: Int { result.has(id) == (old ids).has(id) }

  ids.sort()
  ids.dedup()
  ids
}

pub spec fn is_ascending(ids: [Int]) -> Bool { ids.strictly_sorted((a, b) => a < b) }

pub spec fn State.noise_at(self, id: Int) -> Noise? { @complaint_at(id)?.noise() }

spec fn State.has_called(self, who: Complainant, incident: Int) -> Bool {
  any id: Int {
    @incident_at(id) == incident and @complaint_at(id)?.complainant == who
  }
}
