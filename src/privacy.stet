// Proves that the saved data gives away nothing about who called, but for a count of three or more.
// Nothing calls this code. When State gets a new pub method, add it here.
part of incidents

// Two states that differ, if at all, in who made the complaints.
spec fn are_alike(a: State, b: State) -> Bool {
  every id: Int {
    a.noise_at(id) == b.noise_at(id)
      and a.incident_at(id) == b.incident_at(id)
      and a.is_open(id) == b.is_open(id)
  }
}

// These are all that list, show and repeats can ask about the complaints.
pub proof fn reads_hide_callers(
  a: State,
  b: State,
  id: Int,
  address: AddressKey,
  first: Moment,
  last: Moment,
) {
  require are_alike(a, b)

  claim a.incident_of(id) == b.incident_of(id)
  claim if a.incident_at(id) is not none { a.entry(id) == b.entry(id) }
  claim a.heard_between(first, last) == b.heard_between(first, last) by {
    are_same(a.heard_between(first, last), b.heard_between(first, last))
  }

  claim a.naming(address) == b.naming(address) by { are_same(a.naming(address), b.naming(address)) }
  claim a.naming_since(address, first) == b.naming_since(address, first) by {
    are_same(a.naming_since(address, first), b.naming_since(address, first))
  }

  claim Incident { ..a.incident(id), headcount: b.incident(id).headcount } == b.incident(id) by {
    are_same(a.incident(id).noises.map(it => it.0), b.incident(id).noises.map(it => it.0))
  }
}

proof fn are_same(a: [Int], b: [Int]) {
  require is_ascending(a), is_ascending(b), every id: Int { a.has(id) == b.has(id) }
  claim a == b

  same_members_sorted(a, b, (x, y) => x < y)
}
