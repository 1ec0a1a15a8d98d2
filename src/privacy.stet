// Proves that the saved data gives away nothing about who called, but for a count of three or more.
// Nothing calls this code. When State gets a new pub method, add it here.
part of incidents

// Two states that differ, if at all, in who made the complaints.
spec fn are_alike(a: State, b: State) -> Bool {
  every id: Int {
    a.noise_at(id) == b.noise_at(id)
      and a.incident_at(id) == b.incident_at(id)
      and a.is_open(id) == b.is_open(id)
      and a.withdrawn.row(id)?.complaint.noise() == b.withdrawn.row(id)?.complaint.noise()
      and a.withdrawn.row(id)?.leaving == b.withdrawn.row(id)?.leaving
  }
}

// These are all that list, show and repeats can ask about the complaints.
pub proof fn reads_hide_callers(
  a: State,
  b: State,
  id: Int,
  address: AddressKey,
  first: Moment,
  last: Moment,
) {
  require are_alike(a, b)

  claim a.incident_of(id) == b.incident_of(id)
  claim a.left_by(id) == b.left_by(id)
  claim if a.incident_at(id) is not none { a.entry(id) == b.entry(id) }
  claim a.heard_between(first, last) == b.heard_between(first, last) by {
    are_same(a.heard_between(first, last), b.heard_between(first, last))
  }

  claim a.naming(address) == b.naming(address) by { are_same(a.naming(address), b.naming(address)) }
  claim Incident { ..a.incident(id), headcount: b.incident(id).headcount } == b.incident(id) by {
    are_same(a.incident(id).noises.map(it => it.0), b.incident(id).noises.map(it => it.0))
  }
}

// The same change, but perhaps from another caller.
spec fn are_alike_changes(x: Change, y: Change) -> Bool {
  match x {
    :file(complaint) => y is :file(other) and complaint.noise() == other.noise()
    :close(_) | :withdraw(_) | :restore(_) | :correct(_, _) => x == y
  }
}

type Answer = made(Outcome) | refused(Refusal)

fn answer(edit state: State, change: Change, reach: Reach) -> Answer {
  :made(state.apply(change, reach) catch refusal { return :refused(refusal) })
}

// A write's reply and its log lines are made from its outcome or its refusal. Those don't depend on
// who called, now or earlier, and nor does anything else that the write leaves for later reads.
pub fn writes_hide_callers(
  edit a: State,
  edit b: State,
  x: Change,
  y: Change,
  reach: Reach,
) -> ProofOnly<Bool> fails nothing {
  proved require are_alike(a, b) and are_alike_changes(x, y)
  claim result

  if x is :file(first) and y is :file(second) {
    proof plans_agree(a, b, 0, first, second, reach)
  }

  are_equal = answer(edit a, x, reach) == answer(edit b, y, reach)
  proof_only(are_equal and are_alike(a, b))
}

proof fn plans_agree(a: State, b: State, number: Int, x: Complaint, y: Complaint, reach: Reach) {
  require are_alike(a, b), x.noise() == y.noise()
  claim every id: Int {
    a.is_near(id, x.point(), reach) == b.is_near(id, y.point(), reach)
  }

  claim a.plan_filing(number, x, reach) == b.plan_filing(number, y, reach)

  are_same(a.incidents_near(x.point(), reach), b.incidents_near(y.point(), reach))
  have_same_size(a.complaints.contents(), b.complaints.contents())
  prove every id: Int { a.complaint_count(id) == b.complaint_count(id) } by {
    have_same_size(
      a.complaints.rows_with(it => it.incident, id),
      b.complaints.rows_with(it => it.incident, id),
    )
  }
}

proof fn have_same_size(a: SpecMap<Int, Filed>, b: SpecMap<Int, Filed>) {
  require every id: Int { a.has(id) == b.has(id) }
  claim a.size() == b.size()
}

proof fn are_same(a: [Int], b: [Int]) {
  require is_ascending(a), is_ascending(b), every id: Int { a.has(id) == b.has(id) }
  claim a == b

  // The same numbers have only one ascending order.
  same_members_sorted(a, b, (x, y) => x < y)
}
