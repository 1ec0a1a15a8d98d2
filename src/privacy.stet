// Proves that the saved data gives away nothing about who called, but for a count of three or more.
// Nothing calls this code. When State gets a new pub method, add it here.
part of incidents

// Two states that differ, if at all, in who made the complaints.
spec fn are_alike(a: State, b: State) -> Bool {
  stand_alike(a, b) and every id: Int {
    a.withdrawn_at(id)?.noise() == b.withdrawn_at(id)?.noise()
      and a.withdrawn.row(id)?.leaving == b.withdrawn.row(id)?.leaving
  }
}

spec fn stand_alike(a: State, b: State) -> Bool {
  every id: Int {
    a.noise_at(id) == b.noise_at(id)
      and a.incident_at(id) == b.incident_at(id)
      and a.is_open(id) == b.is_open(id)
  }
}

// These are all that list, show and repeats can ask about the complaints.
pub proof fn reads_hide_callers(
  a: State,
  b: State,
  id: Int,
  address: AddressKey,
  first: Moment,
  last: Moment,
) {
  require are_alike(a, b)

  claim a.incident_of(id) == b.incident_of(id)
  claim a.left_by(id) == b.left_by(id)
  claim if a.incident_at(id) is not none { a.entry(id) == b.entry(id) }
  claim a.heard_between(first, last) == b.heard_between(first, last) by {
    are_same(a.heard_between(first, last), b.heard_between(first, last))
  }

  claim a.naming(address) == b.naming(address) by { are_same(a.naming(address), b.naming(address)) }
  claim Incident { ..a.incident(id), headcount: b.incident(id).headcount } == b.incident(id) by {
    are_same(a.incident(id).noises.map(it => it.0), b.incident(id).noises.map(it => it.0))
  }
}

// The same change, but perhaps from another caller.
spec fn are_alike_changes(x: Change, y: Change) -> Bool {
  match x {
    :file(complaint) => y is :file(other) and complaint.noise() == other.noise()
    :close(_) | :withdraw(_) | :restore(_) | :correct(_, _) => x == y
  }
}

type Answer = made(Outcome) | refused(Refusal)

fn answer(edit state: State, change: Change, reach: Reach) -> Answer {
  :made(state.apply(change, reach) catch refusal { return :refused(refusal) })
}

// A write's reply and its log lines are made from its outcome or its refusal. Those don't depend on
// who called, now or earlier, and nor does anything else that the write leaves for later reads.
pub fn writes_hide_callers(
  edit a: State,
  edit b: State,
  x: Change,
  y: Change,
  reach: Reach,
) -> ProofOnly<Bool> fails nothing {
  proved require are_alike(a, b) and are_alike_changes(x, y)
  claim result

  if x is :correct(id, correction) and correction.regroups() and a.incident_of(id) is some(former) {
    return moves_hide_callers(edit a, edit b, id, former, correction, reach)
  }

  proof if x is :file(first) and y is :file(second) { filings_agree(a, b, first, second, reach) }
  proof if x is :withdraw(id) { divisions_agree(a, b, id, reach) }
  proof if x is :restore(id) { restorations_agree(a, b, id, reach) }

  (from_a, from_b) = (answer(edit a, x, reach), answer(edit b, y, reach))
  prove if x is :file(_) { from_a == from_b }
  prove if x is :file(_) { are_alike(a, b) }
  prove if x is :close(_) { from_a == from_b }
  prove if x is :close(_) { are_alike(a, b) }
  prove if x is :withdraw(_) { from_a == from_b }
  prove if x is :withdraw(_) { are_alike(a, b) }
  prove if x is :restore(_) { from_a == from_b }
  prove if x is :restore(_) { are_alike(a, b) }
  prove if x is :correct(_, _) { from_a == from_b }
  prove if x is :correct(_, _) { are_alike(a, b) }
  proof_only(from_a == from_b and are_alike(a, b))
}

// A move is a division and then a filing, and the two states are alike after each.
fn moves_hide_callers(
  edit a: State,
  edit b: State,
  id: Int,
  former: Int,
  correction: Correction,
  reach: Reach,
) -> ProofOnly<Bool> fails nothing {
  proved require are_alike(a, b) and correction.regroups() and a.incident_at(id) == former
  claim result

  (divided_a, parts_a) = a.without(id, former, reach)
  (divided_b, parts_b) = b.without(id, former, reach)
  proof divisions_agree(a, b, id, reach)
  prove stand_alike(divided_a, divided_b)
  proof are_same(parts_a, parts_b)
  prove identical(parts_a, parts_b)

  point = (a.standing(id) catch _ { panic("it stands") }).complaint.corrected(correction).point()
  (near_a, near_b) = (divided_a.shares_near(point, reach), divided_b.shares_near(point, reach))
  proof shares_agree(divided_a, divided_b, point, reach)
  prove identical(near_a, near_b)

  change: Change = :correct(id, correction)
  (from_a, from_b) = (answer(edit a, change, reach), answer(edit b, change, reach))
  prove a.noise_at(id) == b.noise_at(id)
  prove a.point_at(id) == point and b.point_at(id) == point
  prove from_a == from_b
  proof moves_end_alike(divided_a, divided_b, a, b, id, reach)
  proof_only(from_a == from_b and are_alike(a, b))
}

proof fn filings_agree(a: State, b: State, x: Complaint, y: Complaint, reach: Reach) {
  require are_alike(a, b), x.noise() == y.noise()
  claim every id: Int {
    a.is_near(id, x.point(), reach) == b.is_near(id, y.point(), reach)
  }

  claim a.next_number() == b.next_number()
  claim a.plan_filing(a.next_number(), x, reach) == b.plan_filing(b.next_number(), y, reach)

  have_same_size(a.complaints.contents(), b.complaints.contents())
  have_same_size(a.withdrawn.contents(), b.withdrawn.contents())
  plans_agree(a, b, a.next_number(), x, y, reach)
}

proof fn restorations_agree(a: State, b: State, id: Int, reach: Reach) {
  require are_alike(a, b)
  claim if a.withdrawn_at(id) is some(x) and b.withdrawn_at(id) is some(y) {
    a.plan_filing(id, x, reach) == b.plan_filing(id, y, reach) and every other: Int {
      a.is_near(other, x.point(), reach) == b.is_near(other, y.point(), reach)
    }
  }

  if a.withdrawn_at(id) is some(x) and b.withdrawn_at(id) is some(y) {
    plans_agree(a, b, id, x, y, reach)
  }
}

proof fn plans_agree(a: State, b: State, id: Int, x: Complaint, y: Complaint, reach: Reach) {
  require stand_alike(a, b), x.noise() == y.noise()
  claim every other: Int {
    a.is_near(other, x.point(), reach) == b.is_near(other, y.point(), reach)
  }

  claim a.plan_filing(id, x, reach) == b.plan_filing(id, y, reach)

  searches_agree(a, b, x.point(), reach)
}

proof fn searches_agree(a: State, b: State, point: Point, reach: Reach) {
  require stand_alike(a, b)
  claim every id: Int { a.is_near(id, point, reach) == b.is_near(id, point, reach) }
  claim a.incidents_near(point, reach) == b.incidents_near(point, reach)
  claim every id: Int { a.complaint_count(id) == b.complaint_count(id) } by {
    have_same_size(
      a.complaints.rows_with(it => it.incident, id),
      b.complaints.rows_with(it => it.incident, id),
    )
  }

  prove every id: Int { a.point_at(id) == b.point_at(id) }
  prove every id: Int { a.is_near(id, point, reach) == b.is_near(id, point, reach) }

  are_same(a.incidents_near(point, reach), b.incidents_near(point, reach))
}

proof fn divisions_agree(a: State, b: State, id: Int, reach: Reach) {
  require stand_alike(a, b)
  claim if a.incident_at(id) is some(incident) {
    identical(a.plan_division(id, incident, reach), b.plan_division(id, incident, reach))
  }

  some(incident) = a.incident_at(id) else return
  (x, y) = (a.rest_of(id, incident), b.rest_of(id, incident))
  are_same(x.map(it => it.id), y.map(it => it.id))
}

proof fn shares_agree(a: State, b: State, point: Point, reach: Reach) {
  require stand_alike(a, b)
  claim every id: Int { a.is_near(id, point, reach) == b.is_near(id, point, reach) }
  claim identical(a.shares_near(point, reach), b.shares_near(point, reach))

  searches_agree(a, b, point, reach)
}

proof fn moves_end_alike(
  a: State,
  b: State,
  a_after: State,
  b_after: State,
  id: Int,
  reach: Reach,
) {
  require stand_alike(a, b), a_after.noise_at(id) == b_after.noise_at(id)
  require a_after.incident_at(id) is some(incident)
    and a_after.complaint_at(id) is some(x)
    and b_after.complaint_at(id) is some(y)
    and is_filing(a, a_after, x, reach, id, incident)
    and is_filing(b, b_after, y, reach, id, incident)
  claim stand_alike(a_after, b_after)

  prove every at: Int { a.point_at(at) == b.point_at(at) }
}

proof fn have_same_size<V>(a: SpecMap<Int, V>, b: SpecMap<Int, V>) {
  require every id: Int { a.has(id) == b.has(id) }
  claim a.size() == b.size()
}

proof fn are_same(a: [Int], b: [Int]) {
  require is_ascending(a), is_ascending(b), every id: Int { a.has(id) == b.has(id) }
  claim a == b

  // The same numbers have only one ascending order.
  same_members_sorted(a, b, (x, y) => x < y)
}
