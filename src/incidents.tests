import random
import ./model { Grouping }
import ./samples { complaint, filed_in_order, reach }

// Files the complaints in order, and returns the incident that each ends up in.
fn grouped(complaints: [Complaint]) -> List<IncidentId> {
  var state = State()
  ids = complaints.map(it => state.file(it, reach).complaint)
  ids.map(id => state.incident_of(id) else panic("a complaint was lost"))
}

test "a complaint joins an incident up to exactly the gap before or after it" {
  expect grouped([complaint(0m, 0), complaint(each(-30m, 0m, 30m), 0)]) == [1, 1]
  expect grouped([complaint(0m, 0), complaint(each(-30m - 1us, 30m + 1us), 0)]) == [1, 2]
  expect grouped([complaint(999us, 0), complaint(each(-30m, 30m) + 999us, 0)]) == [1, 1]
}

test "the gap and the distance have to be met by the same complaint" {
  expect grouped([complaint(0m, 0), complaint(30m, 2), complaint(60m, -1)]) == [1, 1, 3]
}

test "an incident grows along a chain of complaints" {
  expect grouped([complaint(0m, 0), complaint(30m, 2), complaint(60m, 4), complaint(60m, 7)])
    == [1, 1, 1, 4]
}

test "a complaint between incidents merges them into the largest, or the oldest of those" {
  expect grouped([complaint(0m, 0), complaint(0m, 4), complaint(0m, 2)]) == [1, 1, 1]

  var state =
    filed_in_order([complaint(0m, 0), complaint(0m, 4), complaint(0m, 5), complaint(60m, 2)])
  expect state.file(complaint(30m, 2), reach)
    == Filing { complaint: 5, incident: 2, effect: :joined, merged: [1, 4] }
  expect state.complaint_count(2) == 5
}

test "only an open incident can be closed, and only by its own number" {
  var state = filed_in_order([complaint(0m, 0), complaint(0m, 4), complaint(0m, 2)])
  expect state.close(4) fails :no_incident
  expect state.close(each(2, 3)) fails :merged
  state.close(1)
  expect state.close(1) fails :closed
}

test "a complaint reopens the closed incident that it belongs to, and no other" {
  var state = filed_in_order([complaint(0m, 0), complaint(0m, 9)])
  for id in [1, 2] { state.close(id) }

  expect state.file(complaint(10m, 0), reach) is Filing { incident: 1, effect: :reopened, .. }
  expect state.open.all().keys() == [1]
}

test "a merge leaves one open incident, whichever of them were closed" {
  var state = filed_in_order([complaint(0m, 0), complaint(0m, 4)])
  for id in [1, 2] {
    if each(true, false) { state.close(id) }
  }

  _ = state.file(complaint(0m, 2), reach)
  expect state.open.all().keys() == [1]
}

type Step = Int where 0 <= it <= 12
data Spot { quarter_hour: Step, block: Step }

// The model: whether each spot can be reached from the first by hops of two steps or less.
fn reachable(spots: [Spot], first: Int) -> List<Bool> {
  var reached = List.filled_by(spots.size, at => at == first), waiting: List<Int> = [first]
  while waiting.pop() is some(from) {
    for to, spot in spots {
      is_close = (spot.quarter_hour - spots[from].quarter_hour).abs() <= 2
        and (spot.block - spots[from].block).abs() <= 2
      if is_close and not reached[to] {
        reached[to] = true
        waiting.push(to)
      }
    }
  }

  reached
}

test "in any order, complaints share an incident exactly when a chain links them" (
  spots: List<Spot>,
) {
  incidents = grouped(spots.map(spot => complaint(15m * spot.quarter_hour, spot.block)))
  for at, incident in incidents {
    expect incidents.map(other => other == incident) == reachable(spots, at)
  }
}

// ## Withdrawing

// The incident of each of the first `count` complaints, with 0 for one that doesn't stand.
fn State.grouping(self, count: Int) -> List<IncidentId> {
  List.filled_by(count, at => @incident_of(at + 1) else 0)
}

test "a withdrawal divides an incident, and each part is open or closed as that was" {
  var state = filed_in_order([2, 4, 0, 6, 20].map(block => complaint(0m, block)))
  is_open = each(true, false)
  if not is_open { state.close(1) }

  expect state.withdraw(1, reach) == Withdrawal { complaint: 1, incident: 1, leaving: [2, 3] }
  expect state.grouping(5) == [0, 2, 3, 2, 5]
  expect state.open.all().keys() == [2, 3, 5].filter(id => is_open or id == 5)
}

test "the part that has an incident's own complaint keeps its number, though it isn't the lowest" {
  var state = filed_in_order([0, 4, 4, 2, 6].map(block => complaint(0m, block)))
  expect state.withdraw(5, reach).leaving == [2]
  expect state.grouping(5) == [2, 2, 2, 2, 0]
}

test "today's gap and distance divide the complaint's incident, and neither divide nor merge others" {
  var state = filed_in_order([0, 2, 4, 9, 11].map(block => complaint(0m, block)))
  if each(true, false) {
    expect state.withdraw(3, Reach { ..reach, distance: 10 }).leaving == [1, 2]
    expect state.grouping(5) == [1, 2, 0, 4, 4]
  } else {
    expect state.withdraw(2, Reach { ..reach, distance: 1_000 }).leaving == [1]
    expect state.grouping(5) == [1, 0, 1, 4, 4]
  }
}

test "a complaint that's restored under a lower number doesn't take over the incident that it joins" {
  var state = filed_in_order([2, 0, 4, 5].map(block => complaint(0m, block)))
  _ = state.withdraw(1, reach)
  expect state.restore(1, reach)
    == Filing { complaint: 1, incident: 3, effect: :joined, merged: [2] }
  expect state.restore(1, reach) fails :standing
  expect state.restore(each(0, 5), reach) fails :no_complaint
}

// ## Correcting

fn State.move_to(edit self, id: ComplaintId, block: Int, today: Reach = reach) -> Revision {
  @correct(id, Correction { position: complaint(0m, block).position }, today)
}

test "all that an old incident gives a group count toward its number, even across a split" {
  // Incident 1 is a row from block 0 to block 4, and incident 4 is out of its reach in time.
  var state =
    filed_in_order([0, 2, 4].map(block => complaint(0m, block)) + List.filled(3, complaint(60m, 2)))
  revision = state.correct(2, Correction { heard_at: samples.midnight() + 30m }, reach)
  expect revision.incident == 1 and revision.merged == [4] and revision.leaving.is_empty()
}

test "a part of the old incident has no number to keep or give up, however large it is" {
  var state = filed_in_order([0, 2, 4, 4, 4, 8].map(block => complaint(0m, block)))
  revision = state.move_to(2, 6)
  expect revision.incident == 6 and revision.merged.is_empty() and revision.leaving == [1]
  expect state.grouping(6) == [1, 6, 6, 6, 6, 6]
}

test "a group with no incident's number takes that of its lowest complaint" {
  var state = filed_in_order([0, 2, 4].map(block => complaint(0m, block)))
  expect state.move_to(2, 6).incident == 2
  expect state.grouping(3) == [1, 2, 2]

  // Here the one in the middle is complaint 3, since 2 was moved to the end of the row.
  state = filed_in_order([0, 2, 2].map(block => complaint(0m, block)))
  _ = state.move_to(2, 4)
  expect state.move_to(3, 6).incident == 2
  expect state.grouping(3) == [1, 2, 2]
}

test "the old incident's number is given up to a larger one, and is reported unless it's N" {
  var state = filed_in_order([0, 0, 4, 4, 4].map(block => complaint(0m, block)))
  id = each(1, 2)
  revision = state.move_to(id, 2)
  expect revision.incident == 3 and revision.merged == [1].filter(it => it != id)
}

test "with a new distance, a position that's given again regroups, and an address or kind doesn't" {
  var state = filed_in_order([0, 2, 4, 9, 11].map(block => complaint(0m, block)))
  short = Reach { ..reach, distance: 10 }
  state.close(1)
  _ = state.correct(2, Correction { address: complaint(0m, 0).address, kind: :party }, short)
  expect state.grouping(5) == [1, 1, 1, 4, 4] and state.open.all().keys() == [4]

  expect state.move_to(2, 2, short).leaving == [1, 3]
  expect state.grouping(5) == [1, 2, 3, 4, 4] and state.open.all().keys() == [2, 4]
}

// ## Any series of changes

type Near = Int where 0 <= it <= 3

// A complaint is picked from those that have been filed.
type Action =
  | file(Spot)
  | close(Step)
  | withdraw(Step)
  | restore(Step)
  | move(Step, Spot)
  | set_reach(Near, Near)

fn Spot.complaint(self) -> Complaint { complaint(15m * @quarter_hour, @block) }

fn Spot.modeled(self) -> model.Spot { model.Spot { time: @quarter_hour, block: @block } }

// The program and the model, side by side. `spots` has every complaint, as it now reads.
data Office {
  state: State = State(),
  model: Grouping = Grouping {},
  spots: List<Spot> = [],
  steps: model.Spot = model.Spot { time: 2, block: 2 },
}

// Makes a change, which the store's rules have to accept.
fn Office.make(edit self, change: Change) -> Outcome {
  var tx = saved_state.fake_tx("", samples.midnight())
  before = copy @state
  outcome = @state.apply(change, Reach { gap: 15m * @steps.time, distance: 60 * @steps.block })
  saved_state.run_rules(before, @state, edit tx)
  expect tx.broken_rule is none
  outcome
}

fn Office.expect_filed(edit self, id: Int) -> Filing {
  before = copy @model
  merged = @model.regroup(id, @spots[id - 1].modeled(), @steps).merged
  incident = @model.incidents[id]
  effect: Effect = if incident == id {
    :opened
  } else if before.open.has(incident) {
    :joined
  } else {
    :reopened
  }

  Filing { complaint: id, incident, effect, merged }
}

fn Office.act(edit self, action: Action) {
  id = match action {
    :close(pick) | :withdraw(pick) | :restore(pick) | :move(pick, _) => 1 + pick % @spots.size
    :file(_) | :set_reach(_, _) => @spots.size + 1
  }

  former = copy @model.incidents.get(id)
  match (action, former) {
    (:set_reach(time, block), _) => @steps = model.Spot { time, block }
    (:file(spot), _) => {
      @spots.push(spot)
      expect @make(:file(spot.complaint())) == :filed(@expect_filed(id))
    }
    (:restore(_), none) => { expect @make(:restore(id)) == :restored(@expect_filed(id)) }
    (:restore(_), some(_)) => { expect @make(:restore(id)) fails :standing }
    (_, none) => {
      for change in [Change.close(id), :withdraw(id), :correct(id, Correction { kind: :party })] {
        expect @make(change) fails :withdrawn
      }
    }
    (:close(_), some(incident)) => {
      if @model.open.has(incident) { _ = @make(:close(incident)) }
      @model.open.retain(other => other != incident)
    }
    (:withdraw(_), some(incident)) => {
      leaving = @model.regroup(id, none, @steps).leaving
      expect @make(:withdraw(id)) == :withdrew(Withdrawal { complaint: id, incident, leaving })
    }
    (:move(_, spot), some(_)) => {
      @spots[id - 1] = spot
      model.Regrouped { merged, leaving } = @model.regroup(id, spot.modeled(), @steps)
      (was, incident) = (@state.entry(id).noise, @model.incidents[id])
      Point { heard_at, position } = spot.complaint().point()
      expect @make(:correct(id, Correction { heard_at, position }))
        == :corrected(Revision { complaint: id, was, incident, merged, leaving })
    }
  }

  expect @state.grouping(@spots.size)
    == List.filled_by(@spots.size, at => @model.incidents.get(at + 1) else 0)
  expect @state.open.all().keys() == @model.open.keys().sorted()
}

// Compares the incidents with those of a new server that's given only the standing complaints.
fn Office.expect_as_if_filed(self) {
  ids = @model.spots.keys()
  fresh = grouped(ids.map(id => @spots[id - 1].complaint()))
  actual = ids.map(id => @state.incident_of(id))
  expect actual.map(it => actual.find(it)) == fresh.map(it => fresh.find(it))
}

type Actions = List<Action> where it.size <= 40

test "any series of changes gives the model's numbers, outcomes and open list" (
  first: Spot,
  actions: Actions,
) {
  var office = Office {}
  office.act(:file(first))
  for action in actions { office.act(action) }
}

// Generated series are mostly sparse, so these are dense enough for incidents to split and merge.
test "so do busy ones, which group as if only what stands was filed until the reach changes" {
  set_time_limit(120s)
  var rng = random.new(each(0..200)), office = Office {}
  for turn in 0..70 {
    pick = Step(rng.below(13))
    spot = Spot { quarter_hour: Step(rng.below(5)), block: Step(rng.below(13)) }
    action: Action = match if turn < 10 {
      0
    } else {
      1 + rng.below(if turn < 40 { 6 } else { 7 })
    } {
      0 => :file(spot)
      1 => :close(pick)
      2 => :withdraw(pick)
      3 | 4 => :restore(pick)
      5 | 6 => :move(pick, spot)
      else => :set_reach(Near(rng.below(4)), Near(rng.below(4)))
    }

    office.act(action)
    if turn < 40 { office.expect_as_if_filed() }
  }
}

// ## The store's rules

// The rule that the store would refuse a change for. Incident 1 has complaints 1 and 2, incident 3
// has 3, incident 4 has 4 and is closed, and 5 is withdrawn.
fn rule_broken_by(change: fn(edit State) fails Refusal) -> Text? {
  var before =
    filed_in_order([complaint(0m, 0), complaint(0m, 1), complaint(0m, 4), complaint(0m, 9)])
  before.close(4)
  _ = before.withdraw(before.file(complaint(0m, 6), reach).complaint, reach)
  var after = copy before, tx = saved_state.fake_tx("", samples.midnight())
  change(edit after)
  saved_state.run_rules(before, after, edit tx)
  tx.broken_rule.map(rule => "{rule}")
}

fn State.move(edit self, id: ComplaintId, into: IncidentId) {
  _ = @complaints.update(id, filed => { filed.incident = into })
}

test "the store accepts a close, and a complaint that opens, joins, merges or reopens" {
  expect rule_broken_by((edit state) => state.close(1)) is none
  block = each(20, 0, 2, 9, 6)
  expect rule_broken_by((edit state) => { _ = state.file(complaint(0m, block), reach) }) is none
}

test "the store accepts any move, even one that changes only how an incident is divided" {
  (id, block) = (each(1..=4), each(0..=11))
  today = each(reach, Reach { ..reach, distance: 10 })
  expect rule_broken_by((edit state) => { _ = state.move_to(id, block, today) }) is none
}

test "the store accepts a correction, but not of the caller" {
  correction = Correction { kind: :party }
  expect rule_broken_by((edit state) => { _ = state.correct(2, correction, reach) }) is none
  other = Filed { complaint: complaint(0m, 1, caller: 1).corrected(correction), incident: 1 }
  expect rule_broken_by((edit state) => state.complaints.put(2, other))
    == "a complaint is kept, and only a correction changes it"
}

test "the store refuses to remove a complaint, or to change one without marking it" {
  rule = "a complaint is kept, and only a correction changes it"
  expect rule_broken_by((edit state) => state.complaints.remove(2)) == rule
  other = Filed { complaint: each(complaint(1m, 1), complaint(0m, 1, caller: 1)), incident: 1 }
  expect rule_broken_by((edit state) => state.complaints.put(2, other)) == rule
}

test "the store refuses to change or remove a withdrawn complaint, even as it's restored" {
  rule = "a complaint is kept, and only a correction changes it"
  other = complaint(0m, 6, caller: 1)
  expect rule_broken_by((edit state) => state.withdrawn.remove(5)) == rule
  expect rule_broken_by((edit state) => state.withdrawn.put(5, Withdrawn {
    complaint: other,
    leaving: [],
  })) == rule

  expect rule_broken_by((edit state) => {
    state.withdrawn.remove(5)
    _ = state.file_as(5, other, reach)
  }) == rule
}

test "the store accepts a restoration, and any withdrawal" {
  expect rule_broken_by((edit state) => { _ = state.restore(5, reach) }) is none
  id = each(1..=4)
  expect rule_broken_by((edit state) => { _ = state.withdraw(id, reach) }) is none
}

test "the store refuses to change a complaint as it's withdrawn, or to give its number to another" {
  other = Withdrawn { complaint: complaint(0m, 1, caller: 1), leaving: [] }
  expect rule_broken_by((edit state) => {
    state.complaints.remove(2)
    state.withdrawn.insert(2, other)
  }) == "a complaint is kept, and only a correction changes it"

  expect rule_broken_by((edit state) => state.withdrawn.insert(2, other))
    == "a number belongs to one complaint"
}

test "the store refuses a withdrawal that leaves the rest with its number, or closes them" {
  (into, rule) = each(
    (1, "an incident has the complaint with its number"),
    (2, "an incident that gains a complaint is open"),
  )
  expect rule_broken_by((edit state) => {
    _ = state.withdraw(1, reach)
    state.move(2, into)
    state.open.remove(2)
  }) == rule
}

test "the store refuses a complaint in an incident that doesn't exist" {
  stray = Filed { complaint: complaint(0m, 0), incident: each(2, 9) }
  expect rule_broken_by((edit state) => state.complaints.insert(6, stray))
    == "a complaint's incident exists"
}

test "the store refuses to split an incident if no complaint is amended" {
  (id, into) = each((2, 2), (2, 3), (1, 3))
  expect rule_broken_by((edit state) => state.move(id, into))
    == "only amending a complaint splits an incident"
}

test "the store refuses to hide a complaint in a closed incident" {
  rule = "an incident that gains a complaint is open"
  expect rule_broken_by((edit state) => state.merge(3, into: 4)) == rule
  late = Filed { complaint: complaint(0m, 9), incident: 4 }
  expect rule_broken_by((edit state) => state.complaints.insert(6, late)) == rule
}

test "the store refuses to list what isn't an incident" {
  rule = "only an incident can be on the open list"
  id = each(2, 9)
  expect rule_broken_by((edit state) => state.open.put(id, Open {})) == rule
  expect rule_broken_by((edit state) => state.move(3, into: 1)) == rule
}
