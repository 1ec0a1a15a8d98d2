// The rules that `save` claims of every change. Those of one kind of change are beside its code.
part of incidents

// ## What every change keeps

// Whether `state` has what `outcome` confirms.
spec fn has_made(state: State, change: Change, outcome: Outcome) -> Bool {
  match change {
    :file(complaint) => outcome is :filed(filing)
      and state.complaint_at(filing.complaint) == complaint
      and state.incident_at(filing.complaint) == filing.incident
      and state.is_open(filing.incident)
    :close(id) => outcome is :closed(closed) and closed == id and not state.is_open(id)
    :withdraw(id) => outcome is :withdrew(withdrawal)
      and withdrawal.complaint == id
      and state.complaint_at(id) is none
      and state.withdrawn.row(id)?.leaving == withdrawal.leaving
    :restore(id) => outcome is :restored(filing)
      and filing.complaint == id
      and state.withdrawn.row(id) is none
      and state.incident_at(id) == filing.incident
      and state.is_open(filing.incident)
    :correct(id, correction) => outcome is :corrected(revision)
      and revision.complaint == id
      and (state.is_open(revision.incident) or not correction.regroups())
      and state.incident_at(id) == revision.incident
  }
}

spec fn keeps_grouping(before: State, after: State, reach: Reach) -> Bool {
  not before.is_grouped(reach) or after.is_grouped(reach)
}

// A standing complaint in an open incident is still in an open one, unless staff asked to close
// that.
spec fn keeps_open(before: State, after: State, change: Change) -> Bool {
  every id: Int {
    if before.incident_at(id) is some(was) and before.is_open(was) {
      (change is :close(closed) and closed == was)
        or (change is :withdraw(withdrawn) and withdrawn == id)
        or (after.incident_at(id) is some(now) and after.is_open(now))
    }
  }
}

// Every complaint keeps its number. It stands or is withdrawn as it was, and says what it did,
// unless staff asked to change that.
spec fn keeps_complaints(before: State, after: State, change: Change) -> Bool {
  every id: Int {
    (if before.complaint_at(id) is some(was) {
      after.complaint_at(id) == was
        or (change == :withdraw(id) and after.withdrawn_at(id) == was)
        or (change is :correct(corrected, correction)
          and corrected == id
          and after.complaint_at(id) is some(now)
          and now.is_correction_of(was, correction))
    })
      and (if before.withdrawn_at(id) is some(was) {
        after.withdrawn.row(id) == before.withdrawn.row(id)
          or (change == :restore(id) and after.complaint_at(id) == was)
      })
  }
}

// An incident is split only if one of its own complaints is withdrawn, or given a time or position.
spec fn keeps_incidents_whole(before: State, after: State, change: Change) -> Bool {
  every a: Int, b: Int {
    if before.incident_at(a) is some(was) and before.incident_at(b) == was {
      after.incident_at(a) == after.incident_at(b)
        or (change is :withdraw(id) and before.incident_at(id) == was)
        or (change is :correct(id, correction)
          and correction.regroups()
          and before.incident_at(id) == was)
    }
  }
}

// ## What it means to be grouped

spec fn State.is_grouped(self, reach: Reach) -> Bool {
  @is_well_formed()
    and @keeps_neighbors_together(reach)
    and every incident: Int { @is_one_chain(incident, reach) }
}

pub proof fn rules_hold_at_first(reach: Reach) { claim State {}.is_grouped(reach) }

spec fn State.are_neighbors(self, a: Int, b: Int, reach: Reach) -> Bool {
  a != b
    and @complaint_at(a) is some(first)
    and @complaint_at(b) is some(second)
    and reach.covers(first.point(), second.point())
}

// Each complaint's incident exists and hasn't been merged away, and so does each open one.
spec fn State.is_well_formed(self) -> Bool {
  every id: Int {
    (if @incident_at(id) is some(incident) { @incident_at(incident) == incident })
      and (if @is_open(id) { @incident_at(id) == id })
  }
}

spec fn State.keeps_neighbors_together(self, reach: Reach) -> Bool {
  every a: Int, b: Int {
    if @are_neighbors(a, b, reach) { @incident_at(a) == @incident_at(b) }
  }
}

// Whether steps within reach lead from any of an incident's complaints to any other. That's so just
// when, however it's cut in two, some step crosses the cut.
spec fn State.is_one_chain(self, incident: Int, reach: Reach) -> Bool {
  every side: List<Point> {
    if @is_cut(incident, side) { @is_crossed(incident, side, reach) }
  }
}

spec fn State.is_cut(self, incident: Int, side: [Point]) -> Bool {
  any a: Int, b: Int { @are_across(a, b, incident, side) }
}

spec fn State.is_crossed(self, incident: Int, side: [Point], reach: Reach) -> Bool {
  any a: Int, b: Int {
    @are_across(a, b, incident, side) and @are_neighbors(a, b, reach)
  }
}

spec fn State.are_across(self, a: Int, b: Int, incident: Int, side: [Point]) -> Bool {
  @incident_at(a) == incident
    and @incident_at(b) == incident
    and @is_on(a, side)
    and not @is_on(b, side)
}

spec fn State.is_on(self, id: Int, side: [Point]) -> Bool {
  @point_at(id) is some(point) and side.has(point)
}

// ## How the rules read the tables

spec fn State.complaint_at(self, id: Int) -> Complaint? { @complaints.row(id)?.complaint }

pub spec fn State.incident_at(self, id: Int) -> Int? { @complaints.row(id)?.incident }

spec fn State.withdrawn_at(self, id: Int) -> Complaint? { @withdrawn.row(id)?.complaint }

spec fn State.point_at(self, id: Int) -> Point? { @complaint_at(id)?.point() }

spec fn State.is_open(self, id: Int) -> Bool { @open.row(id) is not none }
