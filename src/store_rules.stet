// The rules that the store checks on every write. Each is also proved of every change.
part of incidents

pub State is saved_state.Stored {
  fn rules(before: State, after: State, edit tx: saved_state.Tx) {
    State { complaints, withdrawn, open } = after

    are_kept = complaints.all_changes(before.complaints, (id, was, now) => {
      some(earlier) = was?.complaint else return true
      some(later) = now?.complaint else return withdrawn.get(id)?.complaint == earlier
      later == earlier or is_correction(earlier, later)
    })
      and withdrawn.all_changes(before.withdrawn, (id, was, _) => {
        was is none or was?.complaint == complaints.get(id)?.complaint
      })

    have_own_numbers = complaints.all_changes(
      before.complaints,
      (id, was, _) => was is not none or not withdrawn.has(id),
    )
      and withdrawn.all_changes(
        before.withdrawn,
        (id, was, _) => was is not none or not complaints.has(id),
      )

    // Whether a complaint was withdrawn or corrected.
    is_amended = not complaints.all_changes(before.complaints, (_, was, now) => {
      was is none or was?.complaint == now?.complaint
    })

    have_incidents = complaints.all_new_values(
      before.complaints,
      filed => filed.incident,
      incident => after.incident_of(incident) == incident,
    )

    leave_no_orphans = complaints.all_changes(before.complaints, (id, _, now) => {
      now?.incident == id or after.complaint_count(id) == 0
    })

    move_together = is_amended or complaints.all_changes(before.complaints, (_, was, now) => {
      (some(from), some(into)) = (was?.incident, now?.incident) else return true
      from == into or (after.incident_of(from) == into and after.complaint_count(from) == 0)
    })

    join_open_incidents = complaints.all_changes(before.complaints, (_, was, now) => {
      into = now?.incident else return true
      from = was?.incident else return open.has(into)
      from == into or open.has(into) or (is_amended and not before.open.has(from))
    })

    lists_incidents = open.all_changes(before.open, (id, _, _) => after.is_listed_rightly(id))
      and complaints.all_changes(before.complaints, (id, _, _) => after.is_listed_rightly(id))

    kept = tx.keeps_rule("a complaint is kept, and only a correction changes it", are_kept)
    proved require kept

    numbered = tx.keeps_rule("a number belongs to one complaint", have_own_numbers)
    proved require numbered

    tx.guard_rule("a complaint's incident exists", have_incidents)
    tx.guard_rule("only amending a complaint splits an incident", move_together)
    tx.guard_rule("an incident has the complaint with its number", leave_no_orphans)
    tx.guard_rule("an incident that gains a complaint is open", join_open_incidents)
    tx.guard_rule("only an incident can be on the open list", lists_incidents)

    // A new store is well formed, by `rules_hold_at_first`.
    if not tx.skips_proof {
      proved require if before.is_well_formed() { after.is_well_formed() }
      proved require if before.is_well_formed() { have_incidents }
      proved require if before.is_well_formed() { leave_no_orphans }
      proved require if before.is_well_formed() { move_together }
      proved require if before.is_well_formed() { join_open_incidents }
      proved require if before.is_well_formed() { lists_incidents }
    }
  }
}

fn is_correction(earlier: Complaint, later: Complaint) -> Bool {
  later.complainant == earlier.complainant and later.corrections > earlier.corrections
}

fn State.is_listed_rightly(self, id: Int) -> Bool { not @open.has(id) or @incident_of(id) == id }

// ## What the proofs of those rules need to know of a change

spec fn keeps_numbers(before: State, after: State) -> Bool {
  every id: Int {
    if after.complaint_at(id) is not none and after.withdrawn_at(id) is not none {
      before.complaint_at(id) is not none and before.withdrawn_at(id) is not none
    }
  }
}

spec fn has_amended(before: State, after: State) -> Bool {
  any id: Int {
    before.complaint_at(id) is some(was) and after.complaint_at(id) != was
  }
}

spec fn only_merges(before: State, after: State) -> Bool {
  every id: Int {
    if before.incident_at(id) is some(from)
        and after.incident_at(id) is some(into)
        and from != into {
      after.incident_at(from) == into and after.is_open(into)
    }
  }
}

spec fn keeps_status(before: State, after: State) -> Bool {
  every id: Int {
    if after.incident_at(id) is some(into) and not after.is_open(into) {
      before.incident_at(id) is some(from) and (from == into or not before.is_open(from))
    }
  }
}
