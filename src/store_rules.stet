// The rules that the store checks on every write. Each is also proved of every change.
part of incidents

pub State is saved_state.Stored {
  fn rules(before: State, after: State, edit tx: saved_state.Tx) {
    State { complaints, withdrawn, open } = after

    are_kept = complaints.all_changes(before.complaints, (id, was, now) => {
      some(earlier) = was?.complaint else return true
      some(later) = now?.complaint else return withdrawn.get(id)?.complaint == earlier
      later == earlier or is_correction(earlier, later)
    })
      and withdrawn.all_changes(before.withdrawn, (id, was, _) => {
        was is none or was?.complaint == complaints.get(id)?.complaint
      })

    have_own_numbers = complaints.all_changes(
      before.complaints,
      (id, _, _) => not after.has_twice(id),
    ) and withdrawn.all_changes(before.withdrawn, (id, _, _) => not after.has_twice(id))

    // Whether a complaint was withdrawn or corrected.
    is_amended = not complaints.all_changes(before.complaints, (_, was, now) => {
      was is none or was?.complaint == now?.complaint
    })

    have_incidents = complaints.all_new_values(
      before.complaints,
      filed => filed.incident,
      incident => after.incident_of(incident) == incident,
    )

    leave_no_orphans = complaints.all_changes(before.complaints, (id, _, now) => {
      now?.incident == id or after.complaint_count(id) == 0
    })

    move_together = is_amended or complaints.all_changes(before.complaints, (_, was, now) => {
      (some(from), some(into)) = (was?.incident, now?.incident) else return true
      from == into or (after.incident_of(from) == into and after.complaint_count(from) == 0)
    })

    join_open_incidents = complaints.all_changes(before.complaints, (_, was, now) => {
      into = now?.incident else return true
      from = was?.incident else return open.has(into)
      from == into or open.has(into) or (is_amended and not before.open.has(from))
    })

    lists_incidents = open.all_changes(before.open, (id, _, _) => after.is_listed_rightly(id))
      and complaints.all_changes(before.complaints, (id, _, _) => after.is_listed_rightly(id))

    kept = tx.keeps_rule("a complaint is kept, and only a correction changes it", are_kept)
    proved require kept

    numbered = tx.keeps_rule("a number belongs to one complaint", have_own_numbers)
    proved require numbered

    tx.guard_rule("a complaint's incident exists", have_incidents)
    tx.guard_rule("only amending a complaint splits an incident", move_together)
    tx.guard_rule("an incident has the complaint with its number", leave_no_orphans)
    tx.guard_rule("an incident that gains a complaint is open", join_open_incidents)
    tx.guard_rule("only an incident can be on the open list", lists_incidents)

    // A new store is well formed, by `rules_hold_at_first`.
    if not tx.skips_proof {
      proved require if before.is_well_formed() { after.is_well_formed() }
      proved require if before.is_well_formed() {
        have_incidents
          and leave_no_orphans
          and move_together
          and join_open_incidents
          and lists_incidents
      }
    }
  }
}

fn is_correction(earlier: Complaint, later: Complaint) -> Bool {
  later.complainant == earlier.complainant and later.corrections > earlier.corrections
}

fn State.has_twice(self, id: Int) -> Bool { @complaints.has(id) and @withdrawn.has(id) }

fn State.is_listed_rightly(self, id: Int) -> Bool { not @open.has(id) or @incident_of(id) == id }
