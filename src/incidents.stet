// The saved complaints, and how they're grouped into incidents. Only this module can change them.
// This file has the tables, and `save`, which every change goes through. The rest is in its parts:
// - filing, closing and amending make the changes, and reading answers questions.
// - change_rules and store_rules have what every change has to keep.
// - grouping_proofs and privacy have the longer proofs.
part amending, change_rules, closing, filing, grouping_proofs, privacy, reading, store_rules

import server/rules
import server/saved_state
import server/store
import ./addresses { AddressKey }
import ./callers { Complainant, Headcount }
import ./complaints { Complaint, Correction, Noise, Point, Reach }
import ./division { Member, Numbers }
import ./refusal { Refusal }

// Complaints are numbered from 1, in the order that they arrive.
pub type ComplaintId = Int

// An incident has the number of one of its complaints, at first the one that opened it. So when
// it's merged into another, its number still leads there, by way of that complaint.
pub type IncidentId = Int

pub data Filed { complaint: Complaint, incident: IncidentId }

// `leaving` has the incidents that were left when the complaint was withdrawn.
pub data Withdrawn { complaint: Complaint, leaving: List<IncidentId> }

pub data Open {}

pub data Indexes {
  heard_at: store.Index<Moment>,
  incident: store.Index<IncidentId>,
  address: store.Index<AddressKey>,
}

pub Indexes is store.Indexes<ComplaintId, Filed> {
  fn add_keys(edit self, _id: ComplaintId, filed: Filed) {
    @heard_at.add(filed.complaint.heard_at)
    @incident.add(filed.incident)
    @address.add(filed.complaint.address.key)
  }
}

// The complaints are private, since they say who called. reading.stet gives out the rest. Those
// that are withdrawn have their own table, so that no search or count can come across them.
pub type State {
  complaints: store.Table<ComplaintId, Filed, store.InMemory, Indexes> = store.Table(),
  withdrawn: store.Table<ComplaintId, Withdrawn> = store.Table(),
  pub readonly open: store.Table<IncidentId, Open> = store.Table(),
}

pub State is store.Tables

pub const database = saved_state.Database<State>.new()

pub fn State.new() -> State { State {} }

fn State.complaint_count(self, incident: IncidentId) -> Int {
  claim if every id: Int { @incident_at(id) != incident } { result == 0 }

  @complaints.count_by(it => it.incident, incident)
}

// Refuses the number of any complaint that doesn't stand.
fn State.standing(self, id: ComplaintId) -> Filed {
  if @complaints.get(id) is some(filed) { return filed }
  fail if @withdrawn.has(id) { Refusal.withdrawn } else { Refusal.no_complaint }
}

// ## Changes

pub type Change =
  | file(Complaint)
  | close(IncidentId)
  | withdraw(ComplaintId)
  | restore(ComplaintId)
  | correct(ComplaintId, Correction)

pub type Outcome =
  | filed(Filing)
  | closed(IncidentId)
  | withdrew(Withdrawal)
  | restored(Filing)
  | corrected(Revision)

// Makes a change, and returns once it's on disk. main.stet claims that nothing else writes. The
// rules here depend on the settings and the request, which the store's own rules can't see.
pub fn save(change: Change, reach: Reach) -> Outcome {
  claim if succeeds {
    any saved_state.Database<State>.change<Outcome>(_, _) returned saved { saved == result }
  }

  database.change(rules.no_caller(), (state, _) => {
    claim if succeeds { has_made(state, change, result) }
    claim keeps_grouping(old state, state, reach)
    claim keeps_open(old state, state, change)
    claim keeps_complaints(old state, state, change)
    claim keeps_incidents_whole(old state, state, change)

    state.apply(change, reach)
  })
}

pub fn State.apply(edit self, change: Change, reach: Reach) -> Outcome {
  claim if fails { identical(self, old self) }
  claim if succeeds { has_made(self, change, result) }
  claim if (old self).is_well_formed() { @is_well_formed() }
  claim keeps_grouping(old self, self, reach)
  claim keeps_open(old self, self, change)
  claim keeps_complaints(old self, self, change)
  claim keeps_incidents_whole(old self, self, change)

  // These are what the store's rules ask.
  claim @complaints.has_same_origin(old @complaints)
  claim if succeeds { keeps_numbers(old self, self) }
  claim if succeeds and (old self).is_well_formed() {
    keeps_status(old self, self) and (has_amended(old self, self) or only_merges(old self, self))
  }

  match change {
    :file(complaint) => :filed(@file(complaint, reach))
    :close(id) => {
      @close(id)
      proof grouping_ignores_the_rest(old self, self, reach)
      :closed(id)
    }
    :withdraw(id) => :withdrew(@withdraw(id, reach))
    :restore(id) => :restored(@restore(id, reach))
    :correct(id, correction) => :corrected(@correct(id, correction, reach))
  }
}
