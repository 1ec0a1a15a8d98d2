// The saved complaints. Only this module can change them.
import server/saved_state
import server/store
import ./complaints { Complaint }

// Complaints are numbered from 1, in the order that they arrive.
pub type ComplaintId = Int

pub type State { pub readonly complaints: store.Table<ComplaintId, Complaint> = store.Table() }

pub State is store.Tables

pub const database = saved_state.Database<State>.new()

pub State is saved_state.Stored {
  fn rules(before: State, after: State, edit tx: saved_state.Tx) {
    are_kept = after.complaints.all_old_rows(before.complaints, _ => false)
    tx.guard_rule("a complaint is never changed or removed", are_kept)
  }
}

pub fn State.file(edit self, take complaint: Complaint) -> ComplaintId {
  id = @complaints.size() + 1
  @complaints.insert(id, complaint)
  id
}
