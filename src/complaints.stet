// What a complaint says.
import ./addresses { Address }
import ./callers { Complainant }
import ./positions { Position }

pub type Kind = music | party | voices | animal | construction | machinery | vehicle | alarm | other

// The position and the address are those of the noise, and not of the caller.
pub data Complaint {
  complainant: Complainant,
  heard_at: Moment,
  position: Position,
  address: Address,
  kind: Kind,
}
