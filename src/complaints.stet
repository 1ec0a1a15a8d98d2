// What a complaint says.
import ./callers { Complainant }

pub type Kind = music | party | voices | animal | construction | machinery | vehicle | alarm | other

pub data Complaint { complainant: Complainant, heard_at: Moment, kind: Kind }
