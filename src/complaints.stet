// What a complaint says, and when two complaints are about the same incident.
import server/store
import ./addresses { Address }
import ./callers { Complainant }
import ./positions { Meters, Position }

pub type Kind = music | party | voices | animal | construction | machinery | vehicle | alarm | other

pub type Count = Int where it >= 0

// The position and the address are those of the noise, and not of the caller.
pub data Complaint {
  complainant: Complainant,
  heard_at: Moment,
  position: Position,
  address: Address,
  kind: Kind,
  corrections: Count = 0,  // It's a count so that the store's rules can see every one.
}

pub Complaint is store.Row {
  version = 2
  fn upgrade(take old: ComplaintV1) -> Complaint {
    Complaint {
      address: old.address.without_number_of(old.complainant),
      complainant: old.complainant,
      heard_at: old.heard_at,
      position: old.position,
      kind: old.kind,
    }
  }
}

data ComplaintV1 {
  complainant: Complainant,
  heard_at: Moment,
  position: Position,
  address: Address,
  kind: Kind,
}

pub ComplaintV1 is store.Row

// A complaint without who made it.
pub data Noise {
  heard_at: Moment,
  position: Position,
  address: Address,
  kind: Kind,
  is_corrected: Bool,
}

pub fn Complaint.noise(self) -> Noise {
  Noise {
    heard_at: @heard_at,
    position: @position,
    address: @address,
    kind: @kind,
    is_corrected: @corrections > 0,
  }
}

// New values for some of what a complaint says.
pub data Correction {
  heard_at: Moment? = none,
  position: Position? = none,
  address: Address? = none,
  kind: Kind? = none,
}

pub fn Correction.regroups(self) -> Bool { @heard_at is not none or @position is not none }

pub fn Complaint.corrected(self, correction: Correction) -> Complaint {
  claim result.is_correction_of(self, correction)

  Complaint {
    ..self,
    heard_at: correction.heard_at else @heard_at,
    position: correction.position else @position,
    address: correction.address else @address,
    kind: correction.kind else @kind,
    corrections: @corrections + 1,
  }
}

// Whether it has the values that were given, and otherwise those of `was`, and is marked.
pub spec fn Complaint.is_correction_of(self, was: Complaint, correction: Correction) -> Bool {
  @complainant == was.complainant
    and @heard_at == (correction.heard_at else was.heard_at)
    and @position == (correction.position else was.position)
    and @address == (correction.address else was.address)
    and @kind == (correction.kind else was.kind)
    and @corrections > was.corrections
}

// When and where a noise was heard, which is all that grouping goes by.
pub data Point { heard_at: Moment, position: Position }

pub fn Complaint.point(self) -> Point { Point { heard_at: @heard_at, position: @position } }

pub type Gap = Duration where it >= 0s

// How close two complaints have to be, in time and on the ground, to be in the same incident.
pub data Reach { gap: Gap, distance: Meters }

pub fn Reach.links(self, a: Point, b: Point) -> Bool {
  claim result == @covers(a, b)

  a.heard_at - b.heard_at <= @gap
    and b.heard_at - a.heard_at <= @gap
    and a.position.is_within(@distance, b.position)
}

// The spec's "within the gap and distance".
pub spec fn Reach.covers(self, a: Point, b: Point) -> Bool {
  (a.heard_at.micros() - b.heard_at.micros()).abs() <= @gap.micros()
    and a.position.is_within(@distance, b.position)
}

pub proof fn Reach.is_mutual(self, a: Point, b: Point) { claim @covers(a, b) == @covers(b, a) }

pub proof fn Reach.is_reflexive(self, point: Point) { claim @covers(point, point) }
