// Groups the positions that were given for one address into sites, so that two buildings with that
// address are told apart. Two positions are at the same site if they're within 1,000 meters of each
// other, directly or through other positions. One address may have very many complaints, so this
// doesn't measure every pair.
part site_proofs

import graph { UnionFind }
import ./positions { Centimeters, Position }

const max_step_cm = 100_000

// A cube of 500 meters. Positions in one cell are always within a step of each other, and those
// that are more than two cells apart never are.
type Cell = (Int, Int, Int)

const cell_size_cm = 50_000

type Cells = Map<Cell, List<Position>>

// Gives each position a number, which it shares with just those at its site.
pub fn labels(all: [Position]) -> List<Size> {
  claim result.size == all.size
  claim every a in 0..all.size {
    every b in 0..all.size { (result[a] == result[b]) == are_joined(all, all[a], all[b]) }
  }

  cells = all.group_by(position => cell_of(position))
  joined = join_cells(cells)
  labeled =
    all.map(position => joined[cells.position(cell_of(position)) else panic("it has a cell")])
  proof labels_are_right(all, cells, joined, labeled)
  labeled
}

fn cell_of(position: Position) -> Cell {
  Position { x, y, z, .. } = position
  (x.floor_div(cell_size_cm), y.floor_div(cell_size_cm), z.floor_div(cell_size_cm))
}

// Labels the cells, in their order.
fn join_cells(cells: Cells) -> List<Size> {
  claim labels_cells(cells, result)

  // Most addresses have one cell, and looking around it would be most of their cost.
  if cells.size == 1 { return [0] }

  var sets = UnionFind()
  for at in 0..cells.size {
    invariant joins_only_touching(cells, sets)

    around = cells_around(cells, cells.key_at(at))
    for done, other in around {
      invariant joins_only_touching(cells, sets)
      invariant every a in 0..at {
        every b in 0..cells.size { has_joined(cells, sets, a, b) }
      }

      invariant every b in around[..done] { has_joined(cells, sets, at, b) }

      if sets.find(at) != sets.find(other)
          and are_touching(cells.value_at(at), cells.value_at(other)) {
        _ = sets.union(at, other)
      }
    }
  }

  sets.labels(cells.size)
}

// The places in `cells` of those that are at most two from `center`.
fn cells_around(cells: Cells, center: Cell) -> List<Int> {
  claim every at in result { 0 <= at < cells.size }
  claim every at in 0..cells.size {
    if are_close(center, cells.key_at(at)) { result.has(at) }
  }

  var found = List<Int>()
  for x in center.0 - 2..center.0 + 3 {
    invariant has_close_before(cells, center, found, x, center.1 - 2, center.2 - 2)

    for y in center.1 - 2..center.1 + 3 {
      for z in center.2 - 2..center.2 + 3 {
        if cells.position((x, y, z)) is some(at) { found.push(at) }
      }
    }
  }

  found
}

// Whether one of `these` is within a step of one of `those`. The two take turns to be halved, and
// what's too far from the other's bounds is dropped.
// allow(may-not-terminate): each call halves a side of one box, until that box is a point.
fn are_touching(these: [Position], those: [Position]) -> Bool {
  claim result == touches(these, those)

  bounds = bounds_of(those) else return false
  near = these.filter(position => bounds.is_near(position))
  proof bounds_drop_only_far(bounds, these, those)
  if near.is_empty() { return false }
  if bounds.width() == 0 { return true }

  are_touching(those.filter(position => bounds.is_in_lower_half(position)), near)
    or are_touching(those.filter(position => not bounds.is_in_lower_half(position)), near)
}

data Span { low: Centimeters, high: Centimeters }

fn span_of(values: [Centimeters]) -> Span? {
  Span { low: try values.min(), high: try values.max() }
}

fn Span.width(self) -> Int { @high - @low }

fn Span.gap_to(self, value: Centimeters) -> Int { max(max(@low - value, value - @high), 0) }

fn Span.is_in_lower_half(self, value: Centimeters) -> Bool { value - @low < @high - value }

// The smallest box that holds some positions.
data Bounds { x: Span, y: Span, z: Span }

fn bounds_of(all: [Position]) -> Bounds? {
  claim (result is none) == all.is_empty()
  claim if result is some(bounds) {
    every position in all { bounds.holds(position) }
  }

  Bounds {
    x: try span_of(all.map(position => position.x)),
    y: try span_of(all.map(position => position.y)),
    z: try span_of(all.map(position => position.z)),
  }
}

fn Bounds.width(self) -> Int { max(@x.width(), max(@y.width(), @z.width())) }

fn Bounds.is_near(self, position: Position) -> Bool {
  claim result == @reaches(position)

  (x, y, z) = (@x.gap_to(position.x), @y.gap_to(position.y), @z.gap_to(position.z))
  x * x + y * y + z * z <= max_step_cm * max_step_cm
}

// The box is halved across its longest side.
fn Bounds.is_in_lower_half(self, position: Position) -> Bool {
  if @x.width() == @width() { return @x.is_in_lower_half(position.x) }
  if @y.width() == @width() { return @y.is_in_lower_half(position.y) }
  @z.is_in_lower_half(position.z)
}

// ## The rules, for proofs

// Steps of up to 1,000 meters lead from one position to another just when no gap has them on
// different sides.
pub spec fn are_joined(all: [Position], a: Position, b: Position) -> Bool {
  every side: List<Position> {
    if is_past_gap(all, side) { side.has(a) == side.has(b) }
  }
}

// Whether the positions in `side` are all more than a step from the rest.
pub spec fn is_past_gap(all: [Position], side: [Position]) -> Bool {
  every a in all {
    every b in all {
      if is_step(a, b) { side.has(a) == side.has(b) }
    }
  }
}

pub spec fn is_step(a: Position, b: Position) -> Bool {
  opaque
  a.is_within(1_000, b)
}
