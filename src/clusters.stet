// Divides positions into clusters. Two are in the same one if they're within 1,000 meters of each
// other, directly or through other positions. One address may have very many complaints, so this
// doesn't measure every pair.
import graph { UnionFind }
import ./positions { Centimeters, Position }

const max_step_cm = 100_000

// A cube of 500 meters. Positions in one cell are always within a step of each other, and those
// that are more than two cells apart never are.
type Cell = (Int, Int, Int)

const cell_size_cm = 50_000

// Gives each position a number, which it shares with just those in its cluster.
pub fn labels(all: [Position]) -> List<Int> {
  cells = all.group_by(position => cell_of(position))
  joined = join_cells(cells)
  all.map(position => joined[cells.position(cell_of(position)) else panic("it has a cell")])
}

fn cell_of(position: Position) -> Cell {
  Position { x, y, z, .. } = position
  (x.floor_div(cell_size_cm), y.floor_div(cell_size_cm), z.floor_div(cell_size_cm))
}

// Labels the cells, in their order.
fn join_cells(cells: Map<Cell, List<Position>>) -> List<Size> {
  // Most addresses have one cell, and looking around it would be most of their cost.
  if cells.size == 1 { return [0] }

  var sets = UnionFind()
  for at in 0..cells.size {
    for other in cells_around(cells, cells.key_at(at)) {
      if sets.find(at) != sets.find(other)
          and are_touching(cells.value_at(at), cells.value_at(other)) {
        _ = sets.union(at, other)
      }
    }
  }

  sets.labels(cells.size)
}

// The places in `cells` of those that are at most two from `center`.
fn cells_around(cells: Map<Cell, List<Position>>, center: Cell) -> List<Int> {
  var found = List<Int>()
  for x in center.0 - 2..center.0 + 3 {
    for y in center.1 - 2..center.1 + 3 {
      for z in center.2 - 2..center.2 + 3 {
        if cells.position((x, y, z)) is some(at) { found.push(at) }
      }
    }
  }

  found
}

// Whether one of `these` is within a step of one of `those`. The two take turns to be halved, and
// what's too far from the other's bounds is dropped.
// allow(may-not-terminate): each call halves a side of one box, until that box is a point.
fn are_touching(these: [Position], those: [Position]) -> Bool {
  bounds = bounds_of(those) else return false
  near = these.filter(position => bounds.is_near(position))
  if near.is_empty() { return false }
  if bounds.width() == 0 { return true }

  are_touching(those.filter(position => bounds.is_in_lower_half(position)), near)
    or are_touching(those.filter(position => not bounds.is_in_lower_half(position)), near)
}

data Span { low: Centimeters, high: Centimeters }

fn span_of(values: [Centimeters]) -> Span? {
  Span { low: try values.min(), high: try values.max() }
}

fn Span.width(self) -> Int { @high - @low }

fn Span.gap_to(self, value: Centimeters) -> Int { max(max(@low - value, value - @high), 0) }

fn Span.is_in_lower_half(self, value: Centimeters) -> Bool { value - @low < @high - value }

// The smallest box that holds some positions.
data Bounds { x: Span, y: Span, z: Span }

fn bounds_of(all: [Position]) -> Bounds? {
  Bounds {
    x: try span_of(all.map(position => position.x)),
    y: try span_of(all.map(position => position.y)),
    z: try span_of(all.map(position => position.z)),
  }
}

fn Bounds.width(self) -> Int { max(@x.width(), max(@y.width(), @z.width())) }

fn Bounds.is_near(self, position: Position) -> Bool {
  (x, y, z) = (@x.gap_to(position.x), @y.gap_to(position.y), @z.gap_to(position.z))
  x * x + y * y + z * z <= max_step_cm * max_step_cm
}

// The box is halved across its longest side.
fn Bounds.is_in_lower_half(self, position: Position) -> Bool {
  if @x.width() == @width() { return @x.is_in_lower_half(position.x) }
  if @y.width() == @width() { return @y.is_in_lower_half(position.y) }
  @z.is_in_lower_half(position.z)
}
