// Why the cells and the boxes give the same sites as measuring every pair would.
part of sites

// ## Boxes

spec fn touches(these: [Position], those: [Position]) -> Bool {
  any a in these {
    any b in those { is_step(a, b) }
  }
}

spec fn Bounds.holds(self, position: Position) -> Bool {
  @x.low <= position.x <= @x.high
    and @y.low <= position.y <= @y.high
    and @z.low <= position.z <= @z.high
}

spec fn Bounds.reaches(self, position: Position) -> Bool {
  opaque
  is_short(@x.gap_to(position.x), @y.gap_to(position.y), @z.gap_to(position.z))
}

spec fn is_short(x: Int, y: Int, z: Int) -> Bool {
  x * x + y * y + z * z <= max_step_cm * max_step_cm
}

proof fn square_grows(a: Int, b: Int) {
  claim if a.abs() <= b.abs() { a * a <= b * b }
  claim a * a >= 0
}

proof fn box_is_nearer(bounds: Bounds, a: Position, b: Position) {
  require bounds.holds(b)
  claim if is_step(a, b) { bounds.reaches(a) }
  claim if bounds.width() == 0 and bounds.reaches(a) { is_step(a, b) }

  // Along each axis, the box is at least as near as what's in it.
  square_grows(bounds.x.gap_to(a.x), a.x - b.x)
  square_grows(bounds.y.gap_to(a.y), a.y - b.y)
  square_grows(bounds.z.gap_to(a.z), a.z - b.z)

  // If it's a point, it's no nearer either.
  square_grows(a.x - b.x, bounds.x.gap_to(a.x))
  square_grows(a.y - b.y, bounds.y.gap_to(a.y))
  square_grows(a.z - b.z, bounds.z.gap_to(a.z))
}

proof fn bounds_drop_only_far(bounds: Bounds, these: [Position], those: [Position]) {
  require every b in those { bounds.holds(b) }
  claim every a in these {
    every b in those {
      is_step(a, b) == is_step(b, a)
        and (if is_step(a, b) { bounds.reaches(a) })
        and (if bounds.width() == 0 and bounds.reaches(a) { is_step(a, b) })
    }
  } by {
    box_is_nearer(bounds, a, b)
  }
}

// ## Cells

spec fn are_close(a: Cell, b: Cell) -> Bool {
  -2 <= a.0 - b.0 <= 2 and -2 <= a.1 - b.1 <= 2 and -2 <= a.2 - b.2 <= 2
}

proof fn cells_fit_steps(a: Position, b: Position) {
  claim if cell_of(a) == cell_of(b) { is_step(a, b) }
  claim if is_step(a, b) { are_close(cell_of(a), cell_of(b)) }

  axis_fits_steps(a.x, b.x)
  axis_fits_steps(a.y, b.y)
  axis_fits_steps(a.z, b.z)
}

proof fn axis_fits_steps(a: Centimeters, b: Centimeters) {
  claim (a - b) * (a - b) >= 0
  claim if a.floor_div(cell_size_cm) == b.floor_div(cell_size_cm) {
    (a - b) * (a - b) <= cell_size_cm * cell_size_cm
  }

  claim if (a - b) * (a - b) <= max_step_cm * max_step_cm {
    -2 <= a.floor_div(cell_size_cm) - b.floor_div(cell_size_cm) <= 2
  }

  square_grows(a - b, cell_size_cm)
  square_grows(max_step_cm + 1, a - b)
}

// Whether `found` has each cell that's close to `center`, and comes before (x, y, z).
spec fn has_close_before(cells: Cells, center: Cell, found: [Int], x: Int, y: Int, z: Int) -> Bool {
  every at in 0..cells.size {
    cell = cells.key_at(at)
    is_before = cell.0 < x or (cell.0 == x and (cell.1 < y or (cell.1 == y and cell.2 < z)))
    if are_close(center, cell) and is_before { found.has(at) }
  }
}

// ## Joining cells

spec fn cells_touch(cells: Cells, a: Int, b: Int) -> Bool {
  0 <= a < cells.size and 0 <= b < cells.size and touches(cells.value_at(a), cells.value_at(b))
}

spec fn is_on(cells: Cells, at: Int, side: [Position]) -> Bool {
  opaque
  0 <= at < cells.size and any position in cells.value_at(at) { side.has(position) }
}

spec fn are_cells_joined(cells: Cells, a: Int, b: Int) -> Bool {
  every side: List<Position> {
    if keeps_touching(cells, side) { is_on(cells, a, side) == is_on(cells, b, side) }
  }
}

spec fn keeps_touching(cells: Cells, side: [Position]) -> Bool {
  every a: Int, b: Int {
    if cells_touch(cells, a, b) { is_on(cells, a, side) == is_on(cells, b, side) }
  }
}

spec fn are_neighbors(cells: Cells, a: Int, b: Int) -> Bool {
  cells_touch(cells, a, b) and are_close(cells.key_at(a), cells.key_at(b))
}

spec fn joins_only_touching(cells: Cells, sets: UnionFind) -> Bool {
  every at in 0..cells.size { are_cells_joined(cells, at, sets.smallest_in_set(at)) }
}

spec fn has_joined(cells: Cells, sets: UnionFind, a: Int, b: Int) -> Bool {
  if are_neighbors(cells, a, b) { sets.smallest_in_set(a) == sets.smallest_in_set(b) }
}

spec fn labels_cells(cells: Cells, joined: [Size]) -> Bool {
  joined.size == cells.size and every a in 0..cells.size {
    every b in 0..cells.size {
      (if are_neighbors(cells, a, b) { joined[a] == joined[b] })
        and (if joined[a] == joined[b] { are_cells_joined(cells, a, b) })
    }
  }
}

// ## From cells to positions

spec fn place_of(cells: Cells, position: Position) -> Int {
  cells.position(cell_of(position)) else -1
}

spec fn is_grouped(all: [Position], cells: Cells) -> Bool {
  (every position in all {
    0 <= place_of(cells, position) < cells.size
      and cells.key_at(place_of(cells, position)) == cell_of(position)
      and cells.value_at(place_of(cells, position)).has(position)
  })
    and every at in 0..cells.size {
      every position in cells.value_at(at) {
        all.has(position) and cell_of(position) == cells.key_at(at)
      }
    }
}

spec fn label_of(cells: Cells, joined: [Size], position: Position) -> Int {
  joined.get(place_of(cells, position)) else -1
}

proof fn cell_is_on_one_side(
  all: [Position],
  cells: Cells,
  side: [Position],
  at: Int,
  a: Position,
) {
  require is_grouped(all, cells),
    is_past_gap(all, side),
    0 <= at < cells.size,
    cells.value_at(at).has(a)
  claim is_on(cells, at, side) == side.has(a)

  prove every b in cells.value_at(at) { side.has(a) == side.has(b) } by { cells_fit_steps(a, b) }
}

proof fn gap_keeps_touching(all: [Position], cells: Cells, side: [Position]) {
  require is_grouped(all, cells), is_past_gap(all, side)
  claim keeps_touching(cells, side)

  prove every at in 0..cells.size {
    every a in cells.value_at(at) { is_on(cells, at, side) == side.has(a) }
  } by {
    cell_is_on_one_side(all, cells, side, at, a)
  }
}

proof fn one_label_is_joined(all: [Position], cells: Cells, a: Position, b: Position) {
  require is_grouped(all, cells), all.has(a), all.has(b)
  require are_cells_joined(cells, place_of(cells, a), place_of(cells, b))
  claim are_joined(all, a, b)

  prove every side: List<Position> {
    if is_past_gap(all, side) { side.has(a) == side.has(b) }
  } by {
    gap_keeps_touching(all, cells, side)

    // Each position is on the same side as its cell.
    cell_is_on_one_side(all, cells, side, place_of(cells, a), a)
    cell_is_on_one_side(all, cells, side, place_of(cells, b), b)
  }
}

proof fn step_keeps_label(all: [Position], cells: Cells, joined: [Size], a: Position, b: Position) {
  require is_grouped(all, cells), labels_cells(cells, joined), all.has(a), all.has(b), is_step(a, b)
  claim label_of(cells, joined, a) == label_of(cells, joined, b)

  cells_fit_steps(a, b)
}

proof fn joined_has_one_label(
  all: List<Position>,
  cells: Cells,
  joined: [Size],
  a: Position,
  b: Position,
) {
  require is_grouped(all, cells), labels_cells(cells, joined), all.has(a), all.has(b)
  require all.size <= Size.max_items()
  require are_joined(all, a, b)
  claim label_of(cells, joined, a) == label_of(cells, joined, b)

  // The positions with one label are past a gap from the rest.
  side = all.filter(it => label_of(cells, joined, it) == label_of(cells, joined, a))
  prove every p in all {
    every q in all {
      if is_step(p, q) { side.has(p) == side.has(q) }
    }
  } by {
    step_keeps_label(all, cells, joined, p, q)
  }

  prove is_past_gap(all, side)
}

proof fn labels_are_right(all: [Position], cells: Cells, joined: [Size], labeled: [Size]) {
  require is_grouped(all, cells), labels_cells(cells, joined), labeled.size == all.size
  require all.size <= Size.max_items()
  require every at in 0..all.size { labeled[at] == label_of(cells, joined, all[at]) }
  claim every a in 0..all.size {
    every b in 0..all.size {
      (labeled[a] == labeled[b]) == are_joined(all, all[a], all[b])
    }
  } by {
    if labeled[a] == labeled[b] { one_label_is_joined(all, cells, all[a], all[b]) }
    if are_joined(all, all[a], all[b]) { joined_has_one_label(all, cells, joined, all[a], all[b]) }
  }
}
