import ./positions

// A position by its centimeters from the center of the Earth. Its degrees play no part here.
fn point(x: Int, y: Int, z: Int) -> Position {
  Position { ..positions.parse("0,0") else panic("not a position"), x, y, z }
}

// For each position, the first one that has its label.
fn firsts(labeled: [Int]) -> List<Int> {
  labeled.map(label => labeled.find(label) else panic("it's in the list"))
}

// The plain way, which measures every pair.
fn labels_by_pairs(all: [Position]) -> List<Int> {
  var labeled = List.filled_by(all.size, at => at)
  for a in 0..all.size {
    for b in 0..a {
      if not all[a].is_within(1_000, all[b]) { continue }
      (from, into) = (labeled[a], labeled[b])
      labeled = labeled.map(label => if label == from { into } else { label })
    }
  }

  labeled
}

expect labels([]).is_empty()

test "exactly 1,000 meters is near enough, wherever the cells' edges fall" {
  start = each(-50_001, -50_000, -1, 0, 49_999)
  (x, y, z) = each((100_000, 0, 0), (0, 100_000, 0), (0, 0, 100_000), (60_000, 0, 80_000))
  from = point(start, start, start)
  expect firsts(labels([from, point(start + x, start + y, start + z)])) == [0, 0]
  expect firsts(labels([from, point(start + x + 1, start + y + 1, start + z + 1)])) == [0, 1]
}

test "a site crosses the date line and the poles" {
  texts = each(["0,179.996", "0,-179.996"], ["89.996,0", "89.996,180"])
  all = texts.map(text => positions.parse(text) else panic("not a position"))
  expect firsts(labels(all)) == [0, 0]
}

type Offset = Int where -15 <= it <= 15
type Offsets = List<(Offset, Offset, Offset)> where it.size <= 40

test "the sites are those that measuring every pair gives" (offsets: Offsets) {
  unit = each(4_999, 10_000, 20_000)
  all = offsets.map(((x, y, z)) => point(x * unit, y * unit, z * unit))
  expect firsts(labels(all)) == firsts(labels_by_pairs(all))
}

test "and so they are for two crowds that barely touch, or barely don't" (
  west: Offsets,
  east: Offsets,
) {
  apart = each(62_000, 68_000, 74_000)
  all = west.map(((x, y, z)) => point(x * 500, y * 500, z * 500))
    + east.map(((x, y, z)) => point(apart + x * 500, apart + y * 500, apart + z * 500))
  expect firsts(labels(all)) == firsts(labels_by_pairs(all))
}
