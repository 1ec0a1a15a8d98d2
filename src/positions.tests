fn position(text: Str) -> Position { parse(text) else panic("not a position") }

// Whether the distance is more than `meters`, but by no more than one.
fn is_just_over(from: Str, to: Str, meters: Meters) -> Bool {
  (a, b) = (position(from), position(to))
  not a.is_within(meters, b) and a.is_within(meters + 1, b)
}

// The published lengths of a degree are 110,574 m north and 111,320 m east at the equator,
// 111,412 m and 55,800 m at 60 degrees, and 111,694 m at a pole.
test "distances match the published lengths of a degree" {
  expect is_just_over("0,0", "0.01,0", 1_105)
  expect is_just_over("0,0", "0,0.01", 1_113)
  expect is_just_over("60,10", "60.01,10", 1_114)
  expect is_just_over("-60,10", "-60,10.001", 55)
}

test "distances cross the date line and the poles" {
  expect is_just_over("0,179.9995", "0,-179.9995", 111)
  expect is_just_over("89.9995,0", "89.9995,180", 111)
  expect position("90,0").is_within(0, position("90,77"))
  expect position("0,0").is_within(max_meters, position("0,180"))
}

test "a position is kept to six places" {
  expect position("40.73061049, -73.9866").text() == "40.730610,-73.986600"
}

expect parse(each("", "40.7", "1,2,3", "90.1,0", "0,-180.1", "nan,0", "inf,0", "1e999,0")) is none
