fn at(x: F32, y: F32) -> Point { Point.near(vec2(x, y)) }

test "a line that jumps right over a stone isn't clear of it" (shape: u16) {
  stone = Stone.new(vec2(100, 100), 20, shape)
  expect not stone.covers(at(70, 100)) and not stone.covers(at(130, 100))
  expect not stone.is_clear_of(at(70, 100), at(130, 100))
}

test "a line that passes beside a stone is clear of it" (shape: u16) {
  expect Stone.new(vec2(100, 100), 20, shape).is_clear_of(at(70, 121), at(130, 121))
}

test "a stone is solid in the middle, and about as large as was asked" (shape: u16, turn: u8) {
  (center, outward) = (vec2(100, 100), direction(F32(turn)))
  stone = Stone.new(center, 20, shape)
  expect stone.covers(Point.near(center + outward * 9))
  expect not stone.covers(Point.near(center + outward * 21))
}
