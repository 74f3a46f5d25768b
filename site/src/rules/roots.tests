import shading { vec2 }

fn at(x: F32, y: F32) -> Point { Point.near(vec2(x, y)) }

test "a branch starts where its parent ends" {
  var roots = Roots(at(50, 10))
  expect roots.extend(none, at(50, 20), []) == 0
  expect roots.extend(0, at(50, 30), []) == 1
  expect roots.extend(0, at(60, 25), []) == 2
  expect roots.segments.map(segment => segment.from) == [at(50, 10), at(50, 20), at(50, 20)]
  expect roots.ancestor(2, 1) == 0 and roots.ancestor(2, 2) is none
}

test "a root can go past a stone, but not into it or over it" {
  stones = [Stone.new(vec2(50, 50), 20, 1)]
  var roots = Roots(at(50, 10))
  expect roots.extend(none, at(50, 50), stones) is none
  expect roots.extend(none, at(50, 90), stones) is none
  expect roots.extend(none, at(90, 20), stones) == 0
}
