// A plant's roots, as a tree of short straight segments. Segments are only ever added, so the tree
// is also a record of everywhere that the plant has looked.
import bytes { Bytes }
import ./point { Point }
import ./stone { Stone }

// `parent` is the segment that this one grew from, or none if it grew from the seed.
pub data Segment { parent: Size?, from: Point, to: Point }

pub type Roots { pub readonly seed: Point, pub readonly segments: List<Segment> }
  // Each segment starts at the seed, or just where an older one ends.
  claim every index, segment in @segments {
    match segment.parent {
      none => segment.from == @seed
      some(parent) => parent < index and segment.from == @segments[parent].to
    }
  }

pub Roots is Bytes

pub fn Roots.new(seed: Point) -> Roots { Roots { seed, segments: [] } }

// Whether these are the earlier roots, each still in its place, and perhaps some more.
pub spec fn Roots.grew_from(self, earlier: Roots) -> Bool {
  @seed == earlier.seed
    and @segments.size >= earlier.segments.size
    and every index, segment in earlier.segments { @segments[index] == segment }
}

// Whether this is one of the segments, or none, which stands for the seed.
pub spec fn Roots.has(self, segment: Size?) -> Bool {
  if segment is some(index) { index < @segments.size } else { true }
}

// Where a segment ends. With no segment, that's the seed.
pub fn Roots.end_of(self, segment: Size?) -> Point {
  proved require @has(segment)

  @segments[segment else return @seed].to
}

// The segment that's this many steps nearer the seed, or none if the seed is reached first.
pub fn Roots.ancestor(self, segment: Size?, steps: Int) -> Size? {
  proved require @has(segment)
  claim @has(result)

  var reached = try segment
  for _ in 0..steps { reached = try @segments[reached].parent }
  reached
}

pub fn Roots.are_clear_of(self, stone: Stone) -> Bool {
  not stone.covers(@seed) and @segments.all(segment => stone.is_clear_of(segment.from, segment.to))
}

// Lays a segment from the end of `parent` and returns its index, or none if a stone is in the way.
pub fn Roots.extend(edit self, parent: Size?, to: Point, stones: [Stone]) -> Size? {
  proved require @has(parent)

  spec start = (old self).end_of(parent)
  claim (result is none) == stones.any(stone => not stone.is_clear_of(start, to))
  claim if result is some(index) {
    index == old @segments.size
      and @segments == old @segments + [Segment { parent, from: start, to }]
  } else {
    identical(self, old self)
  }

  claim every stone in stones {
    if (old self).are_clear_of(stone) { @are_clear_of(stone) }
  }

  from = @end_of(parent)
  if stones.any(stone => not stone.is_clear_of(from, to)) { return none }
  @segments.push(Segment { parent, from, to })
  @segments.size - 1
}

// Whether a walk from this segment, by way of its parents, reaches the seed without a gap.
spec fn leads_to_seed(roots: Roots, index: Int) -> Bool {
  decreases index

  segment = roots.segments.get(index) else return false
  parent = segment.parent else return segment.from == roots.seed
  parent < index and segment.from == roots.segments[parent].to and leads_to_seed(roots, parent)
}

pub proof fn every_root_leads_to_its_seed(roots: Roots, index: Size) {
  require index < roots.segments.size
  claim leads_to_seed(roots, index)
  decreases index

  if roots.segments[index].parent is some(parent) { every_root_leads_to_its_seed(roots, parent) }
}
