// Works out how each segment of a plant's roots should look, from what lies beyond it.
import shading { Vec3, vec3 }
import ../rules/plant { Plant }
import ../rules/supplies { Supplies }
import ./strand { Strand, still_alive }

// A strand for each segment from `first` on. A parent is always older than its children, so one
// pass from the youngest to the oldest carries everything up toward the seed.
pub fn strands(plant: Plant, first: Size = 0) -> List<Strand> {
  require first <= plant.roots.segments.size
  claim result.size == plant.roots.segments.size - first
  claim every index, strand in result {
    identical(strand.from, plant.roots.segments[first + index].from.mm())
      and identical(strand.to, plant.roots.segments[first + index].to.mm())
  }

  segments = plant.roots.segments[first..]
  var all = segments.map(segment => Strand { from: segment.from.mm(), to: segment.to.mm() })
  for end in plant.dead_ends {
    if end.segment >= first { all[end.segment - first].left_at = F32(end.age) }
  }

  for tip in plant.tips {
    segment = tip.segment else continue
    if segment < first { continue }
    edit strand = all[segment - first]
    strand.left_at = still_alive
    strand.cargo += as_vector(tip.found)
    if tip.steps > 0 { strand.laid_at = F32(tip.moved_at) }
  }

  for index, segment in reverse segments {
    parent = segment.parent else continue
    if parent < first { continue }
    (load, cargo, left_at) = (all[index].load, all[index].cargo, all[index].left_at)
    edit above = all[parent - first]
    above.load += load
    above.cargo += cargo
    above.left_at = max(above.left_at, left_at)
  }

  all
}

fn as_vector(found: Supplies) -> Vec3 {
  vec3(F32(found.water), F32(found.nitrogen), F32(found.phosphorus))
}
