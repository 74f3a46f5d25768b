// What a gardener can do to the bed with the pointer.
import shading { Vec2 }
import ../garden { Garden }
import ../rules/bed { Bed }
import ../rules/point { Point }
import ../rules/species { Species }
import ../rules/supplies { Supply }
import ./picking
import ./trail { Trail }
import ./wall { Wall }

pub type Tool = sow(Species) | bury(Supply) | stone | pull | look

// One use of a tool, from the press to the release. Most tools have finished once they're pressed.
pub type Stroke = trail(Trail) | wall(Wall) | finished

// Fails with the bed's refusal if there's no room for the seed or the stone.
pub fn Stroke.begin(edit garden: Garden, tool: Tool, at: Vec2) -> Stroke {
  // A press on a stone lays nothing, and isn't refused.
  claim if tool == :stone and (old garden.bed.stones).any(stone => stone.covers(Point.near(at))) {
    succeeds and garden.bed.stones == old garden.bed.stones
  }

  match tool {
    :bury(supply) => return :trail(Trail.begin(edit garden.bed, supply, at))
    :stone => return :wall(Wall.begin(edit garden.bed, at))
    :sow(species) => garden.bed.sow(species, at.x)
    :pull => picking.pull_up(edit garden, at)
    :look => {}
  }

  :finished
}

// Fails if a wall needs more stones than the bed can hold.
pub fn Stroke.drag(edit self, edit bed: Bed, to: Vec2) {
  match edit self {
    :trail(patches) => patches.drag(edit bed, to)
    :wall(stones) => stones.drag(edit bed, to)
    :finished => {}
  }
}

pub fn Stroke.hold(self, edit bed: Bed, seconds: F64) {
  if self is :trail(patches) { patches.hold(edit bed, seconds) }
}
