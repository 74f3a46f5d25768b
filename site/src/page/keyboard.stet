// While the bed has the focus, a ring that's moved by the keys stands in for the pointer.
import shading { Vec2, saturate, vec2 }
import extra/gestures { Motion }
import ./controls
import ./pointer

// An arrow moves the ring by this much of the canvas.
const stride: F32 = 0.02

// Zooming goes by proportions, so the keys can take the canvas to be any size.
const frame = 1000.0

pub var ring = vec2(0.5, 0.5)

table way_of(key: Str) -> Vec2? {
  "ArrowLeft"  => vec2(-1, 0)
  "ArrowRight" => vec2(1, 0)
  "ArrowUp"    => vec2(0, -1)
  "ArrowDown"  => vec2(0, 1)
  else         => none
}

pub fn press(event: KeyEvent) {
  if event.ctrl or event.alt or event.meta { return }
  if event.key == "Enter" {
    if not event.repeat { use_tool() }
  } else if way_of(event.key) is some(way) {
    move_ring(way)
  } else {
    motion = gestures.key(event, frame, frame) else return
    pointer.follow(
      Motion { ..motion, x: F64(@ring.x) * frame, y: F64(@ring.y) * frame },
      frame,
      frame,
    )
  }

  event.prevent_default()
}

pub fn lift(event: KeyEvent) {
  if event.key == "Enter" { let_go() }
}

pub fn let_go() { pointer.stop_working(:keys) }

fn use_tool() {
  if controls.tool == :look {
    controls.give(:inspect(@ring))
  } else {
    pointer.start_working(:keys, @ring)
  }
}

// At the canvas's edge, it pushes the view along.
fn move_ring(way: Vec2) {
  goal = @ring + way * stride
  @ring = goal.map(saturate)
  push = @ring - goal
  pointer.follow(
    Motion { x: 0.0, y: 0.0, dx: F64(push.x) * frame, dy: F64(push.y) * frame },
    frame,
    frame,
  )
  pointer.work_toward(:keys, @ring)
}
