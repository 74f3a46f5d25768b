// What the gardener has chosen, and what they've asked for since the last frame.
import shading { Vec2 }
import ../tools/stroke { Tool }
import ./pointer

pub type Command = choose(Tool) | pause | hurry | wild_bed | empty_bed | put_back | herbarium | help

// Places run from (0, 0) to (1, 1) across the canvas.
pub type Order =
  | press(Tool, Vec2)
  | drag(Vec2)
  | release
  | inspect(Vec2)
  | follow(Int)
  | make_sheet(Int)
  | wild_bed
  | empty_bed
  | bring_back
  | put_back

pub var tool = Tool.bury(:water)
var is_paused = false
var is_hurrying = false
pub var shows_help = false
pub var shows_herbarium = false
var orders: List<Order> = []

pub live speed = if @is_paused { 0.0 } else if @is_hurrying { 4.0 } else { 1.0 }

pub fn run(command: Command) {
  if @shows_herbarium { return }
  match command {
    :choose(chosen) => @tool = chosen
    :pause => @is_paused = not @is_paused
    :hurry => (@is_hurrying, @is_paused) = (not @is_hurrying, false)
    :wild_bed => give(:wild_bed)
    :empty_bed => give(:empty_bed)
    :put_back => give(:put_back)
    :herbarium => {
      pointer.let_go()
      @shows_herbarium = true
    }
    :help => {
      pointer.let_go()
      @shows_help = not @shows_help
    }
  }
}

pub fn close_herbarium() { @shows_herbarium = false }

// Whether a command's button is down, or none if it isn't the kind that stays down.
pub fn is_on(command: Command) -> Bool? {
  match command {
    :choose(chosen) => @tool == chosen
    :pause => @is_paused
    :hurry => @is_hurrying
    :wild_bed | :empty_bed | :put_back | :herbarium | :help => none
  }
}

pub fn give(order: Order) { @orders.push(order) }

pub fn is_waiting(order: Order) -> Bool { @orders.has(order) }

pub fn take_orders() -> List<Order> { replace(edit @orders, []) }

// This also ends any stroke, whose release may be among them.
pub fn cancel_orders() { @orders = [:release] }
