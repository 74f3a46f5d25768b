// A garden that's being watched and worked in.
import shading { Camera2d, Vec2 }
import extra/zoomable/zoom { Zoom }
import ../garden { Garden, steps_a_second }
import ../rules/bed { Refusal }
import ../rules/sheet { Sheet }
import ../scene/camera
import ../tools { Stroke, Tool }
import ./controls { Order }

const offer_seconds = 20.0

// An offer to put something back. Its `number` tells it from an earlier one of the same name.
pub data Offer { number: Size, name: Text }

// Which bed is set aside.
pub table Aside | notice: Str {
  just_left     | "Your bed has been set aside."
  earlier       | "The last bed that you worked in is still set aside."
}

pub type Session {
  pub readonly garden: Garden,
  pub readonly followed: Int? = none,  // The id of the plant that's been singled out.
  canvas_size: Vec2,
  magnifier: Zoom = Zoom(),
  stroke: Stroke? = none,
  is_tended: Bool = false,        // Whether the gardener has used a tool in this garden.
  set_aside: Garden? = none,      // The last one that they tended before it.
  was_last_tended: Bool = false,  // Whether they'd tended the one just before it.
  offer_left: F64 = 0.0,          // For how many more seconds the last pull can be undone.
  // This starts between whole numbers, so that jitter in the frames' times doesn't skip steps.
  steps_due: F64 = 0.25,
}

pub fn Session.wild(canvas_size: Vec2) -> Session {
  Session { garden: Garden.wild(camera.columns_for(canvas_size), new_seed()), canvas_size }
}

fn Session.empty(canvas_size: Vec2) -> Session {
  Session { garden: Garden.empty(camera.columns_for(canvas_size), new_seed()), canvas_size }
}

fn new_seed() -> Int { Random.below(1_000_000_000) }

pub fn Session.aim(edit self, canvas_size: Vec2, magnifier: Zoom) {
  (@canvas_size, @magnifier) = (canvas_size, magnifier)
}

pub fn Session.camera(self) -> Camera2d {
  camera.magnified(camera.whole_bed(@garden.bed.soil.width(), @canvas_size), @magnifier)
}

fn Session.place_at(self, uv: Vec2) -> Vec2 { @camera().top_left + uv * @camera().size }

pub fn Session.obey(edit self, order: Order) {
  // An offer never outlasts a change of bed.
  claim if order is :wild_bed | :empty_bed { @garden.bed.pulled is none }
  claim if order is :bring_back and old @set_aside is not none { @garden.bed.pulled is none }

  // After a change of bed, the notice says truly which one is set aside, and that's the last that
  // the gardener worked in.
  claim if order is :wild_bed | :empty_bed
      or (order is :bring_back and old @set_aside is not none) {
    match @aside() {
      some(:just_left) => old @is_tended and identical(@set_aside, some(old @garden))
      some(:earlier) => not old @is_tended and identical(@set_aside, old @set_aside)
      none => @set_aside is none
        and not old @is_tended
        and (order is :bring_back or old @set_aside is none)
    }
  }

  match order {
    :press(tool, uv) => @press(tool, @place_at(uv))
    :drag(uv) => @drag(@place_at(uv))
    :release => @stroke = none
    :inspect(uv) => @inspect(@place_at(uv))
    :follow(id) => @followed = if @followed == id { none } else { id }
    :make_sheet(_) => {}  // That only reads the garden, by `sheet_of`.
    :wild_bed => @give_way_to(Session.wild(@canvas_size))
    :empty_bed => @give_way_to(Session.empty(@canvas_size))
    :bring_back => @bring_back()
    :put_back => @put_back()
  }
}

pub fn Session.sheet_of(self, id: Int) -> Sheet? {
  @garden.bed.sheet_of(try @garden.bed.plants.find_where(plant => plant.id == id))
}

pub fn Session.take_sheets(edit self) -> List<Sheet> { @garden.bed.take_sheets() }

pub fn Session.aside(self) -> Aside? {
  if @set_aside is none { return none }
  if @was_last_tended { :just_left } else { :earlier }
}

fn Session.give_way_to(edit self, take next: Session) {
  // A new bed never wipes out the last one that the gardener worked in.
  claim identical(@set_aside, if old @is_tended { some(old @garden) } else { old @set_aside })

  last = replace(edit self, next)
  @was_last_tended = last.is_tended
  @set_aside = if last.is_tended { some(last.garden) } else { last.set_aside }
}

fn Session.bring_back(edit self) {
  var garden = @set_aside.take() else return
  garden.bed.forget_pulled()
  @give_way_to(Session { garden, canvas_size: @canvas_size, is_tended: true })
}

fn Session.press(edit self, tool: Tool, at: Vec2) {
  @stroke = none  // Even a press that's refused ends the last stroke.
  pulls = @garden.bed.pulls
  @stroke = Stroke.begin(edit @garden, tool, at)
  @is_tended = true
  if @garden.bed.pulls != pulls { @offer_left = offer_seconds }
}

pub fn Session.offer(self) -> Offer? {
  pulled = try @garden.bed.pulled
  name = match pulled {
    :plant(plant) if plant.is_alive() => "the {plant.species.name}"
    :plant(plant) => "the dead {plant.species.name}"
    :stone(_, _) => "a stone"
  }

  Offer { number: @garden.bed.pulls, name }
}

pub fn Session.run_down_offer(edit self, seconds: F64) {
  @offer_left -= seconds
  if @offer_left <= 0.0 { @garden.bed.forget_pulled() }
}

// After a refusal the offer stands, since a plant that's in the way may yet die.
fn Session.put_back(edit self) {
  is_stone = @garden.bed.pulled is some(:stone(_, _))
  @garden.bed.put_back()
  if is_stone and edit @stroke is some(stroke) { stroke.allow_for_older_stone() }
}

fn Session.inspect(edit self, at: Vec2) {
  @followed = tools.plant_near(@garden, at).map(index => @garden.bed.plants[index].id)
}

// A refusal ends the stroke, so the gardener only hears it once.
fn Session.drag(edit self, to: Vec2) {
  var stroke = @stroke.take() else return
  stroke.drag(edit @garden.bed, to)
  @stroke = stroke
}

// The gardener's hand works in real time, whatever the garden's speed.
pub fn Session.advance(edit self, seconds: F64, speed: F64) {
  if @stroke is some(stroke) { stroke.hold(edit @garden.bed, seconds) }
  @steps_due += seconds * speed * steps_a_second
  while @steps_due >= 1.0 {
    @garden.step()
    @steps_due -= 1.0
  }

  if not @garden.bed.plants.any(plant => @followed == plant.id) { @followed = none }
}

pub table explain(refusal: Refusal, order: Order) -> Str {
  :too_many_plants  | :put_back => "The bed is full, so it can't go back."
  :plant_in_the_way | :put_back => "Another plant is too close, so it can't go back."
  :stone_in_the_way | :put_back => "A stone is in the way, so it can't go back."
  :too_many_stones  | :put_back => "The bed can't hold any more stones, so it can't go back."
  :roots_in_the_way | :put_back => "Roots are in the way, so it can't go back."
  :too_many_plants  | _         => "The bed is full. Pull up a plant to make room."
  :plant_in_the_way | _         => "That's too close to another plant."
  :stone_in_the_way | _         => "A seed can't be sown in a stone."
  :too_many_stones  | _         => "The bed can't hold any more stones."
  :roots_in_the_way | _         => "Roots are in the way. Try bare soil."
}
