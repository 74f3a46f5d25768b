// A garden that's being watched and worked in.
import shading { Camera2d, Vec2 }
import extra/zoomable/zoom { Zoom }
import ../garden { Garden, steps_a_second }
import ../rules/sheet { Sheet }
import ../scene/camera
import ../tools/picking
import ../tools/stroke { Stroke, Tool }
import ./controls { Order }

const pull_offer_seconds = 20.0

// An offer to give something back. Its `number` tells it from an earlier one with the same notice.
pub data Offer { number: Size, notice: Text, button: Text, order: Order }

// The last garden that the gardener tended before this one. Others that they only watched may have
// come in between.
data Aside { garden: Garden, was_just_left: Bool }

pub type Session {
  pub readonly garden: Garden,
  pub readonly followed: Int? = none,  // The id of the plant that's been singled out.
  canvas_size: Vec2,
  magnifier: Zoom = Zoom(),
  stroke: Stroke? = none,
  is_tended: Bool = false,  // Whether the gardener has used a tool in this garden.
  aside: Aside? = none,
  bed_changes: Size = 0,
  pull_offer_left: F64 = 0.0,  // For how many more seconds the last pull can be undone.
  // This starts between whole numbers, so that jitter in the frames' times doesn't skip steps.
  steps_due: F64 = 0.25,
}

pub fn Session.wild(canvas_size: Vec2) -> Session {
  Session { garden: Garden.wild(camera.columns_for(canvas_size), new_seed()), canvas_size }
}

fn Session.empty(canvas_size: Vec2) -> Session {
  Session { garden: Garden.empty(camera.columns_for(canvas_size), new_seed()), canvas_size }
}

fn new_seed() -> Int { Random.below(1_000_000_000) }

pub fn Session.aim(edit self, canvas_size: Vec2, magnifier: Zoom) {
  (@canvas_size, @magnifier) = (canvas_size, magnifier)
}

pub fn Session.camera(self) -> Camera2d {
  camera.magnified(camera.whole_bed(@garden.bed.soil.width(), @canvas_size), @magnifier)
}

fn Session.place_at(self, uv: Vec2) -> Vec2 { @camera().top_left + uv * @camera().size }

// What the page has to follow up after an order. A plant with no root makes no sheet.
pub type Outcome = done | made_sheet(Sheet?) | changed_bed

pub fn Session.obey(edit self, order: Order) -> ignorable Outcome {
  // Making a sheet by hand leaves the bed alone.
  claim if order is :make_sheet(_) { identical(self, old self) }

  // The offer of a pull never outlasts a change of bed.
  claim if order is :wild_bed | :empty_bed { @garden.bed.pulled is none }
  claim if order is :bring_back and old @aside is not none { @garden.bed.pulled is none }

  // After a change of bed, the notice says truly which one is set aside, and that's the last that
  // the gardener worked in.
  claim if order is :wild_bed | :empty_bed or (order is :bring_back and old @aside is not none) {
    match @aside {
      some(aside) => aside.was_just_left == old @is_tended
        and identical(some(aside.garden), (old self).last_tended())
      none => not old @is_tended and (order is :bring_back or old @aside is none)
    }
  }

  match order {
    :press(tool, uv) => @press(tool, @place_at(uv))
    :drag(uv) => @drag(@place_at(uv))
    :release => @stroke = none
    :inspect(uv) => @inspect(@place_at(uv))
    :follow(id) => @followed = if @followed == id { none } else { id }
    :make_sheet(id) => return :made_sheet(@sheet_of(id))
    :wild_bed => @give_way_to(Session.wild(@canvas_size))
    :empty_bed => @give_way_to(Session.empty(@canvas_size))
    :bring_back => @bring_back()
    :put_back => @garden.bed.put_back()  // After a refusal the offer stands.
  }

  if order is :wild_bed | :empty_bed | :bring_back { :changed_bed } else { :done }
}

fn Session.sheet_of(self, id: Int) -> Sheet? {
  @garden.bed.sheet_of(try @garden.bed.plants.find_where(plant => plant.id == id))
}

pub fn Session.take_sheets(edit self) -> List<Sheet> { @garden.bed.take_sheets() }

spec fn Session.last_tended(self) -> Garden? {
  if @is_tended { @garden } else { @aside?.garden }
}

fn Session.give_way_to(edit self, take next: Session) {
  // A new bed never wipes out the last one that the gardener worked in.
  claim identical(@aside?.garden, (old self).last_tended())

  @bed_changes += 1
  last = replace(edit self, Session { ..next, bed_changes: @bed_changes })
  @aside = if last.is_tended {
    Aside { garden: last.garden, was_just_left: true }
  } else if last.aside is some(earlier) {
    Aside { ..earlier, was_just_left: false }
  } else {
    none
  }
}

fn Session.bring_back(edit self) {
  var aside = @aside.take() else return
  aside.garden.bed.forget_pulled()
  @give_way_to(Session { garden: take aside.garden, canvas_size: @canvas_size, is_tended: true })
}

pub fn Session.bed_offer(self) -> Offer? {
  claim (result is none) == (@aside is none)
  claim (result?.notice == "Your bed has been set aside.") == (@aside?.was_just_left == true)

  notice = if (try @aside).was_just_left {
    "Your bed has been set aside."
  } else {
    "The last bed that you worked in is still set aside."
  }

  Offer { number: @bed_changes, notice, button: "Bring it back", order: :bring_back }
}

fn Session.press(edit self, tool: Tool, at: Vec2) {
  @stroke = none  // Even a press that's refused ends the last stroke.
  pulls = @garden.bed.pulls
  @stroke = Stroke.begin(edit @garden, tool, at)
  @is_tended = true
  if @garden.bed.pulls != pulls { @pull_offer_left = pull_offer_seconds }
}

pub fn Session.pull_offer(self) -> Offer? {
  pulled = try @garden.bed.pulled
  name = match pulled {
    :plant(plant) if plant.is_alive() => "the {plant.species.name}"
    :plant(plant) => "the dead {plant.species.name}"
    :stone(_, _) => "a stone"
  }

  notice = "You pulled up {name}."
  Offer { number: @garden.bed.pulls, notice, button: "Put it back", order: :put_back }
}

pub fn Session.run_down_pull_offer(edit self, seconds: F64) {
  @pull_offer_left -= seconds
  if @pull_offer_left <= 0.0 { @garden.bed.forget_pulled() }
}

fn Session.inspect(edit self, at: Vec2) {
  @followed = picking.plant_near(@garden, at).map(index => @garden.bed.plants[index].id)
}

// A refusal ends the stroke, so the gardener only hears it once.
fn Session.drag(edit self, to: Vec2) {
  var stroke = @stroke.take() else return
  stroke.drag(edit @garden.bed, to)
  @stroke = stroke
}

// The gardener's hand works in real time, whatever the garden's speed.
pub fn Session.advance(edit self, seconds: F64, speed: F64) {
  if @stroke is some(stroke) { stroke.hold(edit @garden.bed, seconds) }
  @steps_due += seconds * speed * steps_a_second
  while @steps_due >= 1.0 {
    @garden.step()
    @steps_due -= 1.0
  }

  if not @garden.bed.plants.any(plant => @followed == plant.id) { @followed = none }
}
