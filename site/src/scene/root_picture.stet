// One plant's roots, kept on the GPU from frame to frame.
import gpu
import graphics { RenderPass }
import ../rules/plant { Plant }
import ./spark { Spark, sparks_of }
import ./strand { Strand, Style }
import ./survey

// Old roots change slowly, and a whole survey of a large plant takes much of a frame.
fn turns_between_surveys(plant: Plant) -> Int { 4 + plant.roots.segments.size / 2000 }

// `settled` has every segment as of the last whole survey, and `fresh` has those laid since.
// A dead plant's picture is final, and the shader does the rest of its darkening.
pub type RootPicture {
  settled: gpu.Buffer<Strand>,
  settled_at: Size,
  fresh: gpu.Buffer<Strand>,
  sparks: gpu.Buffer<Spark>,
  fresh_at: Size,
  is_final: Bool,
}

pub fn RootPicture.new(plant: Plant) -> RootPicture {
  claim result.settled.size == plant.roots.segments.size

  // Living roots go over dead ones, and old thick ones over young ones.
  all = survey.strands(plant)
  layered =
    all.filter(strand => not strand.is_alive()) + all.filter(strand => strand.is_alive()).reversed()
  RootPicture {
    settled: gpu.Buffer.of(layered),
    settled_at: plant.age,
    fresh: gpu.Buffer.of(List<Strand>()),
    sparks: gpu.Buffer.of(sparks_of(plant)),
    fresh_at: plant.age,
    is_final: not plant.is_alive(),
  }
}

pub fn RootPicture.update(edit self, plant: Plant) {
  claim if not old @is_final and plant.age != old @fresh_at {
    @settled.size + @fresh.size == plant.roots.segments.size
  }

  if @is_final { return }
  is_survey_due = plant.age >= @settled_at + turns_between_surveys(plant) or not plant.is_alive()

  // A picture with more segments than its plant would be of some other plant.
  if is_survey_due or @settled.size > plant.roots.segments.size {
    self = RootPicture(plant)
  } else if plant.age != @fresh_at {
    @fresh = gpu.Buffer.of(survey.strands(plant, first: @settled.size))
    @sparks = gpu.Buffer.of(sparks_of(plant))
    @fresh_at = plant.age
  }
}

pub fn RootPicture.draw(self, edit pass: RenderPass, style: Style) {
  claim any draw_strands(_, strands) returned _ { identical(strands, @settled) }
  claim any draw_strands(_, strands) returned _ { identical(strands, @fresh) }

  draw_strands(edit pass, @settled, style)
  draw_strands(edit pass, @fresh, style)
  pass.draw_quads(
    @sparks,
    :add,
    spark => spark.quad(style),
    (pixel, spark) => spark.color_at(pixel.uv, style),
  )
}

fn draw_strands(edit pass: RenderPass, strands: gpu.Buffer<Strand>, style: Style) {
  pass.draw_quads(
    strands,
    :alpha,
    strand => strand.quad(style),
    (pixel, strand) => strand.color_at(pixel.position_2d(), style),
  )
}
