// Everything that's behind the shoots: the sky, its clouds and its rain, and far hills.
import shading { Rgb, Vec2, cos, exp, fract, noise, rgb, sin, smoothstep, srgb, vec2, white }
import ../weather { Weather }
import ./paint { coverage, dice, rough_noise }

// `light` is the color that the sky casts on the leaves.
data Palette { zenith: Rgb, horizon: Rgb, light: Rgb }

const noon = Palette { zenith: srgb(0x7db9e0), horizon: srgb(0xf6f0d8), light: white }
const dusk = Palette { zenith: srgb(0x7786bd), horizon: srgb(0xffc08a), light: rgb(1, 0.72, 0.55) }

const midnight = Palette {
  zenith: srgb(0x111a3c),
  horizon: srgb(0x3c4d7c),
  light: rgb(0.3, 0.4, 0.62),
}

const meadow = srgb(0x7aa46c)

fn Palette.mix(self, other: Palette, t: F32) -> Palette {
  Palette {
    zenith: @zenith.mix(other.zenith, t),
    horizon: @horizon.mix(other.horizon, t),
    light: @light.mix(other.light, t),
  }
}

fn Palette.overcast(self) -> Palette {
  gray = rgb(0.8, 0.93, 1.08) * @horizon.g
  Palette { zenith: gray * 0.3, horizon: gray * 0.66, light: @light * 0.8 }
}

pub type Sky { weather: Weather, palette: Palette, sun_at: Vec2, night: F32 }

pub fn Sky.new(weather: Weather, bed_width: F32) -> Sky {
  // It's summer, so the sun is up for most of the day.
  height = sin(weather.sun) + 0.45
  night = smoothstep(-0.05, -0.45, height)
  clear = dusk.mix(noon, smoothstep(0.2, 1.1, height)).mix(midnight, night)
  sun_at = vec2((0.5 - cos(weather.sun) * 0.4) * bed_width, height * -180)
  Sky { weather, palette: clear.mix(clear.overcast(), weather.cloud), sun_at, night }
}

pub fn Sky.light(self) -> Rgb { @palette.light }

pub fn Sky.color_at(self, at: Vec2, pixel_size: F32) -> Rgb {
  var color = @palette.zenith.mix(@palette.horizon, exp(min(at.y + 50, 0) / 130))
  color += (@sunshine(at, pixel_size) + white * @starlight(at, pixel_size)) * (1 - @weather.cloud)

  billow = rough_noise((at - vec2(@weather.seconds * 4, 0)) / vec2(300, 75))
  cloud = smoothstep(0.52, 0.72, billow + @weather.cloud * 0.12) * smoothstep(-70, -170, at.y)
  color = color.mix(@palette.horizon * 1.08, cloud * 0.8)

  // Three ridges, each nearer and less hazy than the last, with hedges along their tops.
  for k in 0..3 {
    near = F32(k)
    hedge = smoothstep(0.5, 0.7, noise(vec2(at.x / 70, near * 5))) * (2 + noise(at / 5) * 3) * near
    ridge = near * 24 - 60 - noise(vec2(at.x / 330, near * 9)) * (60 - near * 16) - hedge
    haze = 0.66 - near * 0.2 + smoothstep(0, 70, at.y - ridge) * 0.12
    hill = (meadow * @palette.light * (1 - @night * 0.8)).mix(
      @palette.horizon.mix(@palette.zenith, 0.3),
      haze,
    )
    color = color.mix(hill, coverage(ridge - at.y, pixel_size + 1))
  }

  color.mix(@palette.horizon * 1.7, @raindrops(at, pixel_size))
}

fn Sky.sunshine(self, at: Vec2, pixel_size: F32) -> Rgb {
  distance = (at - @sun_at).length()
  @palette.light * rgb(1, 0.8, 0.45)
    * ((coverage(distance - 17, pixel_size + 2) + exp(-distance / 70) * 0.5) * (1 - @night))
}

fn Sky.starlight(self, at: Vec2, pixel_size: F32) -> F32 {
  roll = dice(at / 22)
  distance = ((at / 22).map(fract) - 0.1 - roll.xy() * 0.8).length() * 22
  coverage(distance - 0.7, pixel_size) * roll.z.powi(5) * @night
}

fn Sky.raindrops(self, at: Vec2, pixel_size: F32) -> F32 {
  falling = vec2(at.x - at.y * 0.18, at.y - fract(@weather.seconds / 20) * 13_000) / vec2(9, 60)
  roll = dice(falling)
  offset = (falling.map(fract) - 0.25 - roll.xy() * 0.5) * vec2(9, 60)
  streak = coverage(offset.x.abs() - 0.3, pixel_size) * smoothstep(15, 2, offset.y.abs())
  if roll.z < @weather.rain * 0.6 { streak * 0.7 } else { 0 }
}
