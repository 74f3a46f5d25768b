// The weather and the time of day, which depend only on the garden's age.
import math { tau }
import shading { smoothstep }

const day_seconds = 330.0
const seconds_between_showers = 170.0

// `sun` is the sun's angle from sunrise. `cloud` and `rain` run from 0.0 to 1.0.
pub data Weather { seconds: F32, sun: F32, cloud: F32, rain: F32 }

pub fn Weather.at(seconds: F64) -> Weather {
  from_shower = F32(seconds % seconds_between_showers - 140.0).abs()
  Weather {
    seconds: F32(seconds),
    sun: F32(seconds % day_seconds / day_seconds * tau),
    cloud: smoothstep(22, 9, from_shower),
    rain: smoothstep(10, 5, from_shower),
  }
}

expect Weather.at(40.0).rain == 0 and Weather.at(40.0).cloud == 0
expect Weather.at(140.0).rain == 1 and Weather.at(310.0).rain == 1
