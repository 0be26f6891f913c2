// The light, which passes through a long day and a short, moonlit night.
import math { tau }
import shading { Rgb, rgb, sin, smoothstep }

const day_seconds = 330.0

// `light` falls on everything. `night` runs from 0 to 1.
pub data Daylight { light: Rgb, zenith: Rgb, horizon: Rgb, night: F32 }

const noon = Daylight {
  light: rgb(1.2, 1.17, 1.02),
  zenith: rgb(0.16, 0.42, 0.95),
  horizon: rgb(0.8, 0.95, 1),
  night: 0,
}

const sunset = Daylight {
  light: rgb(1.3, 0.86, 0.58),
  zenith: rgb(0.26, 0.22, 0.5),
  horizon: rgb(1.7, 0.72, 0.3),
  night: 0.1,
}

const moonlight = Daylight {
  light: rgb(0.24, 0.33, 0.62),
  zenith: rgb(0.008, 0.014, 0.06),
  horizon: rgb(0.05, 0.09, 0.22),
  night: 1,
}

// The page opens in the morning.
pub fn Daylight.after(seconds: F64) -> Daylight {
  sun_height = sin(F32((seconds % day_seconds) / day_seconds * tau) + 0.45) + 0.45
  moonlight
    .mix(sunset, smoothstep(-0.35, 0.1, sun_height))
    .mix(noon, smoothstep(0.2, 1, sun_height))
}

fn Daylight.mix(self, other: Daylight, share: F32) -> Daylight {
  Daylight {
    light: @light.mix(other.light, share),
    zenith: @zenith.mix(other.zenith, share),
    horizon: @horizon.mix(other.horizon, share),
    night: @night + (other.night - @night) * share,
  }
}

test "night falls and lifts, and is never too dark to play in" {
  expect Daylight.after(0.0).night < 0.05 and Daylight.after(330.0).night < 0.05
  expect Daylight.after(225.0).night == 1 and Daylight.after(225.0).light.g > 0.3
}
