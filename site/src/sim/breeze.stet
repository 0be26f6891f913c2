// The wind: a prevailing breeze that veers slowly, and the gusts that the player fans. It's a
// formula of place and time, so the scent on the CPU and the grass on the GPU feel the same air.
import math { pi }
import shading { Vec2, direction, exp, noise, sin, smoothstep, vec2 }

const gust_seconds: F32 = 3.2
const gust_radius: F32 = 14
const strongest_gust: F32 = 9
const most_gusts = 40

// Speeds are in inches a second.
const prevailing_speed: F32 = 3.2
const top_speed: F32 = 20

pub data Gust { from: Vec2, velocity: Vec2, born: F32 }

// `veer` is how far the breeze can swing, in radians, from blowing straight off the hedge.
pub data Weather { veer: F32, phase: F32 }

pub type Breeze { pub readonly weather: Weather, pub readonly gusts: List<Gust> = [] }

pub fn Breeze.new(weather: Weather) -> Breeze { Breeze { weather } }

// Sends off a gust. However hard the fan is waved, there's a limit to its strength.
pub fn Breeze.fan(edit self, from: Vec2, velocity: Vec2, time: F32) {
  if @gusts.size == most_gusts { _ = @gusts.remove(0) }
  @gusts.push(Gust { from, velocity: limited(velocity, strongest_gust), born: time })
}

pub fn Breeze.forget_old_gusts(edit self, time: F32) {
  @gusts.retain(gust => time - gust.born < gust_seconds)
}

pub fn Breeze.at(self, place: Vec2, time: F32) -> Vec2 { wind(@weather, @gusts, place, time) }

pub fn wind(weather: Weather, gusts: [Gust], place: Vec2, time: F32) -> Vec2 {
  var total = weather.prevailing(time) + eddy(place, time)
  for gust in gusts { total += gust.at(place, time) }
  limited(total, top_speed)
}

pub fn Weather.prevailing(self, time: F32) -> Vec2 {
  swing = sin(time * 0.071 + @phase) * 0.7 + sin(time * 0.19 + @phase * 3) * 0.3
  direction(F32(pi) + swing * @veer) * prevailing_speed
}

// Small swirls, which make a plume of scent meander.
fn eddy(place: Vec2, time: F32) -> Vec2 {
  direction(noise(place * 0.06 + vec2(time * 0.15, 0)) * 11) * 0.9
}

// A gust is a smoke ring seen edge on. It pushes air through its middle, and curls it back round
// its sides.
fn Gust.at(self, place: Vec2, time: F32) -> Vec2 {
  age = time - @born
  offset = (place - @from - @velocity * (age * 0.7)) / gust_radius
  if offset.length_squared() > 6 { return Vec2.zero() }

  strength = smoothstep(0, 0.2, age) * smoothstep(gust_seconds, 0.2, age)
  curl = offset.perpendicular() * @velocity.cross(offset)
  (@velocity + curl) * (strength * exp(-offset.length_squared()))
}

fn limited(velocity: Vec2, speed: F32) -> Vec2 {
  velocity * (speed / max(velocity.length(), speed))
}
