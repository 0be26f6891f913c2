const steady = Weather { veer: 0, phase: 0 }
const middle = vec2(80, 40)

// What a gust that was fanned from the middle at time 0 adds to the wind.
fn added_by(velocity: Vec2, place: Vec2, time: F32) -> Vec2 {
  var fanned = Breeze(steady)
  fanned.fan(middle, velocity, 0)
  fanned.at(place, time) - Breeze(steady).at(place, time)
}

test "left alone, the breeze comes off the hedge" (seconds: u16) {
  expect Breeze(steady).at(middle, F32(seconds)).x < -2
}

test "a gust blows the way that it was fanned, nearby and for a while" {
  push = added_by(vec2(0, 8), middle, 0.5)
  expect push.y > 6 and push.x.abs() < 0.1
  expect added_by(vec2(0, 8), middle + vec2(50, 0), 0.5) == Vec2.zero()
  expect added_by(vec2(0, 8), middle, 4) == Vec2.zero()
}

test "no amount of fanning makes a gale" {
  var breeze = Breeze(steady)
  for _ in 0..500 { breeze.fan(middle, vec2(9000, 0), 0) }
  expect breeze.gusts.size == 40 and breeze.at(middle, 0.5).length() < 20.01
  breeze.forget_old_gusts(4)
  expect breeze.gusts.is_empty()
}
