import shading { vec2 }
import ./breeze { Weather }

const thyme = vec2(80, 40)

// The air after a thyme has been scenting it for eight seconds, perhaps with a fan beside it.
fn scented(fan: Vec2? = none) -> Air {
  var air = Air(), breeze = Breeze(Weather { veer: 0, phase: 0 })
  for tick in 0..80 {
    if fan is some(velocity) { breeze.fan(thyme, velocity, clock.seconds(tick)) }
    if tick % 4 == 0 { air.release(0, :thyme, thyme, tick) }
    air.drift(breeze, tick)
  }

  air
}

fn reaches(air: Air, offset: Vec2) -> Bool {
  scent.strongest(air.puffs(), Spot.nearest(thyme + offset), 1) is not none
}

test "scent carries downwind, but not upwind or for ever" {
  air = scented()
  expect reaches(air, vec2(-15, 0))
  expect not reaches(air, vec2(6, 0)) and not reaches(air, vec2(-40, 0))
}

test "fanning carries scent against the breeze" {
  air = scented(fan: vec2(9, 0))
  expect reaches(air, vec2(20, 0)) and not reaches(air, vec2(-15, 0))
}

test "a puff spreads and weakens as it ages" {
  puffs = scented().puffs()
  expect puffs.size == 17
  expect (puffs[0].radius, puffs[0].strength) == (600, 5)
  expect (puffs[16].radius, puffs[16].strength) == (280, 142)
}

test "one host's scent can be cleared without another's" {
  var air = scented()
  air.release(1, :daisy, thyme, 80)
  air.clear(0)
  expect air.wafts.map(waft => waft.host) == [1]
}
