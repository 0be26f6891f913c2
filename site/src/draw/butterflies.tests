import ../sim/meadow
import ./daylight { Daylight }

test "a butterfly keeps near its flowers, and is gone once they're drained" {
  stage = Stage(vec2(1280, 800), 5, Daylight.after(0.0))
  var plot = meadow.plot(:thyme, [])
  living = flight(each(0..9), plot, stage)
  expect living.presence == 1
  expect (living.point - stage.point_of(plot.vine.hosts[0].at.inches())).length() < 9
  for _ in 0..400 { plot.step() }
  expect flight(0, plot, stage).presence == 0
}
