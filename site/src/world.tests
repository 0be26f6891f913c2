fn pass(edit world: World, seconds: Int) {
  for _ in 0..seconds * 4 { world.pass_time(0.25) }
}

test "time stops while it's paused, and runs three times as fast when it's hurried" {
  var world = World()
  world.handle(:toggle(:paused))
  pass(edit world, 2)
  expect world.game.meadow.tick == 0
  world.handle(:toggle(:hurried))
  pass(edit world, 2)
  expect 59 <= world.game.meadow.tick <= 60
  world.handle(:toggle(:hurried))
  expect world.pace == :steady
}

test "an arrow key blows the way that it points on the screen" (is_tall: Bool) {
  var world = World()
  if is_tall { world.resize(400, 800) }
  pass(edit world, 3)
  world.handle(:blow(vec2(0, 1)))
  expect world.game.meadow.breeze.gusts.map(gust => gust.velocity)
    == [if is_tall { vec2(-9, 0) } else { vec2(0, 9) }]
}
