import ./spot { Spot }

// A vine that has drained its first host, a thyme, and has a stem that's touching the hedge.
fn at_the_hedge() -> Vine {
  var vine = Vine(:thyme, Spot { x: 0, y: 0 })
  vine.plant(:hawthorn, Spot { x: 100, y: 0 })
  stem = vine.sprout(0)
  for _ in 0..65 {
    vine.drink(0)
    _ = vine.grow(stem, Spot { x: 0, y: 0 })
  }

  vine
}

test "touching the hedge isn't a crossing until there's a coil on it" {
  var vine = at_the_hedge()
  expect judge(vine, 2, false) is none and judge(vine, 2, true) == :starved
  expect vine.grip(0, 1)
  expect judge(vine, 2, false) == :crossed
}

test "if the hedge is reached as the meadow dies, the game is lost" {
  var vine = at_the_hedge()
  expect vine.grip(0, 1)
  expect killed(vine) == 1 and judge(vine, 1, false) == :smothered
}
