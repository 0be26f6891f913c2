const here = Spot { x: 0, y: 0 }

fn puff(host: Size, strength: Strength, away: Distance) -> Puff {
  Puff { host, at: Spot { x: away, y: 0 }, radius: 300, strength }
}

test "still, empty air smells of nothing" { expect strongest([], here, 3) is none }

test "a faint scent that arrives beats a strong one that falls short" {
  expect strongest([puff(0, 900, 301), puff(1, 1, 300)], here, 2) == 1
  expect strongest([puff(0, 900, 301)], here, 2) is none
}

test "the puffs from one host add up" {
  expect strongest([puff(2, 30, 0), puff(1, 50, 0), puff(2, 30, 100)], here, 3) == 2
}

test "a tie goes to the host that was planted first" {
  expect strongest([puff(2, 40, 0), puff(1, 40, 0)], here, 3) == 1
}
