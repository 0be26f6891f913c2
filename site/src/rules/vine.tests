fn along(x: Int) -> Spot { Spot { x, y: 0 } }

// Grows a stem straight toward the hedge, and returns how many of the segments were paid for.
fn extend(edit vine: Vine, stem: Size, segments: Int) -> Int {
  var grown = 0
  for _ in 0..segments {
    if vine.grow(stem, along(vine.stems[stem].end().x + 80)) is not none { grown += 1 }
  }

  grown
}

// The vine has leapt from a nettle to a clover, by stem 0, and stem 1 has just sprouted from there.
// The nettle's coil has 20 drops left, and the clover's has none yet.
fn after_one_leap() -> Vine {
  var vine = Vine(:nettle, along(0))
  vine.plant(:clover, along(500))
  for _ in 0..4 { vine.drink(0) }
  _ = extend(edit vine, vine.sprout(0), 5)
  _ = vine.grip(0, 1)
  _ = vine.sprout(1)
  vine
}

test "what's taken is stored or spent" {
  expect after_one_leap().ledger() == Ledger { taken: 40, stored: 20, spent: 20 }
}

test "a full coil leaves its host alone" {
  var vine = Vine(:nettle, along(0))
  for _ in 0..50 { vine.drink(0) }
  expect vine.ledger() == Ledger { taken: 60, stored: 60, spent: 0 }
}

test "a stem stops where it is once its host is drained" {
  var vine = Vine(:thyme, along(0))
  stem = vine.sprout(0)
  for _ in 0..100 {
    vine.drink(0)
    _ = extend(edit vine, stem, 1)
  }

  expect vine.ledger() == Ledger { taken: 260, stored: 0, spent: 260 }
  expect vine.stems[stem].end() == along(65 * 80)
}

test "a tip draws on the nearest coil first, and then on the one before" {
  var vine = after_one_leap()
  vine.drink(1)
  expect vine.grow(1, along(580)) == 1
  expect vine.grow(1, along(660)) == 0
  expect extend(edit vine, 1, 10) == 4
}

test "nothing crosses a cut, but the part beyond it lives on its own host" {
  var vine = after_one_leap()
  vine.cut(0, 3)
  expect extend(edit vine, 1, 10) == 0
  vine.drink(1)
  expect extend(edit vine, 1, 10) == 1
  expect vine.coils[0].stored == 20
}

test "a stem grips only a free host that it touches" {
  var vine = after_one_leap()
  vine.plant(:daisy, along(820))
  expect not vine.grip(1, 1)
  _ = extend(edit vine, 1, 1)
  expect not vine.grip(1, 2)
  _ = extend(edit vine, 1, 1)
  expect vine.grip(1, 2) and vine.holds(2)
}

test "sap never runs sideways to another branch" {
  var vine = after_one_leap()
  for _ in 0..5 { vine.drink(1) }
  sibling = vine.sprout(0)
  expect extend(edit vine, sibling, 10) == 5
  expect vine.coils.map(coil => coil.stored) == [0, 35]
}

test "a stem can't grip a tussock" {
  var vine = Vine(:nettle, along(0))
  vine.plant(:tussock, along(100))
  expect not vine.grip(vine.sprout(0), 1) and not vine.holds(1)
}
