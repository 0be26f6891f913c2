// Tests of what a tussock does to scent and tips, and how it's shown. aiming.tests has where one
// lands beside an orchid.
import shading { Vec2, direction, vec2 }
import test_tabs { css, wait }
import ../rules/host { seedlings }
import ../rules/spot { Spot }
import ../rules/verdict
import ../sim/air { Air, Waft }
import ../sim/game { Game, Refusal, Supplies }
import ../sim/land
import ./helpers/games { aim_at, places_beside, run }
import ./helpers/meadow_two { orchid_at, orchid_id }
import ./helpers/pictures { crown_colors, is_pale, reach_marks }
import ./helpers/plots { home, plot }
import ./helpers/tabs { click_place, layout, mouse_to_point, open_meadow }

test "a tussock costs a seedling or a move, keeps the usual distances, and is never a flower" {
  var game = Game(1, 1)
  expect game.plant(:tussock, aim_at(land.start + vec2(0, 5.4))) fails Refusal.blocked(:neighbor)
  game.plant(:tussock, aim_at(vec2(2, 2)))
  expect game.plant(:daisy, aim_at(vec2(2, 7.4))) fails Refusal.blocked(:neighbor)
  game.transplant(game.meadow.sown, vec2(2, 70))
  run(edit game, 1)
  expect game.supplies == Supplies { seedlings: 7, moves: 5 } and game.is_tended
  expect verdict.killed(game.meadow.vine) == 0 and game.fatal == 20
}

test "a tussock catches a puff that's less than eight inches off, and not one at just eight" {
  var air = Air()
  for host, offset in [vec2(7.99, 0), vec2(8, 0), vec2(-4.8, 6.4), vec2(-4.8, 6.39), vec2(0, 0)] {
    air.release(host, :thyme, home + offset, 0)
  }

  air.comb(Spot.nearest(home))
  expect air.wafts.map(waft => waft.host) == [1, 2]
}

// The wafts that a tussock at a place would have left alone.
fn beyond_reach(wafts: [Waft], tussock: Vec2) -> List<Waft> {
  wafts.filter(waft => (Spot.nearest(waft.at).inches() - tussock).length() >= 8)
}

test "a tussock takes the scent that's in its reach, of every kind, and changes no other" {
  var open =
    plot(:nettle, [(:hawthorn, vec2(60, 0)), (:orchid, vec2(60, 6)), (:daisy, vec2(60, -9))])
  var sheltered = copy open
  tussock = home + vec2(48, 0)
  if each(false, true) {
    sheltered.plant(:tussock, tussock)
  } else {
    sheltered.plant(:tussock, home - vec2(35, 35))
    expect sheltered.transplant(4, tussock)
  }

  expect sheltered.air.wafts == beyond_reach(open.air.wafts, tussock)
  for host in 1..3 {
    expect sheltered.air.wafts.count(waft => waft.host == host)
      < open.air.wafts.count(waft => waft.host == host)
  }

  // A puff that's caught stays gone, and the wind takes the rest just where it would have.
  var caught = List<(Size, Int)>()
  for _ in 0..100 {
    near = open.air.wafts.filter(waft => beyond_reach([waft], tussock).is_empty())
    caught.append(near.map(waft => (waft.host, waft.born)))
    expect sheltered.air.wafts
      == open.air.wafts.filter(waft => not caught.has((waft.host, waft.born)))
    open.rest()
    sheltered.rest()
  }
}

test "a tussock within seven inches of a plant catches each puff as it's let off" (bearing: u8) {
  var meadow = plot(:nettle, [(:orchid, vec2(30, 0))])
  meadow.plant(:tussock, home + vec2(30, 0) + direction(F32(bearing)) * 7)
  for _ in 0..80 {
    meadow.rest()
    expect meadow.air.wafts.all(waft => waft.born <= 0)
  }
}

test "a tip grows on through a tussock, and takes nothing from it" {
  var open = plot(:nettle, [])
  var meadow = copy open
  for _ in 0..100 { open.step() }
  meadow.plant(:tussock, open.vine.stems[0].path[9].inches())
  for _ in 0..100 { meadow.step() }
  expect meadow.vine.stems == open.vine.stems and meadow.vine.stems[0].path.size > 18
  expect meadow.tips == open.tips and meadow.vine.coils.map(coil => coil.host) == [0]
  expect meadow.vine.hosts[1].given() == 0 and verdict.killed(meadow.vine) == 0
}

test "a tussock hides an orchid while the vine sleeps, until it's moved away" {
  var game = Game(2, 1)
  fatal = game.fatal
  beside = places_beside(game, orchid_id).first_where(place => (place - orchid_at).length() == 6)
  game.plant(:tussock, aim_at(beside else panic("a place is kept free")))
  expect game.supplies.seedlings == 7 and game.fatal == fatal
  expect verdict.killed(game.meadow.vine) == 0
  run(edit game, 8)
  expect not game.meadow.air.wafts.any(waft => waft.host == orchid_id)

  far_off = List.filled_by(60, k => orchid_at + direction(F32(k)) * 30).first_where(place => {
    land.obstacle(place, game.meadow.brook, game.meadow.vine) is none
  })

  game.transplant(game.meadow.sown, far_off else panic("the meadow isn't full"))
  run(edit game, 1)
  expect game.supplies.moves == 5 and game.meadow.air.wafts.any(waft => waft.host == orchid_id)
}

test "a tip can still run into a hidden orchid, and grip it" {
  var game = Game(2, 1)
  game.plant(:tussock, aim_at(orchid_at))
  run(edit game, 10)
  game.wake()
  while game.ending is none and not game.meadow.vine.holds(orchid_id) {
    expect not game.meadow.air.wafts.any(waft => waft.host == orchid_id)
    game.step()
  }

  expect game.meadow.vine.holds(orchid_id)
}

test "a tussock's reach shows while it's placed, pointed at or carried, and at no other time"
    with test_tabs {
  set_time_limit(20m)
  tab = open_meadow()
  wait(1s)
  tab.click("Pause")
  (first, second) = (vec2(6, 10), vec2(6, 60))
  tab.click("Daisy")
  mouse_to_point(tab, layout.point_of(first))
  expect reach_marks(tab, first) == 0
  tab.press("9")
  expect reach_marks(tab, first) == 3 and tab.attribute("Tussock", "aria-pressed") == "true"

  click_place(tab, first)
  tab.press("2")
  expect reach_marks(tab, first) == 3
  expect tab.texts(css(".note h3")) == ["Tussock Deschampsia cespitosa"]
  expect tab.is_visible("No sap. It catches any scent within eight inches.")

  tab.pointer_down()
  mouse_to_point(tab, layout.point_of(second))
  expect reach_marks(tab, second) == 3
  tab.pointer_up()
  tab.press("q")
  expect reach_marks(tab, second) == 0
  expect tab.texts(css(".left")) == ["5", "10", "7"] and tab.is_visible("0 of 20")

  // Its plumes are paler than any grass.
  expect crown_colors(tab, layout.point_of(second)).count(is_pale) > 5
  expect crown_colors(tab, layout.point_of(first)).count(is_pale) == 0
}
