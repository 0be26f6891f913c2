// Tests of snipping the coil off an orchid. aiming.tests has which taps are on one.
import shading { Vec2, direction, vec2 }
import test_tabs { BrowserTab, css, wait }
import ../rules/spot { Spot }
import ../sim/game { Game, Refusal, with_snips }
import ./helpers/games { aim_at, orchid_ids, place_of, play_out }
import ./helpers/meadow_two { at_the_first_grip, orchid_at, orchid_id, pause_at_the_grip, warning }
import ./helpers/pictures { colors_near, develop, is_orange, pink_around, red_around }
import ./helpers/tabs { click_place, layout, open_meadow }

fn sap_left(game: Game) -> Int { game.meadow.vine.hosts[orchid_id].sap }

fn is_scented(game: Game) -> Bool { game.meadow.air.wafts.any(waft => waft.host == orchid_id) }

test "a snip at a held orchid's foot frees it, and its scent is back within a second" {
  var game = at_the_first_grip()
  expect orchid_ids(game) == [orchid_id]
    and game.meadow.vine.hosts[orchid_id].at == Spot.nearest(orchid_at)
  expect game.meadow.tick == 316 and not is_scented(game)
  game.snip(aim_at(orchid_at))
  expect not game.meadow.vine.holds(orchid_id) and sap_left(game) == 300
  expect game.supplies.snips == 9 and game.is_tended
  for _ in 0..10 { game.step() }
  expect is_scented(game)
}

test "a freed orchid keeps its sap until another tip grips it, and then it can die" {
  var game = at_the_first_grip()
  game.snip(aim_at(orchid_at))
  while not game.meadow.vine.holds(orchid_id) {
    game.step()
    expect sap_left(game) == 300 and game.ending is none
  }

  expect game.meadow.tick == 391 and not is_scented(game)
  while game.ending is none { game.step() }
  expect game.ending?.verdict == :orchid_died
}

test "an orchid that's gripped again can be freed again" {
  var game = at_the_first_grip()
  game.snip(aim_at(orchid_at))
  while sap_left(game) > 250 { game.step() }
  game.snip(aim_at(orchid_at))
  expect not game.meadow.vine.holds(orchid_id) and game.supplies.snips == 8
  expect game.meadow.vine.coils.count(coil => coil.host == orchid_id) == 2
}

test "a snip frees an orchid with no whole stem in reach, and one more there is refused" {
  var game = at_the_first_grip()
  stem = game.meadow.vine.coils.last()?.stem else panic("a stem led to the orchid")
  joint =
    game.meadow.vine.stems[stem].path.last_where(at => (at.inches() - orchid_at).length() >= 4)
  game.snip(aim_at((joint else panic("it came from farther off")).inches()))
  expect game.meadow.vine.holds(orchid_id) and not game.meadow.vine.stems[stem].is_whole()

  stems = game.meadow.vine.stems
  game.snip(aim_at(orchid_at))
  expect not game.meadow.vine.holds(orchid_id) and game.meadow.vine.stems == stems
  expect game.supplies.snips == 8
  expect game.snip(aim_at(orchid_at)) fails Refusal.nothing_there
  expect game.supplies.snips == 8
}

test "with no snips left, an orchid stays held" {
  var game = with_snips(at_the_first_grip(), 0)
  expect game.snip(aim_at(orchid_at)) fails Refusal.used_up
  expect game.meadow.vine.holds(orchid_id)
}

test "an orchid is freed from 2.59 inches away on any side, and not from 2.61" {
  gripped = at_the_first_grip()
  for bearing in 0..12 {
    var near = copy gripped, far = copy gripped
    near.snip(aim_at(orchid_at + direction(F32(bearing)) * 2.59))
    _ = far.snip(aim_at(orchid_at + direction(F32(bearing)) * 2.61)) catch :nothing_there {}
    expect not near.meadow.vine.holds(orchid_id) and far.meadow.vine.holds(orchid_id)
  }
}

test "a coil that came off with the sap for a bud never drinks, buds or feeds a stem again" {
  var game = at_the_first_grip()
  coil = game.meadow.vine.coils.size - 1
  while game.meadow.vine.stems.all(stem => stem.coil != coil) { game.step() }
  while game.meadow.vine.coils[coil].stored < 40 { game.step() }
  game.snip(aim_at(orchid_at + vec2(2.5, 0)))
  freed = game.meadow.vine
  while game.ending is none {
    game.step()
    vine = game.meadow.vine
    expect vine.coils[coil] == freed.coils[coil]
    expect vine.stems.filter(stem => stem.coil == coil)
      == freed.stems.filter(stem => stem.coil == coil)
  }
}

test "a dead orchid can't be freed, since the game is over" {
  var game = at_the_first_grip()
  while game.ending is none { game.step() }
  expect game.snip(aim_at(orchid_at)) fails Refusal.game_over
  expect game.meadow.vine.holds(orchid_id) and sap_left(game) == 0
}

test "in a meadow of three orchids, a player who frees each at once loses none while snips last" {
  set_time_limit(5m)
  var snips_used = 0
  for seed in 0..6 {
    var game = Game(7, seed)
    game.wake()
    while game.ending is none {
      for id in orchid_ids(game) {
        if game.supplies.snips == 0 or not game.meadow.vine.holds(id) { continue }
        expect game.meadow.vine.hosts[id].sap == 300
        game.snip(aim_at(place_of(game, id)))
      }

      game.step()
    }

    expect game.ending?.verdict != :orchid_died or game.supplies.snips == 0
    snips_used += 10 - game.supplies.snips
  }

  expect snips_used > 12
}

test "snipping a gripped orchid whenever a stem leaves it saves it" {
  set_time_limit(2m)
  var game = Game(2, 1)
  is_snipped = each(false, true)
  ending = play_out(edit game, (edit same) => {
    vine = same.meadow.vine
    is_leaving =
      same.meadow.tips.any(tip => vine.coils[vine.stems[tip.stem].coil].host == orchid_id)
    if is_snipped and is_leaving { same.snip(aim_at(orchid_at)) }
  })

  expect game.meadow.vine.coils.any(coil => coil.host == orchid_id)
  expect (ending == :orchid_died) == not is_snipped
}

test "a snip frees an orchid and ends the warning, until another tip grips it" with test_tabs {
  set_time_limit(20m)
  tab = open_meadow(level: 2)
  pause_at_the_grip(tab)
  click_place(tab, orchid_at)
  expect tab.texts(css(".left")) == ["6", "9", "8"] and tab.count(css(".alarm")) == 0
  expect tab.is_visible("Free, with 300 sap and a scent of 120.")
  tab.press("q")
  expect red_around(tab, orchid_at) == 0 and pink_around(tab, orchid_at) > 10

  tab.press("p")
  wait(1s)
  expect tab.has_text(css(".advice"), "Lead the dodder to the hedge")
  wait(8s)
  expect tab.is_visible(warning)
  expect red_around(tab, orchid_at) > 10 and tab.count(css(".alarm")) == 1
  wait(40s)
  expect tab.is_visible("An orchid has died")
}

test "pausing leaves the warning, until the orchid is freed" with test_tabs {
  set_time_limit(20m)
  tab = open_meadow(level: 2)
  pause_at_the_grip(tab)
  wait(400ms)
  expect tab.texts(css(".advice")) == ["Paused. {warning}"]
  click_place(tab, orchid_at)
  tab.press("q")
  wait(400ms)
  expect tab.texts(css(".advice")) == ["Paused. You can still plant, move and snip."]
}

// How many pixels are the vine's orange, where a coil's upper turns would be on a plant.
fn coil_pixels(tab: BrowserTab, at: Vec2) -> Int {
  develop(tab)
  colors_near(tab, layout.point_of(at) - vec2(0, 1.5)).count(is_orange)
}

test "no coil is drawn on an orchid that has been freed" with test_tabs {
  set_time_limit(20m)
  tab = open_meadow(level: 2)
  pause_at_the_grip(tab)

  // A coil takes two seconds to wind up the stalk.
  tab.press("p")
  wait(2s)
  tab.press("p")
  expect coil_pixels(tab, orchid_at) > 5
  click_place(tab, orchid_at)
  tab.press("q")
  expect coil_pixels(tab, orchid_at) == 0
}
