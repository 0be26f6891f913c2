// Tests of what the page shows of an orchid.
import shading { Vec2, direction, vec2 }
import test_tabs { BrowserTab, TestColor, becomes_true, css, wait }
import ./draw/daylight { Daylight }
import ./draw/stage { Stage }
import ./fitting { fit, pixel_at }
import ./looking { color_at, develop, layout, open_second_meadow, orchid_in, point_at, second_game }

with test_tabs

test "an orchid has a note, it can't be moved, and the guide has it and the tussock" {
  set_time_limit(20m)
  tab = open_second_meadow()
  tab.press("2")
  point_at(tab, layout.point_of(orchid_in(second_game())) - vec2(0, 8))
  wait(400ms)
  expect tab.texts(css(".note h3")) == ["Fragrant orchid Gymnadenia conopsea"]
  expect tab.is_visible("Free, with 300 sap and a scent of 120.")

  tab.pointer_down()
  point_at(tab, layout.point_of(vec2(6, 10)))
  tab.pointer_up()
  wait(400ms)
  expect tab.is_visible("An orchid can't be moved. It needs the fungus in its soil.")
  expect tab.texts(css(".left")) == ["6", "10", "8"]

  tab.click("Guide")
  expect tab.texts(css(".entries h3"))
    == ["Fragrant orchid Gymnadenia conopsea", "Tussock Deschampsia cespitosa"]
}

fn is_orchid_pink(color: TestColor) -> Bool {
  color.r > 225 and color.b > 215 and color.g < color.b - 25
}

// How many pixels are an orchid's bright pink, in the column above the place where a plant stands.
fn pink_above(tab: BrowserTab, stage: Stage, at: Vec2) -> Int {
  foot = pixel_at(stage, stage.point_of(at))
  List
    .filled_by(
      60,
      k => tab.color_at(css("canvas"), foot.x + F64(k % 3 - 1), foot.y - F64(k / 3 + 6)),
    )
    .count(is_orchid_pink)
}

test "on a phone, by day and at full night, an orchid can be told from the clover and the thyme" {
  set_time_limit(20m)
  tab = open_second_meadow()
  stage = fit(tab, 375, 600)
  game = second_game()
  others = game.meadow.vine.hosts.filter(host => host.species is :clover | :thyme)
  expect Daylight.after(205.0).night == 1 and others.size > 10
  for is_night in [false, true] {
    if is_night {
      tab.press("h")
      wait(70s)
    }

    develop(tab)
    expect pink_above(tab, stage, orchid_in(game)) > 25
    expect others.all(host => pink_above(tab, stage, host.at.inches()) < 5)
  }
}

// How many points on the ring round a place are red.
fn red_around(tab: BrowserTab, at: Vec2) -> Int {
  develop(tab)
  List
    .filled_by(20, k => color_at(tab, layout.point_of(at) + direction(F32(k)) * 5.5))
    .count(color => color.r > 200 and color.r > color.g + 60 and color.r > color.b + 60)
}

test "an orchid that's gripped is marked and warned of, and its death ends the game" {
  set_time_limit(20m)
  tab = open_second_meadow()
  orchid = orchid_in(second_game())
  expect red_around(tab, orchid) == 0 and tab.count(css(".alarm")) == 0
  tab.press("g")
  expect becomes_true(60s, () => tab.has_text(css(".advice"), "The vine has hold of an orchid!"))
  expect red_around(tab, orchid) > 10 and tab.count(css(".alarm")) == 1
  wait(40s)
  expect tab.is_visible("An orchid has died") and tab.is_visible("Another meadow")
  expect tab.has_text(css(".outcome"), "The vine killed") and tab.count(css(".stars")) == 0
  expect red_around(tab, orchid) > 10
}
