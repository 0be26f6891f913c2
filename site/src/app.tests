import shading { vec2 }
import test_tabs { open_tab, wait }
import ./draw/stage { to_ground }
import ./looking {
  color_at, colors_near, develop, first_game, is_blue, is_green, layout, open_meadow,
}

with test_tabs

test "a browser without a GPU is told so" {
  tab = open_tab("/")
  wait(1s)
  expect tab.is_visible("This page needs WebGPU.")
}

test "there's sky above, blades of grass below, and water where the brook is" {
  set_time_limit(3m)
  tab = open_meadow()
  develop(tab)
  expect colors_near(tab, vec2(0, -61), spacing: 4).any(is_blue)

  grass = colors_near(tab, layout.point_of(vec2(0, 70)))
  greens = grass.map(color => color.g).sorted()
  expect grass.all(is_green) and greens[24] - greens[0] > 20

  brook = first_game().meadow.brook
  across = List.filled_by(150, x => vec2(F32(x), 76))
  middle = across.min_by(at => brook.distance(at).to_int_clamped()) else panic("it isn't empty")
  expect is_blue(color_at(tab, layout.point_of(middle) + to_ground))
}
