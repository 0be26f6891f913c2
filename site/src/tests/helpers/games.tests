// Helpers for tests that play a Game directly.
import shading { Vec2, vec2 }
import ../../rules/host { Host, Seedling }
import ../../rules/verdict { Verdict }
import ../../sim/aim { Aim }
import ../../sim/game { Game, game_in }
import ../../sim/land
import ../../sim/meadow { plot_at_the_last_sip }
import ../../world { first_seed }
import ./plots { plot }

// The game that the page opens with, after some ticks of being left alone.
pub fn first_game(ticks: Int = 0) -> Game {
  var game = Game(1, first_seed)
  for _ in 0..ticks { game.step() }
  game
}

pub fn run(edit game: Game, seconds: Int) {
  for _ in 0..seconds * 10 { game.step() }
}

pub fn play_out(edit game: Game, gardener: fn(edit Game)) -> Verdict? {
  game.wake()
  while game.ending is none and game.meadow.tick < 6000 {
    gardener(edit game)
    game.step()
  }

  game.ending?.verdict
}

// A tap at a place, which the picture says is on no plant.
pub fn aim_at(at: Vec2) -> Aim { Aim { at } }

pub fn place_of(game: Game, id: Size) -> Vec2 { game.meadow.vine.hosts[id].at.inches() }

pub fn newest(game: Game) -> Host {
  game.meadow.vine.hosts.last() else panic("a meadow has plants")
}

pub fn orchid_ids(game: Game) -> List<Size> {
  hosts = game.meadow.vine.hosts
  List.filled_by(hosts.size, id => Size(id)).filter(id => hosts[id].species == :orchid)
}

// The places within seven inches of a plant that the keys can reach, and that have room for a
// seedling.
pub fn places_beside(game: Game, host: Size) -> List<Vec2> {
  plant = place_of(game, host)
  places = List.filled_by(72 * 39, k => vec2(F32(k % 72 * 2 + 7), F32(k / 72 * 2)))
  places.filter(at => {
    (at - plant).length() <= 7 and land.obstacle(at, game.meadow.brook, game.meadow.vine) is none
  })
}

pub fn hide_orchids(edit game: Game) {
  for id in orchid_ids(game) { game.plant(:tussock, aim_at(places_beside(game, id)[0])) }
}

// A game that the player has tended, and that ends on its next tick. An orchid then gives a sip
// that's either its last or leaves it 1 sap, and a tip grips the hedge.
pub fn at_the_last_sip(is_last: Bool, fatal: Size = 12) -> Game {
  game_in(plot_at_the_last_sip(is_last), fatal, is_tended: true)
}

pub fn with_two_orchids_held() -> Game {
  var meadow = plot(:nettle, [(:orchid, vec2(8, 2)), (:orchid, vec2(14, -2))])
  while meadow.vine.coils.size < 3 { meadow.step() }
  game_in(meadow, 12)
}

pub type Move =
  | wait(u8)
  | fan(u8, u8, i8, i8)
  | plant(Seedling, u8, u8)
  | move(u8, u8, u8)
  | snip(u8)

pub fn make(edit game: Game, move: Move) {
  place = vec2(0.7, 0.35)
  match move {
    :wait(ticks) => for _ in 0..ticks / 4 { game.step() }
    :fan(x, y, dx, dy) => game.fan(vec2(F32(x), F32(y)) * place, vec2(F32(dx), F32(dy)))
    :plant(species, x, y) => game.plant(species, aim_at(vec2(F32(x), F32(y)) * place))
    :move(host, x, y) => {
      game.transplant(Int(host) % game.meadow.vine.hosts.size, vec2(F32(x), F32(y)) * place)
    }
    :snip(stem) =>
      game.snip(aim_at((game.meadow.vine.stems.get(stem % 4) else return).end().inches()))
  }
}
