// Puts a frame together, from the back to the front.
import browser
import graphics { Frame, RenderPass, Texture }
import shading { Rgb, Vec2, black, direction, exp, gray, smoothstep, transparent, vec2 }
import ../sim/game { Game }
import ../sim/hand { Hand }
import ./bloom
import ./butterflies
import ./cursor
import ./dodder
import ./flowers
import ./grass
import ./ground
import ./gusts
import ./hedge
import ./sparks
import ./stage { Stage }
import ./wafts

const glow_samples = 24
const golden_angle: F32 = 2.4

pub fn draw(canvas: HTMLCanvasElement, game: Game, hand: Hand, stage: Stage) {
  var frame = Frame.new(canvas)
  picture = frame.render_to_texture(frame.width, frame.height, transparent, (edit pass) => {
    pass.camera = stage.camera
    draw_meadow(edit pass, game, stage)
    gusts.draw(edit pass, game.meadow.breeze, stage)
    cursor.draw(edit pass, hand, game, stage)
  })

  glow = frame.render_to_texture(400, 300, transparent, (edit pass) => {
    pass.fill(pixel => glow_around(pixel.uv, picture, stage))
  })

  frame.render_to_screen(black, (edit pass) => pass.fill(pixel => {
    light = (pixel.sample(picture, pixel.uv) + pixel.sample(glow, pixel.uv)).rgb()
    vignette = 1.1 - (pixel.uv - vec2(0.5, 0.45)).length_squared() * 0.7
    (light * vignette).map(film_curve)
  }))
}

fn draw_meadow(edit pass: RenderPass, game: Game, stage: Stage) {
  brook = game.meadow.brook
  pass.fill(pixel => ground.color_at(pixel.position_2d(), stage, brook))
  grass.draw(edit pass, stage, brook, game.meadow.breeze)
  hedge.draw(edit pass, stage)
  strands = dodder.strands(game.meadow, stage)
  dodder.draw_shadows(edit pass, strands)
  clouds = wafts.clouds(game.meadow, stage)
  wafts.draw_mist(edit pass, clouds, stage)
  flowers.draw(edit pass, game.meadow, stage)
  wafts.draw_specks(edit pass, clouds, stage)
  dodder.draw(edit pass, strands, stage)
  sparks.draw(edit pass, sparks.of_vine(game.meadow, stage), stage)
  sparks.draw(edit pass, sparks.of_orchids(game.meadow, stage), stage)
  bloom.draw(edit pass, game, stage)
  butterflies.draw(edit pass, game.meadow, stage)
}

// A blur of whatever is bright nearby, from samples that are spread out in a spiral.
fn glow_around(uv: Vec2, picture: Texture, stage: Stage) -> Rgb {
  var sum = gray(0)
  for k in 0..glow_samples {
    offset = direction(F32(k) * golden_angle) * (F32(k) / glow_samples * 1.8)
    color = picture.sample(uv + offset / stage.camera.size).rgb()
    sum += color * smoothstep(0.7, 2.4, max(color.r, max(color.g, color.b)))
  }

  sum * 0.45 / glow_samples
}

// Lets bright colors fade gently toward white, where they would otherwise clip.
fn film_curve(amount: F32) -> F32 { 1 - exp(-amount * 1.5) }
