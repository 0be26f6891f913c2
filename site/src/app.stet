// The page: it finds a GPU, and moves and draws the world on each frame.
import browser
import gpu
import graphics
import shading { vec2 }
import extra/gestures
import ./world { Input, World }

// A hidden tab gets no frames, so the meadow never catches up by more than this many seconds.
const longest_frame = 0.25

var screen: HTMLCanvasElement? = none
var has_gpu: Bool? = none
var pointers = gestures.Pointers.new()

// What the player has done since the last frame.
var inputs: List<Input> = []

// A browser may take its GPU away, as after a long sleep, and then have none for a while.
task find_gpu {
  loop {
    @has_gpu = await gpu.start()
    if @has_gpu == true {
      await gpu.lost()
      @has_gpu = none
    }

    await sleep(2s)
  }
}

// Nothing is kept on the GPU from one frame to the next, so a game just waits while there's none.
task play {
  run while @screen is some(canvas)

  var world = World()
  var last_frame = await Window.next_frame()
  loop {
    now = await Window.next_frame()
    seconds = min((now - last_frame) / 1000.0, longest_frame)
    last_frame = now
    if @has_gpu != true { continue }

    graphics.resize_to_display(canvas)
    world.resize(canvas.width, canvas.height)
    for input in replace(edit @inputs, []) {
      world.handle(input) catch _ { continue }
    }

    world.pass_time(F32(seconds))
    world.draw(canvas)
  }
}

fn point(event: PointerEvent) {
  @inputs.push(
    :point(vec2(F32(event.x / max(event.width, 1.0)), F32(event.y / max(event.height, 1.0))))
  )
}

fn press(event: PointerEvent) {
  if event.button != 0 { return }
  @pointers.press(event)
  point(event)
  @inputs.push(:press)
}

// The drag begins where the pointer last was, so that even a short flick has a direction.
fn move(event: PointerEvent) {
  if @pointers.move(event) is not none { @inputs.push(:drag) }
  point(event)
}

fn lift(event: PointerEvent) { @inputs.push(:lift(@pointers.lift(event))) }

fn cancel(event: PointerEvent) {
  @pointers.cancel(event)
  @inputs.push(:let_go)
}

view Page() {
  <main>
    <canvas
      role="img"
      aria-label="A meadow, where an orange vine leaps from flower to flower toward a hedge."
      on.mount={@screen = element}
      on.pointerdown={press(event)}
      on.pointermove={move(event)}
      on.pointerup={lift(event)}
      on.pointercancel={cancel(event)}
      on.pointerleave={cancel(event)}
    ></canvas>
    if @has_gpu == false { <p>"This page needs WebGPU."</p> }
  </main>
}
