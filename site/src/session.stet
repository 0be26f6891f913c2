// The page's state. The world lives in one task, which is sent the player's inputs and publishes a
// report for the views.
import browser
import gpu
import graphics
import page
import widgets/dialog
import widgets/toasts
import ./draw/stage { Margins }
import ./kept
import ./report { Report }
import ./ui/words
import ./world { Input, World }

// A hidden tab gets no frames, so the meadow never catches up by more than this many seconds.
const longest_frame = 0.25

pub var has_gpu: Bool? = none
pub var latest: Report? = none
pub var is_reading = false
var screen: HTMLCanvasElement? = none
var inputs: List<Input> = []

pub fn show_on(canvas: HTMLCanvasElement) { @screen = canvas }

// The meadow waits while the field guide is open.
pub fn set_reading(is_open: Bool) {
  @is_reading = is_open
  send(:stay)
}

pub fn send(input: Input) {
  if @has_gpu == true { @inputs.push(input) }
}

pub action ask_to_start_over() {
  skip if running

  is_agreed = await dialog.confirm(
    "Start over from the first meadow?",
    detail: "The levels that you've earned will be forgotten.",
    accept: "Forget them",
    decline: "Keep them",
    is_destructive: true,
  )
  if not is_agreed { return }
  kept.forget()

  // Unlike other input, this has to be heard even if the GPU is away just now.
  @inputs.push(:start_over)
  @is_reading = false
}

// A browser may take its GPU away, as after a long sleep, and then have none for a while.
task find_gpu {
  loop {
    @has_gpu = await gpu.start()
    if @has_gpu == true {
      await gpu.lost()

      // No input is heard from here on, so the end of a drag would be missed.
      send(:let_go)
      @has_gpu = none
    }

    await sleep(2s)
  }
}

// Nothing is kept on the GPU from one frame to the next, so a game just waits while there's none.
task play {
  run while @screen is some(canvas)

  var world = World(earned: kept.level())
  var last_frame = await Window.next_frame()
  loop {
    now = await Window.next_frame()
    seconds = min((now - last_frame) / 1000.0, longest_frame)
    last_frame = now
    if @has_gpu != true { continue }

    graphics.resize_to_display(canvas)
    world.resize(canvas.width, canvas.height)
    if measure_panels() is some(margins) { world.margins = margins }
    for input in replace(edit @inputs, []) {
      world.handle(input) catch refusal { toasts.show(words.excuse(refusal), duration: 3s) }
    }

    // A level is saved just once, as the crossing ends, so that a tab that's left open doesn't undo
    // starting over in another.
    had_won = world.game.earns_next_level()
    if not @is_reading { world.pass_time(F32(seconds)) }
    if world.game.earns_next_level() and not had_won { kept.raise_to(world.earned) }

    world.draw(canvas)
    fresh = Report.of(world)
    if @latest != fresh { @latest = fresh }
  }
}

// The room that the header and the toolbar take, with a few pixels to spare. It's none once the
// toolbar has gone, so that the meadow doesn't jump when a game ends.
fn measure_panels() -> Margins? {
  (header, tools) = (try page.rect("#panels"), try page.rect("#toolbar"))
  height = F64(max(Window.size().1, 1))
  Margins {
    top: F32((header.y + header.height + 3.0) / height),
    bottom: F32((height - tools.y + 3.0) / height),
  }
}
