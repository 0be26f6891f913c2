// The canvas that the meadow is drawn on, which tells taps from drags.
import browser
import shading { vec2 }
import extra/gestures
import ../session

var pointers = gestures.Pointers.new()

pub view Canvas() {
  <canvas
    role="img"
    aria-label="A meadow, where an orange vine leaps from flower to flower toward a hedge."
    on.mount={session.show_on(element)}
    on.pointerdown={press(event)}
    on.pointermove={move(event)}
    on.pointerup={session.send(:lift(@pointers.lift(event)))}
    on.pointercancel={cancel(event)}
    on.pointerleave={cancel(event)}
  ></canvas>
}

fn point(event: PointerEvent) {
  session.send(
    :point(vec2(F32(event.x / max(event.width, 1.0)), F32(event.y / max(event.height, 1.0))))
  )
}

// A second finger calls off whatever the first was doing.
fn press(event: PointerEvent) {
  if event.button != 0 { return }
  @pointers.press(event)
  if @pointers.count() > 1 {
    session.send(:let_go)
    return
  }

  point(event)
  session.send(:press)
}

// The drag begins where the pointer last was, so that even a short flick has a direction.
fn move(event: PointerEvent) {
  if @pointers.count() > 1 { return }
  if @pointers.move(event) is not none { session.send(:drag) }
  point(event)
}

fn cancel(event: PointerEvent) {
  @pointers.cancel(event)
  session.send(:let_go)
}
