// The page: the meadow fills the window, and the panels float over it.
import widgets/floating
import widgets/shortcuts
import widgets/toasts
import widgets/tooltips
import ./session
import ./ui/canvas { Canvas }
import ./ui/keys
import ./ui/toolbar { Toolbar }

view Page() {
  var listener = shortcuts.Listener()

  <main
    class="dark"
    on.keydown={if @listener.press(event, keys.commands) is some(input) { session.send(input) }}
  >
    <Canvas/>
    if session.has_gpu == false {
      <p class="panel notice">"This page needs WebGPU."</p>
    } else if session.latest is some(now) {
      <Toolbar now={now}/>
    }
    <toasts.ToastList/>
    <tooltips.Tooltips placement={floating.Placement { side: :top, align: :center }}/>
  </main>
}
