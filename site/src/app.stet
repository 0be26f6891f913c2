// The page: the meadow fills the window, and the panels float over it.
import widgets/dialog
import widgets/floating
import widgets/shortcuts
import widgets/toasts
import widgets/tooltips
import ./kept
import ./session
import ./ui/canvas { Canvas }
import ./ui/guide { Guide }
import ./ui/keys
import ./ui/panels { Heading, Outcome, Tally }
import ./ui/toolbar { Toolbar }

// The level that's kept is only forgotten by the action that asks first.
claim never uses kept.forget except [session.ask_to_start_over]
claim never uses Storage.set except [kept.raise_to, kept.forget]

view Page() {
  var listener = shortcuts.Listener()

  fn press(key: KeyEvent) {
    session.send(:stay)
    if keys.input_for(edit @listener, key) is some(input) { session.send(input) }
  }

  <main class="dark" on.keydown={press(event)}>
    <Canvas/>
    if session.has_gpu == false {
      <p class="panel notice">"This page needs WebGPU."</p>
    } else if session.latest is some(now) {
      <header id="panels">
        <Heading now={now}/>
        <Tally now={now}/>
      </header>
      match now.verdict {
        some(verdict) => <Outcome now={now} verdict={verdict}/>
        none => <Toolbar now={now}/>
      }
    }
    if session.is_reading { <Guide/> }
    <dialog.ConfirmDialog/>
    <toasts.ToastList/>
    <tooltips.Tooltips placement={floating.Placement { side: :top, align: :center }}/>
  </main>
}
