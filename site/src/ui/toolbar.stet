// The tools and the game's controls, along the bottom of the window.
import icons { Icon }
import ../report { Report }
import ../rules/host { Species, seedlings }
import ../session
import ../sim/hand { Tool }
import ../world { Input }
import ./words

pub view Toolbar(now: Report) {
  <footer id="toolbar">
    <div class="panel tools" role="group" aria-label="Tools">
      <ToolButton
        tool={:fan}
        held={now.tool}
        label="Fan"
        keys="1"
        tip="Drag to blow scent toward a tip. Hold still to keep blowing."
      >
        <Icon name={icons.wind}/>
      </ToolButton>
      <ToolButton
        tool={:trowel}
        held={now.tool}
        label="Move"
        keys="2"
        tip="Drag a flower to a new place."
      >
        <Icon name={icons.shovel}/>
        <b class="left">"{now.supplies.moves}"</b>
      </ToolButton>
      <ToolButton
        tool={:shears}
        held={now.tool}
        label="Snip"
        keys="3"
        tip="Tap a stem to cut it, or the coil on an orchid to take it off. No sap crosses a cut."
      >
        <Icon name={icons.scissors}/>
        <b class="left">"{now.supplies.snips}"</b>
      </ToolButton>
    </div>
    <div class="panel tools tray" role="group" aria-label="Seedlings">
      <p class="seedlings"><b class="left">"{now.supplies.seedlings}"</b>"to plant"</p>
      for k, species in seedlings key k {
        <ToolButton
          tool={:seedling(species)}
          held={now.tool}
          label={words.name(species)}
          keys="{k + 4}"
          tip={words.virtue(species)}
        >
          <Icon name={icon_of(species)} class="kind-{species.name}"/>
        </ToolButton>
      }
    </div>
    <div class="panel tools" role="group" aria-label="Game">
      <Control label="Pause" keys="P" input={:toggle(:paused)} aria-pressed={now.pace == :paused}>
        <Icon name={icons.pause}/>
      </Control>
      <Control label="Hurry" keys="H" input={:toggle(:hurried)} aria-pressed={now.pace == :hurried}>
        <Icon name={icons.fast_forward}/>
      </Control>
      <Control label="Restart" keys="R" input={:retry}><Icon name={icons.rotate_ccw}/></Control>
      <button class="plain" on.click={session.set_reading(true)}>
        <Icon name={icons.book_open}/>
        <span>"Guide"</span>
      </button>
    </div>
  </footer>
}

table icon_of(species: Species) -> icons.Drawing {
  :nettle  => icons.leaf
  :clover  => icons.clover
  :tussock => icons.wheat
  else     => icons.flower
}

view ToolButton(tool: Tool, held: Tool, label: Str, keys: Str, tip: Str, children: view()) {
  <button
    class="plain"
    aria-label={label}
    aria-pressed={tool == held}
    data-tip={tip}
    data-tip-keys={keys}
    on.click={session.send(:choose(tool))}
  >
    children()
    <span>{label}</span>
  </button>
}

view Control(label: Str, keys: Str, input: Input, children: view(), ...button) {
  <button
    class="plain"
    aria-label={label}
    data-tip={label}
    data-tip-keys={keys}
    on.click={session.send(input)}
    ...
  >
    children()
    <span>{label}</span>
  </button>
}
