// The keyboard's shortcuts.
import shading { vec2 }
import widgets/shortcuts { Command, Listener }
import ../world { Input }

pub const commands: List<Command<Input>> = [
  Command { id: :choose(:fan), label: "Fan", keys: "1" },
  Command { id: :choose(:trowel), label: "Move a flower", keys: "2" },
  Command { id: :choose(:shears), label: "Snip a stem", keys: "3" },
  Command { id: :choose(:seedling(:clover)), label: "Plant clover", keys: "4" },
  Command { id: :choose(:seedling(:thyme)), label: "Plant thyme", keys: "5" },
  Command { id: :choose(:seedling(:nettle)), label: "Plant a nettle", keys: "6" },
  Command { id: :choose(:seedling(:daisy)), label: "Plant a daisy", keys: "7" },
  Command { id: :choose(:seedling(:cornflower)), label: "Plant a cornflower", keys: "8" },
  Command { id: :blow(vec2(-1, 0)), label: "Blow left, over the lead tip", keys: "left" },
  Command { id: :blow(vec2(1, 0)), label: "Blow right", keys: "right" },
  Command { id: :blow(vec2(0, -1)), label: "Blow up", keys: "up" },
  Command { id: :blow(vec2(0, 1)), label: "Blow down", keys: "down" },
  Command { id: :toggle(:paused), label: "Pause", keys: "p" },
  Command { id: :toggle(:hurried), label: "Hurry", keys: "h" },
  Command { id: :retry, label: "Restart this meadow", keys: "r" },
  Command { id: :move_on, label: "Go to a new meadow", keys: "n" },
]

// What a key asks for. Only the arrows go on working while they're held down.
pub fn input_for(edit listener: Listener, key: KeyEvent) -> Input? {
  input = try listener.press(key, commands)
  if key.repeat and input is not :blow(_) { none } else { input }
}
