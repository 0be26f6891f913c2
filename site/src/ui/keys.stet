// The keyboard's shortcuts.
import shading { vec2 }
import widgets/shortcuts { Command, Listener }
import ../world { Input }

pub const commands: List<Command<Input>> = [
  Command { id: :choose(:fan), label: "Fan", keys: "1" },
  Command { id: :choose(:trowel), label: "Move a flower", keys: "2" },
  Command { id: :choose(:shears), label: "Snip a stem", keys: "3" },
  Command { id: :choose(:seedling(:clover)), label: "Plant clover", keys: "4" },
  Command { id: :choose(:seedling(:thyme)), label: "Plant thyme", keys: "5" },
  Command { id: :choose(:seedling(:nettle)), label: "Plant a nettle", keys: "6" },
  Command { id: :choose(:seedling(:daisy)), label: "Plant a daisy", keys: "7" },
  Command { id: :choose(:seedling(:cornflower)), label: "Plant a cornflower", keys: "8" },
  Command { id: :choose(:seedling(:tussock)), label: "Plant a tussock", keys: "9" },
  Command { id: :nudge(vec2(0, -1)), label: "Move the hand up", keys: "w" },
  Command { id: :nudge(vec2(-1, 0)), label: "Move it left", keys: "a" },
  Command { id: :nudge(vec2(0, 1)), label: "Move it down", keys: "s" },
  Command { id: :nudge(vec2(1, 0)), label: "Move it right", keys: "d" },
  Command { id: :use_tool, label: "Use the tool, or stop using it", keys: "x" },
  Command { id: :let_go, label: "Take the hand away", keys: "q" },
  Command { id: :blow(vec2(-1, 0)), label: "Blow left, over the lead tip", keys: "left" },
  Command { id: :blow(vec2(1, 0)), label: "Blow right", keys: "right" },
  Command { id: :blow(vec2(0, -1)), label: "Blow up", keys: "up" },
  Command { id: :blow(vec2(0, 1)), label: "Blow down", keys: "down" },
  Command { id: :wake, label: "Wake the vine", keys: "g" },
  Command { id: :toggle(:paused), label: "Pause", keys: "p" },
  Command { id: :toggle(:hurried), label: "Hurry", keys: "h" },
  Command { id: :retry, label: "Restart this meadow", keys: "r" },
  Command { id: :move_on, label: "Go to a new meadow", keys: "n" },
]

// What a key asks for. Only blowing and moving the hand go on while a key is held down.
pub fn input_for(edit listener: Listener, key: KeyEvent) -> Input? {
  input = try listener.press(key, commands)
  if key.repeat and input is not :blow(_) | :nudge(_) { none } else { input }
}
