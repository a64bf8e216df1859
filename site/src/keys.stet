// The keyboard, which lets one hand pour while the other whisks.
import widgets/shortcuts { Command }
import ./cook
import ./rules/addition { Addition }
import ./rules/grid
import ./rules/heat { Flame }
import ./rules/pouring { Pour }
import ./rules/vector { Vector }

pub type Action = pour(Pour) | add(Addition) | take_back | flame | whisk | look(Vector)

pub const commands: List<Command<Action>> = [
  Command { id: :pour(:stop), label: "Stop pouring", keys: "1" },
  Command { id: :pour(:drip), label: "Pour a drip", keys: "2" },
  Command { id: :pour(:thread), label: "Pour a thread", keys: "3" },
  Command { id: :pour(:stream), label: "Pour a stream", keys: "4" },
  Command { id: :pour(:glug), label: "Pour a glug", keys: "5" },
  Command { id: :add(:spoonful), label: "Add water", keys: "w" },
  Command { id: :add(:yolk), label: "Add an egg's yolk", keys: "e" },
  Command { id: :add(:squeeze), label: "Squeeze the lemon", keys: "l" },
  Command { id: :add(:pinch), label: "Add a pinch of salt", keys: "s" },
  Command { id: :take_back, label: "Take it back", keys: "z" },
  Command { id: :flame, label: "Change the flame", keys: "f" },
  Command { id: :whisk, label: "Whisk for me", keys: "a" },
  Command { id: :look(Vector(-1.0, 0.0)), label: "Magnifier left", keys: "left" },
  Command { id: :look(Vector(1.0, 0.0)), label: "Magnifier right", keys: "right" },
  Command { id: :look(Vector(0.0, -1.0)), label: "Magnifier back", keys: "up" },
  Command { id: :look(Vector(0.0, 1.0)), label: "Magnifier forward", keys: "down" },
]

var listener = shortcuts.Listener()

pub fn press(event: KeyEvent) {
  match @listener.press(event, commands) else return {
    :look(heading) => cook.look_at(grid.center_of(cook.lens_place) + heading * grid.spacing)
    // A key that's held down mustn't use up every egg.
    _ if event.repeat => {}
    :pour(pour) => cook.set_pour(pour)
    :add(addition) => cook.add(addition)
    :take_back => cook.take_back()
    :flame => cook.set_flame(next_flame(cook.attempt.flame))
    :whisk => cook.toggle_whisking()
  }
}

table next_flame(flame: Flame) -> Flame {
  :off  => :low
  :low  => :high
  :high => :off
}
