// The keys that are pressed once during a shift. Those that are held are in play/controls.stet.
import widgets/shortcuts { Command }
import ./game
import ./saved

pub type Action = pause | give_up | mute

pub const all = [
  Command { id: Action.give_up, label: "Drop the fish, or break off a hover", keys: "x" },
  Command { id: Action.mute, label: "Mute", keys: "m" },
  Command { id: Action.pause, label: "Pause", keys: "escape" },
]

pub fn run(action: Action) {
  match action {
    :mute => saved.toggle_mute()
    :pause => game.pause()
    :give_up => game.give_up()
  }
}
