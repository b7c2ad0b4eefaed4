// What the keyboard does. The help sheet lists these same commands.
import widgets/shortcuts { Command }
import ../space/point { point }
import ./dialogs
import ./links
import ./motion
import ./play

pub type Order =
  | left
  | right
  | up
  | down
  | next_planet
  | previous_planet
  | hint
  | undo
  | redo
  | help
  | logbook
  | copy_link

pub const commands: List<Command<Order>> = [
  Command { id: :left, label: "Turn left", keys: "left" },
  Command { id: :right, label: "Turn right", keys: "right" },
  Command { id: :up, label: "Turn up", keys: "up" },
  Command { id: :down, label: "Turn down", keys: "down" },
  Command { id: :next_planet, label: "Next planet", keys: "n" },
  Command { id: :previous_planet, label: "Previous planet", keys: "p" },
  Command { id: :hint, label: "Hint", keys: "h" },
  Command { id: :logbook, label: "Logbook", keys: "l" },
  Command { id: :copy_link, label: "Copy link", keys: "c" },
  Command { id: :help, label: "How to play", keys: "?" },
  Command { id: :undo, label: "Undo", keys: "mod+z" },
  Command { id: :redo, label: "Redo", keys: "mod+shift+z" },
]

// How far one press of an arrow turns the shell, in radians.
pub const arrow_turn = 0.4

pub fn obey(order: Order, is_repeat: Bool) {
  if dialogs.are_keys_paused { return }

  planets = play.system.orbits.size
  match order {
    :left => motion.glide_by(point(0.0, -arrow_turn, 0.0))
    :right => motion.glide_by(point(0.0, arrow_turn, 0.0))
    :up => motion.glide_by(point(-arrow_turn, 0.0, 0.0))
    :down => motion.glide_by(point(arrow_turn, 0.0, 0.0))
    :next_planet => motion.show_band((play.chosen_band + 1) % planets)
    :previous_planet => motion.show_band((play.chosen_band + planets - 1) % planets)
    // A key that's held would follow one hint after another, and give the puzzle away.
    :hint => if not is_repeat { motion.press_hint() }
    :undo => play.undo()
    :redo => play.redo()
    :help => dialogs.show(:help)
    :logbook => dialogs.show(:logbook)
    :copy_link => if not is_repeat { links.copy_link() }
  }
}
