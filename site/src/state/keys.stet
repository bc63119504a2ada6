// The keyboard's shortcuts.
import widgets/shortcuts { Command, Listener }
import ./gesture
import ./hints
import ./moves
import ./pinning
import ./play
import ./selection
import ./shown
import ./sky
import ./trial
import ./viewpoint

const step = 5
const stride = 15

pub type Move =
  | turn(Int)
  | tilt(Int)
  | select(Int)
  | pin
  | hour(Int)
  | walk(Int)
  | run
  | hint
  | undo
  | redo
  | drop

// The arrows only work while the picture has the focus, since sliders and scrolling need them too.
pub const in_picture: List<Command<Move>> = [
  Command { id: :turn(step), label: "Turn the leaf clockwise", keys: "right" },
  Command { id: :turn(-step), label: "Turn it counterclockwise", keys: "left" },
  Command { id: :tilt(step), label: "Tilt it up", keys: "up" },
  Command { id: :tilt(-step), label: "Tilt it down", keys: "down" },
]

pub const anywhere: List<Command<Move>> = [
  Command { id: :select(1), label: "Select the next leaf up", keys: "w" },
  Command { id: :select(-1), label: "Select the next leaf down", keys: "s" },
  Command { id: :pin, label: "Pin or unpin the leaf", keys: "p" },
  Command { id: :hour(-1), label: "An hour earlier", keys: "a" },
  Command { id: :hour(1), label: "An hour later", keys: "d" },
  Command { id: :walk(stride), label: "Walk around to the left", keys: "q" },
  Command { id: :walk(-stride), label: "Walk around to the right", keys: "e" },
  Command { id: :run, label: "Run the day, or skip to evening", keys: "r" },
  Command { id: :hint, label: "Get a hint, or take its next step", keys: "h" },
  Command { id: :undo, label: "Undo", keys: "mod+z" },
  Command { id: :redo, label: "Redo", keys: "mod+shift+z" },
  Command { id: :drop, label: "Cancel a drag", keys: "escape" },
]

pub const all = in_picture + anywhere

var listener = Listener()

pub fn press(event: KeyEvent, commands: [Command<Move>]) {
  move = @listener.press(event, commands) else return
  match move {
    :select(by) => selection.select(selection.leaf + by)
    :hour(by) => if not trial.is_running { sky.set_hour(sky.hour + by) }
    :walk(degrees) => viewpoint.walk_to(viewpoint.bearing + F64(degrees))
    :run => if not event.repeat { play.run_or_skip() }
    :hint => if not event.repeat { hints.take_step() }
    :drop => gesture.cancel()
    _ if not shown.can_edit => return
    :turn(degrees) => moves.nudge(turn: degrees)
    :tilt(degrees) => moves.nudge(tilt: degrees)
    :pin => if not event.repeat { pinning.toggle() }
    :undo => moves.undo()
    :redo => moves.redo()
  }
}
