// The keyboard's shortcuts.
import widgets/shortcuts { Command }
import ../rules/round { Bottle }
import ../rules/streets { Turn }
import ../shapes/point { Point }
import ./checker
import ./desk
import ./drawing
import ./easel
import ./play

pub type Order =
  | drive(Turn)
  | handle(Bottle)
  | fetch(Bottle)
  | merge
  | check
  | test_drive
  | nudge(x: Int, y: Int)
  | rub_out
  | put_down
  | tidy
  | undo
  | redo

const every_command: List<Command<Order>> = [
  Command { id: :drive(1), label: "Take exit 1", keys: "1" },
  Command { id: :drive(2), label: "Take exit 2", keys: "2" },
  Command { id: :drive(3), label: "Take exit 3", keys: "3" },
  Command { id: :drive(0), label: "Go back", keys: "r" },
  Command { id: :handle(:gold), label: "Set down or collect gold", keys: "g" },
  Command { id: :handle(:blue), label: "Set down or collect blue", keys: "b" },
  Command { id: :fetch(:gold), label: "Fetch gold", keys: "shift+g" },
  Command { id: :fetch(:blue), label: "Fetch blue", keys: "shift+b" },
  Command { id: :merge, label: "Merge after a find", keys: "m" },
  Command { id: :check, label: "Check my map", keys: "c" },
  Command { id: :test_drive, label: "Drive the test drive", keys: "d" },
  Command { id: :nudge(-1, 0), label: "Move the picked corner left", keys: "shift+left" },
  Command { id: :nudge(1, 0), label: "Move it right", keys: "shift+right" },
  Command { id: :nudge(0, -1), label: "Move it up", keys: "shift+up" },
  Command { id: :nudge(0, 1), label: "Move it down", keys: "shift+down" },
  Command { id: :rub_out, label: "Rub out what's picked", keys: "delete" },
  Command { id: :rub_out, label: "Rub out what's picked", keys: "backspace" },
  Command { id: :put_down, label: "Cancel a pick or a drag", keys: "escape" },
  Command { id: :tidy, label: "Tidy the map", keys: "t" },
  Command { id: :undo, label: "Undo", keys: "mod+z" },
  Command { id: :redo, label: "Redo", keys: "mod+shift+z" },
]

pub live commands = every_command.filter(command => {
  if command.id is :drive(turn) { turn < play.district.ways } else { true }
})

var listener = shortcuts.Listener()

// A key that's held down acts once, since a drive can't be taken back.
pub fn press(event: KeyEvent) {
  if event.repeat or play.game.is_over() { return }
  order = @listener.press(event, @commands) else return
  match order {
    :drive(turn) => play.make(:drive(turn))
    :handle(bottle) => play.handle(bottle)
    :fetch(bottle) => play.fetch_bottle(bottle)
    :merge => if play.trail.lead is some(lead) {
      desk.begin_merge(lead.arrival.corner, lead.left_at)
    }
    :check => checker.check_map()
    :test_drive => checker.drive_it()
    :nudge(x, y) => desk.nudge(Point { x: F64(x), y: F64(y) })
    :rub_out => desk.rub_out()
    :put_down => {
      desk.put_down()
      easel.let_go()
    }
    :tidy => desk.draw(:tidy)
    :undo => drawing.undo_edit()
    :redo => drawing.redo_edit()
  }
}
