// What can be done to the selected timber, by a key or by a button.
import widgets/shortcuts
import ../drawing/frames
import ../rules/blank { End }
import ../rules/geometry { Point }
import ../rules/orders { Order }
import ../rules/timbers { Placement }
import ./editing
import ./gestures
import ./handling
import ./selection
import ./workshop

// A nudge is in millimeters, as it's seen on the end that was last used.
pub type Command =
  | turn
  | straighten
  | trade(toward: End)
  | take_out
  | nudge(right: Int, up: Int)
  | escape

pub const keys: List<shortcuts.Command<Command>> = [
  shortcuts.Command { id: :turn, label: "Turn its blank", keys: "r" },
  shortcuts.Command { id: :straighten, label: "Lay its blank along the grain", keys: "g" },
  shortcuts.Command { id: :trade(:butt), label: "Trade places toward the butt", keys: "[" },
  shortcuts.Command { id: :trade(:top), label: "Trade places toward the top", keys: "]" },
  shortcuts.Command { id: :take_out, label: "Take it out of the log", keys: "delete" },
  shortcuts.Command { id: :take_out, label: "Take it out of the log", keys: "backspace" },
  shortcuts.Command { id: :nudge(-1, 0), label: "Left 1 mm", keys: "left" },
  shortcuts.Command { id: :nudge(1, 0), label: "Right 1 mm", keys: "right" },
  shortcuts.Command { id: :nudge(0, 1), label: "Up 1 mm", keys: "up" },
  shortcuts.Command { id: :nudge(0, -1), label: "Down 1 mm", keys: "down" },
  shortcuts.Command { id: :nudge(-10, 0), label: "Left 10 mm", keys: "shift+left" },
  shortcuts.Command { id: :nudge(10, 0), label: "Right 10 mm", keys: "shift+right" },
  shortcuts.Command { id: :nudge(0, 10), label: "Up 10 mm", keys: "shift+up" },
  shortcuts.Command { id: :nudge(0, -10), label: "Down 10 mm", keys: "shift+down" },
  shortcuts.Command { id: :escape, label: "Cancel the drag, or deselect", keys: "escape" },
]

pub fn run(command: Command) {
  if gestures.is_under_way {
    if command == :escape { gestures.cancel() }
    return
  }

  end = handling.active_end
  match command {
    :turn => move_selected(place => Placement { ..place, is_turned: not place.is_turned })
    :straighten => move_selected(
      place => timbers.along_the_grain(workshop.log, end, place.on(end), place.is_turned)
    )
    :trade(toward) => change_selected((order, number) => order.trade(number, toward))
    :take_out => change_selected((order, number) => order.place(number, none))
    :nudge(right, up) => {
      step = Point { x: frames.rightward(end, right), y: up }
      move_selected(place => place.moved(end, step, is_other_pinned: handling.moves_one_end))
    }
    :escape => selection.select(none)
  }
}

// The rest of its blank goes with it.
fn move_selected(new_place: fn(Placement) -> Placement) {
  place = new_place(selection.timber?.place else return)
  change_selected((order, number) => order.move_blank(number, place))
}

fn change_selected(make_change: fn(edit Order, Int)) {
  number = selection.timber?.number else return
  editing.change(plan => make_change(edit plan.order, number))
}
