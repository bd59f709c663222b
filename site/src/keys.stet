// Playing by the keyboard.
import widgets/shortcuts { Command }
import widgets/toasts
import ./clicks
import ./grid { Direction }
import ./hand
import ./journey
import ./luggage { Case }
import ./packing
import ./placing

pub type CaseKey = turn | nudge(Direction) | place | unload
pub type PageKey = undo | redo | turn_held | let_go | depart | repack

// These act on the case that has the focus.
pub const case_commands: List<Command<CaseKey>> = [
  Command { id: :place, label: "Load it, or try its next place", keys: "enter" },
  Command { id: :turn, label: "Turn it", keys: "r" },
  Command { id: :unload, label: "Put it back on the rack", keys: "delete" },
]

const unlisted_commands: List<Command<CaseKey>> = [
  Command { id: :nudge(:rear), label: "Move it left", keys: "left" },
  Command { id: :nudge(:front), label: "Move it right", keys: "right" },
  Command { id: :nudge(:left), label: "Move it up", keys: "up" },
  Command { id: :nudge(:right), label: "Move it down", keys: "down" },
  Command { id: :place, label: "Load it", keys: "space" },
  Command { id: :unload, label: "Put it back", keys: "backspace" },
]

pub const page_commands: List<Command<PageKey>> = [
  Command { id: :depart, label: "Depart", keys: "d" },
  Command { id: :undo, label: "Undo", keys: "mod+z" },
  Command { id: :redo, label: "Redo", keys: "mod+shift+z" },
]

const dragging_commands: List<Command<PageKey>> = [
  Command { id: :turn_held, label: "Turn it", keys: "r" },
  Command { id: :let_go, label: "Leave it where it was", keys: "escape" },
]

const riding_commands: List<Command<PageKey>> = [
  Command { id: :repack, label: "Repack", keys: "escape" },
]

var listener = shortcuts.Listener()

pub fn press_on_page(event: KeyEvent) {
  commands = if not journey.is_packing {
    riding_commands
  } else if hand.grip is none {
    page_commands
  } else {
    dragging_commands
  }

  command = @listener.press(event, commands) else return
  match command {
    :undo => packing.undo_change()
    :redo => packing.redo_change()
    :turn_held => hand.turn()
    :let_go => hand.cancel()
    :depart => journey.depart()
    :repack => journey.repack()
  }
}

pub fn press_on_case(event: KeyEvent, case: Case) {
  if hand.grip is not none { return }
  command = @listener.press(event, case_commands + unlisted_commands) else return
  perform(command, case)
}

// A click that no pointer made comes from a screen reader or a voice, and does what Enter does.
pub fn click_on_floor_case(event: PointerEvent, case: Case) {
  if clicks.kind(event) != :no_pointer or hand.grip is not none { return }
  Window.focus("floor-{case.name}")
  perform(:place, case)
}

fn perform(command: CaseKey, case: Case) {
  match (command, packing.aboard.find(case)) {
    (:turn, _) => packing.turn(case)
    (:place, none) => load(case)
    (:place, some(piece)) => packing.put(placing.following(packing.aboard, piece))
    (:nudge(direction), some(piece)) =>
      packing.put(placing.nudged(packing.aboard, piece, direction) else piece)
    (:unload, some(piece)) => {
      packing.return_to_rack(case, piece.turns)
      Window.focus("rack-{case.name}")
    }
    else => {}
  }
}

pub fn load(case: Case) {
  piece = placing.anywhere(packing.aboard, case, packing.turns_on_rack(case)) else {
    toasts.show("There's no room for the {case.label}.")
    return
  }

  packing.put(piece)
  Window.focus("floor-{case.name}")
}
