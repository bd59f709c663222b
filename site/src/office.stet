// The charter office, where the player's own legs are made, opened and removed.
import widgets/dialog
import ./design { Design }
import ./journey
import ./leg { Leg }
import ./saved

pub type Room = list | workshop

pub var room: Room? = none

// It stays while the workshop is shut, until it has been made.
pub var draft = Design {}

pub fn enter(next: Room) { @room = next }

pub fn leave() { @room = none }

pub fn redesign(design: Design) { @draft = design }

pub fn start_from(design: Design) {
  redesign(design)
  enter(:workshop)
}

pub fn open(leg: Leg) {
  leave()
  journey.go_to(leg)
}

pub action ask_to_remove(leg: Leg) {
  skip if running

  claim before saved.remove_charter(_) { dialog.confirm returned true }

  is_sure = await dialog.confirm(
    "Remove “{leg.station}”?",
    detail: "Its packing and its stars go with it.",
    accept: "Remove",
    is_destructive: true,
  )

  if is_sure { saved.remove_charter(leg) }
}
