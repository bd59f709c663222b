// The charter office, where the player's own legs are made, opened and removed.
import widgets/dialog
import ./journey
import ./leg { Leg }
import ./saved

pub type Room = list

pub var room: Room? = none

pub fn enter(next: Room) { @room = next }

pub fn leave() { @room = none }

pub fn open(leg: Leg) {
  leave()
  journey.go_to(leg)
}

pub action ask_to_remove(leg: Leg) {
  skip if running

  claim before saved.remove_charter(_) { dialog.confirm returned true }

  is_sure = await dialog.confirm(
    "Remove “{leg.station}”?",
    detail: "Its packing and its stars go with it.",
    accept: "Remove",
    is_destructive: true,
  )

  if is_sure { saved.remove_charter(leg) }
}
