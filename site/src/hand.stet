// Dragging and tapping cases. The layout doesn't change until the case is let go, so a drag that's
// interrupted loses nothing.
import page
import widgets/toasts
import ./journey
import ./luggage { Case, Piece, Turns }
import ./packing
import ./placing

// A press that strays by fewer pixels than this is a tap.
const tap_slack = 7.0

pub data Point { x: F64, y: F64 }

pub data Grip {
  case: Case,
  turns: Turns,
  pointer: Int,
  // These are in the window's pixels.
  start: Point,
  now: Point,
  floor: page.Rect,
  // This leads from the pointer to the middle of the case, in cells.
  offset: Point = Point { x: 0.0, y: 0.0 },
  is_lifted: Bool = false,
}

pub var grip: Grip? = none

pub live lifted: Case? = if @grip is some(grip) and grip.is_lifted { grip.case } else { none }

// Where the case would land if it were let go now.
pub live landing: Piece? = if @grip is some(grip) { landing_of(grip) } else { none }

pub fn cell_pixels(held: Grip) -> F64 { held.floor.width / F64(packing.aboard.floor.width) }

// The middle of the held case, in cells from the floor's corner.
fn middle(held: Grip) -> Point {
  Point {
    x: (held.now.x - held.floor.x) / cell_pixels(held) + held.offset.x,
    y: (held.now.y - held.floor.y) / cell_pixels(held) + held.offset.y,
  }
}

fn is_over_car(held: Grip) -> Bool {
  at = middle(held)
  floor = packing.aboard.floor
  -0.5 < at.x < F64(floor.width) + 0.5 and -0.5 < at.y < F64(floor.height) + 0.5
}

fn landing_of(held: Grip) -> Piece? {
  if not held.is_lifted or not is_over_car(held) { return none }
  at = middle(held)
  shape = held.case.shape(held.turns)
  (x, y) = (at.x - F64(shape.width) / 2.0, at.y - F64(shape.height) / 2.0)
  placing.nearest(packing.aboard, held.case, held.turns, x, y)
}

pub fn press(event: PointerEvent, case: Case) {
  if event.button != 0 or (@grip is some(grip) and grip.pointer != event.id) { return }
  floor = page.rect("#floor") else return
  start = Point { x: event.client_x, y: event.client_y }
  var held = Grip {
    case,
    turns: packing.turns_on_rack(case),
    pointer: event.id,
    start,
    now: start,
    floor,
  }

  // A case on the floor is carried by the spot that was pressed.
  if packing.aboard.find(case) is some(piece) {
    pressed = middle(held)
    held.turns = piece.turns
    held.offset.x = F64(piece.at.x) + F64(piece.shape().width) / 2.0 - pressed.x
    held.offset.y = F64(piece.at.y) + F64(piece.shape().height) / 2.0 - pressed.y
  }

  @grip = held
}

pub fn move(event: PointerEvent) {
  if edit @grip is some(held) and held.pointer == event.id {
    held.now = Point { x: event.client_x, y: event.client_y }
    held.floor = page.rect("#floor") else held.floor
    if (held.now.x - held.start.x).hypot(held.now.y - held.start.y) > tap_slack {
      held.is_lifted = true
    }
  }
}

pub fn release(event: PointerEvent) {
  held = @grip else return
  if held.pointer != event.id { return }
  @grip = none

  if not held.is_lifted {
    packing.turn(held.case)
  } else if landing_of(held) is some(piece) {
    packing.put(piece)
    Window.focus("floor-{piece.case.name}")
  } else if is_over_car(held) {
    toasts.show("There's no room for the {held.case.label} there.")
  } else {
    packing.return_to_rack(held.case, held.turns)
  }
}

// Turns the held case about the pointer.
pub fn turn() {
  if edit @grip is some(held) {
    held.turns = luggage.next_turn(held.turns)
    held.offset = Point { x: -held.offset.y, y: held.offset.x }
    held.is_lifted = true
  }
}

pub fn cancel() { @grip = none }

// The browser has called off a pointer, which may only be a resting palm.
pub fn lose_pointer(event: PointerEvent) {
  if @grip?.pointer == event.id { cancel() }
}

// A release in another window is never reported, and a second finger may press any button.
task let_go_when_interrupted {
  restart on packing.leg_id, packing.aboard, journey.is_packing

  loop {
    cancel()
    await Window.wait_for(["blur"])
  }
}
