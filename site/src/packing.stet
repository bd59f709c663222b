// The leg that's being played, and where its cases are.
import extra/undo
import widgets/toasts
import ./layout { Layout }
import ./leg { Leg }
import ./luggage { Case, Piece, Turns }
import ./placing
import ./route
import ./saved
import ./shelves

pub var leg = last_leg()

// This stays the same when a charter is renamed.
pub live leg_id = @leg.id()

// Its place on the line. A charter has none.
pub live leg_index: Int? = route.legs.find(@leg)
pub live is_last_leg = @leg_index == route.legs.size - 1
pub live next_leg: Leg? = if @leg_index is some(index) { route.legs.get(index + 1) } else { none }
pub var aboard = saved.packing(last_leg())
pub var history = undo.History<Layout>.new()

// Neither Undo, a drag nor what was saved brings in another leg's car or cases.
tested claim @aboard.floor == @leg.floor()
  and @aboard.pieces.all(piece => @leg.rack().has(piece.case))

var rack_turns = Map<Case, Turns>()

fn last_leg() -> Leg {
  id = saved.last_leg_id()
  if route.legs.first_where(it => it.id() == id) is some(on_the_line) { return on_the_line }
  shelves.find(id) else route.legs[0]
}

pub fn open(next: Leg) {
  @leg = next
  take_saved_packing()
  @rack_turns.clear()
}

pub fn turns_on_rack(case: Case) -> Turns { @rack_turns.get(case) else 0 }

pub fn put(piece: Piece) {
  var next = copy @aboard
  if next.put(piece) { change_to(next) }
}

pub fn return_to_rack(case: Case, turns: Turns) {
  @rack_turns[case] = turns
  var next = copy @aboard
  next.remove(case)
  change_to(next)
}

pub fn turn(case: Case) {
  piece = @aboard.find(case) else {
    @rack_turns[case] = luggage.next_turn(turns_on_rack(case))
    return
  }

  match placing.turned(@aboard, piece) {
    some(turned) => put(turned)
    none => toasts.show("There's no room to turn the {case.label} there.")
  }
}

pub fn clear() { change_to(Layout(@leg.floor())) }

pub fn restore_best() { change_to(saved.best_layout(@leg)) }

pub fn undo_change() {
  before = copy @aboard
  if @history.undo(edit @aboard) { save_move(before) }
}

pub fn redo_change() {
  before = copy @aboard
  if @history.redo(edit @aboard) { save_move(before) }
}

fn change_to(next: Layout) {
  if next == @aboard { return }
  before = copy @aboard
  @history.record(before)
  @aboard = next
  save_move(before)
}

// A tab that was asleep may not have heard of another's moves until it makes its own.
fn save_move(before: Layout) {
  if shelves.is_removed(@leg) or saved.keep_move(@leg, before, @aboard) { return }
  take_saved_packing()
  toasts.show("This car was repacked in another tab.")
}

// Undo is cleared, since it would take back what was packed elsewhere.
pub fn take_saved_packing() {
  @aboard = saved.packing(@leg)
  @history.clear()
}

// It's still the same puzzle, so the car and its Undo stay.
pub fn take_saved_name() {
  if shelves.find(@leg_id) is some(renamed) { @leg = renamed }
}
