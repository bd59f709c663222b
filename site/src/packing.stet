// The leg that's being played, and where its cases are.
import extra/undo
import widgets/toasts
import ./layout { Layout }
import ./luggage { Case, Piece, Turns }
import ./placing
import ./route

pub var leg_index = 0
pub live leg = route.legs[@leg_index]
pub var aboard = Layout(route.legs[0].floor())
pub var history = undo.History<Layout>.new()

var rack_turns = Map<Case, Turns>()

pub fn open(index: Int) {
  @leg_index = index
  @aboard = Layout(@leg.floor())
  @history.clear()
  @rack_turns.clear()
}

pub fn turns_on_rack(case: Case) -> Turns { @rack_turns.get(case) else 0 }

pub fn put(piece: Piece) {
  var next = copy @aboard
  if next.put(piece) { change_to(next) }
}

pub fn return_to_rack(case: Case, turns: Turns) {
  @rack_turns[case] = turns
  var next = copy @aboard
  next.remove(case)
  change_to(next)
}

pub fn turn(case: Case) {
  piece = @aboard.find(case) else {
    @rack_turns[case] = luggage.next_turn(turns_on_rack(case))
    return
  }

  match placing.turned(@aboard, piece) {
    some(turned) => put(turned)
    none => toasts.show("There's no room to turn the {case.label} there.")
  }
}

pub fn clear() { change_to(Layout(@leg.floor())) }

pub fn undo_change() { @history.undo(edit @aboard) }

pub fn redo_change() { @history.redo(edit @aboard) }

fn change_to(next: Layout) {
  if next == @aboard { return }
  @history.record(@aboard)
  @aboard = next
}
