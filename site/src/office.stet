// The charter office, where the player's own legs are made, opened, edited and removed.
import worker
import widgets/dialog
import widgets/toasts
import ./charter { Clash }
import ./design { Design }
import ./journey
import ./leg { Leg }
import ./luggage { Piece }
import ./puzzle { Proposal, Puzzle }
import ./saved
import ./shelves
import ./solver

pub type Room = list | workshop

pub table Refusal | sentence: Str {
  impossible      | "Nothing can hold this luggage still."
  too_hard        | "This one is too hard to check."
  unreachable     | "The page couldn't load its search. Check your connection, and try again."
}

pub var room: Room? = none

// A design, and why it was refused, if it has been tried.
data Work { design: Design = Design {}, refusal: Text? = none }

// It stays while the workshop is shut, or is used for an edit, until it has been made.
var unmade = Work {}

// The charter that's being edited, and its edit. Leaving the workshop drops them.
pub var edited: Leg? = none
var unsaved = Work {}

live work = if @edited is none { @unmade } else { @unsaved }
pub live draft = @work.design
pub live refusal = @work.refusal

var is_asking = false
pub live is_searching = make.running and not @is_asking

fn set_work(next: Work) {
  if @edited is none { @unmade = next } else { @unsaved = next }
}

// A search is called off when the player leaves the workshop, or changes the draft.
pub fn enter(next: Room?) {
  make.stop()
  @room = next
  @edited = none
}

pub fn leave() { enter(none) }

pub fn redesign(design: Design) {
  make.stop()
  set_work(Work { design })
}

pub fn start_from(design: Design) {
  enter(:workshop)
  redesign(design)
}

pub fn start_editing(leg: Leg) {
  enter(:workshop)
  @edited = leg
  redesign(Design.copy_of(leg))
}

pub fn open(leg: Leg) {
  leave()
  journey.go_to(leg)
}

// Makes the draft into a charter, or saves it as the one that's being edited.
pub action make() {
  skip if running

  design = copy @draft
  proposal = design.proposal() else return
  set_work(Work { design })
  @is_asking = false
  leg = {
    match @edited {
      some(original) => await revise(original, proposal) else return
      none => await settle(proposal)
    }
  } catch e {
    sentence = match e {
      Refusal(refusal) => Text(refusal.sentence)
      Clash(clash) => clash.sentence()
    }

    return set_work(Work { design, refusal: sentence })
  }

  set_work(Work {})
  open(leg)
}

fn search(puzzle: Puzzle) -> List<Piece> {
  outcome =
    await worker.run(() => solver.solve(puzzle, solver.work_limit)) else fail Refusal.unreachable
  match outcome {
    :perfect(pieces) => pieces
    :impossible => fail Refusal.impossible
    :too_hard => fail Refusal.too_hard
  }
}

// The player's charter for this puzzle, which is made if they haven't one.
pub fn settle(proposal: Proposal) -> Leg {
  puzzle = proposal.puzzle
  var is_new = false
  if shelves.find_afresh(puzzle.id()) is none {
    perfect = await search(puzzle)
    is_new = shelves.add(proposal, perfect)
  }

  leg = shelves.find(puzzle.id()) else panic("a perfect layout doesn't score")
  if not is_new {
    toasts.show("You already have this puzzle, as “{leg.station}”.")
  }

  leg
}

// The charter as it is once the edit is saved, or none if the player would rather keep its stars.
fn revise(leg: Leg, proposal: Proposal) -> Leg? {
  if proposal.puzzle.id() == leg.id() {
    shelves.rename(proposal)
    return shelves.find(leg.id()) else panic("a renamed charter can't be read")
  }

  shelves.check_replacing(leg, proposal.puzzle)
  perfect = await search(proposal.puzzle)

  // The question comes last, so that it covers any stars that were earned during the search.
  if saved.has_stars(leg) {
    @is_asking = true
    is_sure = await dialog.confirm(
      "Start “{leg.station}” again?",
      detail: "Its puzzle has changed, so it will lose its packing and its stars.",
      accept: "Save and start again",
      is_destructive: true,
    )

    if not is_sure { return none }
  }

  shelves.replace(leg, proposal, perfect)
}

pub action ask_to_remove(leg: Leg) {
  skip if running

  is_sure = await dialog.confirm(
    "Remove “{leg.station}”?",
    detail: "Its packing and its stars go with it.",
    accept: "Remove",
    is_destructive: true,
  )

  if is_sure { shelves.remove(leg) }
}
