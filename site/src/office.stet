// The charter office, where the player's own legs are made, opened and removed.
import worker
import widgets/dialog
import widgets/toasts
import ./design { Design }
import ./journey
import ./leg { Leg }
import ./puzzle { Proposal }
import ./saved
import ./solver

pub type Room = list | workshop

pub table Refusal | sentence: Str {
  impossible      | "Nothing can hold this luggage still."
  too_hard        | "This one is too hard to check."
  unreachable     | "The page couldn't load its search. Check your connection, and try again."
}

pub var room: Room? = none

// It stays while the workshop is shut, until it has been made.
pub var draft = Design {}

// Why this draft wasn't made, if it has been tried.
pub var refusal: Refusal? = none

// A search is called off when the player leaves the workshop, or changes the draft.
pub fn enter(next: Room?) {
  make.stop()
  @room = next
}

pub fn leave() { enter(none) }

pub fn redesign(design: Design) {
  make.stop()
  @draft = design
  @refusal = none
}

pub fn start_from(design: Design) {
  redesign(design)
  enter(:workshop)
}

pub fn open(leg: Leg) {
  leave()
  journey.go_to(leg)
}

pub action make() {
  skip if running

  proposal = @draft.proposal() else return
  @refusal = none
  leg = await settle(proposal) catch refused {
    @refusal = refused
    return
  }

  @draft = Design {}
  open(leg)
}

// The player's charter for this puzzle, which is made if they haven't one.
pub fn settle(proposal: Proposal) -> Leg {
  puzzle = proposal.puzzle
  var is_new = false
  if saved.find_afresh(puzzle.id()) is none {
    outcome =
      await worker.run(() => solver.solve(puzzle, solver.work_limit)) else fail Refusal.unreachable
    is_new = match outcome {
      :perfect(pieces) => saved.add_charter(proposal, pieces)
      :impossible => fail Refusal.impossible
      :too_hard => fail Refusal.too_hard
    }
  }

  leg = saved.find(puzzle.id()) else panic("a perfect layout doesn't score")
  if not is_new {
    toasts.show("You already have this puzzle, as “{leg.station}”.")
  }

  leg
}

pub action ask_to_remove(leg: Leg) {
  skip if running

  is_sure = await dialog.confirm(
    "Remove “{leg.station}”?",
    detail: "Its packing and its stars go with it.",
    accept: "Remove",
    is_destructive: true,
  )

  if is_sure { saved.remove_charter(leg) }
}
