// The charter office, where the player's own legs are made, opened, edited and removed.
import worker
import widgets/dialog
import widgets/toasts
import ./charter { Clash }
import ./design { Design }
import ./journey
import ./leg { Leg }
import ./luggage { Piece }
import ./puzzle { Proposal, Puzzle }
import ./saved
import ./shelves
import ./solver

pub type Room = list | workshop

pub table Refusal | sentence: Str {
  impossible      | "Nothing can hold this luggage still."
  too_hard        | "This one is too hard to check."
  unreachable     | "The page couldn't load its search. Check your connection, and try again."
}

pub var room: Room? = none

// A design, and why it was refused, if it has been submitted.
data Form { design: Design = Design {}, refusal: Text? = none }

data Edit { original: Leg, form: Form }

// It stays while the workshop is shut, or is used for an edit, until its charter has been made.
var new_charter_form = Form {}

// Leaving the workshop drops it.
var current_edit: Edit? = none

live shown_form = @current_edit?.form else @new_charter_form
pub live shown_design = @shown_form.design
pub live refusal = @shown_form.refusal
pub live charter_being_edited = @current_edit?.original

var is_asking = false
pub live is_searching = submit.running and not @is_asking

fn set_shown_form(form: Form) {
  if edit @current_edit is some(it) { it.form = form } else { @new_charter_form = form }
}

// A search is called off when the player leaves the workshop, or changes the design.
pub fn enter(next: Room?) {
  submit.stop()
  @room = next
  @current_edit = none
}

pub fn leave() { enter(none) }

pub fn redesign(design: Design) {
  submit.stop()
  set_shown_form(Form { design })
}

pub fn start_from(design: Design) {
  enter(:workshop)
  redesign(design)
}

pub fn start_editing(leg: Leg) {
  enter(:workshop)
  @current_edit = Edit { original: leg, form: Form { design: Design.copy_of(leg) } }
}

pub fn open(leg: Leg) {
  leave()
  journey.go_to(leg)
}

// Makes the design into a charter, or saves it as the one that's being edited.
pub action submit() {
  skip if running

  design = copy @shown_design
  proposal = design.proposal() else return
  set_shown_form(Form { design })
  @is_asking = false
  leg = {
    match @charter_being_edited {
      some(original) => await revise(original, proposal) else return
      none => await settle(proposal)
    }
  } catch e {
    sentence = match e {
      Refusal(refusal) => Text(refusal.sentence)
      Clash(clash) => clash.sentence()
    }

    return set_shown_form(Form { design, refusal: sentence })
  }

  set_shown_form(Form {})
  open(leg)
}

fn search(puzzle: Puzzle) -> List<Piece> {
  outcome =
    await worker.run(() => solver.solve(puzzle, solver.work_limit)) else fail Refusal.unreachable
  match outcome {
    :perfect(pieces) => pieces
    :impossible => fail Refusal.impossible
    :too_hard => fail Refusal.too_hard
  }
}

// The player's charter for this puzzle, which is made if they haven't one.
pub fn settle(proposal: Proposal) -> Leg {
  puzzle = proposal.puzzle
  var is_new = false
  if shelves.find_afresh(puzzle.id()) is none {
    perfect = await search(puzzle)
    is_new = shelves.add(proposal, perfect)
  }

  leg = shelves.find(puzzle.id()) else panic("a perfect layout doesn't score")
  if not is_new {
    toasts.show("You already have this puzzle, as “{leg.station}”.")
  }

  leg
}

// The charter as it is once the edit is saved, or none if the player would rather keep its stars.
fn revise(leg: Leg, proposal: Proposal) -> Leg? {
  if proposal.puzzle.id() == leg.id() {
    shelves.rename(proposal)
    return shelves.find(leg.id()) else panic("a renamed charter can't be read")
  }

  shelves.check_replacing(leg, proposal.puzzle)
  perfect = await search(proposal.puzzle)

  // The question comes last, so that it covers any stars that were earned during the search.
  if saved.has_stars(leg) {
    @is_asking = true
    is_sure = await dialog.confirm(
      "Start “{leg.station}” again?",
      detail: "Its puzzle has changed, so it will lose its packing and its stars.",
      accept: "Save and start again",
      is_destructive: true,
    )

    if not is_sure { return none }
  }

  shelves.replace(leg, proposal, perfect)
}

pub action ask_to_remove(leg: Leg) {
  skip if running

  is_sure = await dialog.confirm(
    "Remove “{leg.station}”?",
    detail: "Its packing and its stars go with it.",
    accept: "Remove",
    is_destructive: true,
  )

  if is_sure { shelves.remove(leg) }
}
