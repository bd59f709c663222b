// The rack, which keeps a slot for each case even while that's aboard.
import ./case_art { CaseArt }
import ./clicks
import ./hand
import ./journey
import ./keys
import ./luggage { Case }
import ./packing
import ./words

pub view Rack() {
  <section class="rack" aria-label="The rack">
    for case in packing.leg.rack() { <Slot case={case}/> }
  </section>
}

// A click that no pointer made comes from a screen reader, and does what Enter does.
view Slot(case: Case) {
  is_required = packing.leg.required.has(case)

  // A browser sends pointer events even to a disabled button.
  is_within_reach = journey.is_packing and not packing.aboard.has(case)

  <button
    id="rack-{case.name}"
    class="plain slot"
    class.required={is_required}
    aria-label="{case.label}, on the rack"
    class.taken={packing.aboard.has(case) or hand.lifted == case}
    disabled={not is_within_reach}
    on.pointerdown={if is_within_reach { hand.press(event, case) }}
    on.pointermove={hand.move(event)}
    on.click={if clicks.kind(event) == :no_pointer { keys.load(case) }}
    on.keydown={keys.press_on_case(event, case)}
  >
    <svg viewBox="-205 -205 410 410" aria-hidden="true">
      <CaseArt case={case} turns={packing.turns_on_rack(case)} is_tagged={is_required}/>
    </svg>
    <span>{words.capitalized(case.label)}</span>
    <small>
      if packing.aboard.has(case) {
        "aboard"
      } else if is_required {
        "must travel"
      } else {
        {case.area().with_noun("square", "squares")}
      }
    </small>
  </button>
}
