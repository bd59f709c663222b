// The board that covers the rack during a ride. It calls each lurch, and then gives the verdict.
import ./journey
import ./leg { Leg, Stars }
import ./packing
import ./ride { Ride, Score, Slide }
import ./route
import ./stars { StarRow }
import ./words { capitalized, listed }

pub view Announcements(ride: Ride) {
  live stars = packing.leg.stars(ride.score)

  <section class="board" aria-label="The ride">
    if journey.has_arrived { <div class="award"><StarRow count={@stars}/></div> }
    <div class="call" role="status">
      if journey.has_arrived {
        <h3>{headline(@stars, ride.left_behind.is_empty())}</h3>
        <p>{explain(ride, packing.leg)}</p>
        if @stars > 0 and packing.is_last_leg {
          <p>
            "That's the end of the line, and you have {journey.stars.sum()} of its {route.stars_on_offer} stars."
          </p>
        }
      } else if journey.followed is some(slide) {
        <h3>"{slide.lurch.label}!"</h3>
        <p>{commentary(slide)}</p>
      } else {
        <h3>
          if journey.slides.is_empty() { "All aboard!" } else { "Pulling in…" }
        </h3>
        <p>"The next stop is {packing.leg.station}."</p>
      }
    </div>
    <Choices has_scored={@stars > 0}/>
  </section>
}

view Choices(has_scored: Bool) {
  live can_go_on = has_scored and packing.next_leg is not none

  fn return_to_packing(leg: Leg) {
    journey.go_to(leg)
    Window.focus("train")
  }

  <div class="choices">
    if journey.has_arrived {
      <button
        class.brass={not @can_go_on}
        autofocus={not @can_go_on}
        on.click={return_to_packing(packing.leg)}
      >
        "Repack"
      </button>
      if has_scored and packing.next_leg is some(next) {
        <button class="brass" autofocus on.click={return_to_packing(next)}>"Next leg"</button>
      }
    }
  </div>
}

table headline(stars: Stars, is_all_aboard: Bool) -> Str {
  0 | false => "Left on the platform!"
  0 | true  => "What a clatter!"
  1 | _     => "Safe and sound"
  2 | _     => "Very nearly perfect"
  _ | _     => "Perfectly packed!"
}

fn commentary(slide: Slide) -> Text {
  moved = slide.moved()
  match moved.size {
    0 => "Everything holds."
    1 => "There goes {listed(moved)}."
    else => "There go {listed(moved)}."
  }
}

fn explain(ride: Ride, leg: Leg) -> Text {
  score = ride.score else return complaints(ride, leg).join(" ")
  cases = score.cases.with_noun("case", "cases")
  squares = score.bare.with_noun("square", "squares")
  "{cases} stayed put, with {squares} of bare floor. {advice(score, leg.perfect_score())}"
}

fn advice(score: Score, perfect: Score) -> Text {
  if score.bare < perfect.bare { return "It can be done with {perfect.bare} bare." }
  if score.cases > perfect.cases { return "It can be done with {perfect.cases} cases." }
  "Nobody could leave more."
}

expect advice(Score { bare: 9, cases: 4 }, Score { bare: 9, cases: 3 })
  == "It can be done with 3 cases."

fn complaints(ride: Ride, leg: Leg) -> List<Text> {
  var sentences = List<Text>()
  if not ride.left_behind.is_empty() {
    sentences.push("{leg.passenger} can't do without {listed(ride.left_behind)}.")
  }

  slid = leg.rack().filter(case => ride.has_moved(case))
  if not slid.is_empty() { sentences.push("{capitalized(listed(slid))} slid.") }
  sentences
}
