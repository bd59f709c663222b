// The map of the line, on which the player chooses a leg.
import ./journey
import ./packing
import ./route
import ./stars { StarRow }

pub view LineMap() {
  <nav aria-label="The line">
    for i, leg in route.legs {
      <button
        class="plain stop"
        aria-label="{leg.station}, {journey.stars[i].with_noun("star", "stars")}"
        data-tip={leg.station}
        aria-current={if i == packing.leg_index { "step" } else { "false" }}
        on.click={journey.go_to(leg)}
      >
        <b>"{i + 1}"</b>
        <StarRow count={journey.stars[i]}/>
      </button>
    }
  </nav>
  <p class="total">"★ {journey.stars.sum()} / {route.stars_on_offer}"</p>
}
