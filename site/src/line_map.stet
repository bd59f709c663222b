// The map of the line, on which the player chooses a leg.
import ./journey
import ./packing
import ./route
import ./saved
import ./stars { StarRow }

pub view LineMap() {
  <nav aria-label="The line">
    for i, leg in route.legs {
      <button
        class="plain stop"
        aria-label="{leg.station}, {saved.stars[i].with_noun("star", "stars")}"
        data-tip={leg.station}
        aria-current={if i == packing.leg_index { "step" } else { "false" }}
        on.click={journey.go_to(i)}
      >
        <b>"{i + 1}"</b>
        <StarRow count={saved.stars[i]}/>
      </button>
    }
  </nav>
  <p class="total">"★ {saved.stars.sum()} / {route.stars_on_offer}"</p>
}
