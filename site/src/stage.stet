// The picture of the train.
import ./car { Car }
import ./cargo { Landing, PackedCases }
import ./chalk { Chains, LooseCases }
import ./hand
import ./journey
import ./outline { unit }
import ./packing

const side_margin = 45
const top_margin = 105

pub view Stage() {
  floor = packing.aboard.floor
  (width, height) = (floor.width * unit + 2 * side_margin, floor.height * unit + 2 * top_margin)

  <div class="stage {packing.leg.landscape.name}">
    <svg
      id="train"
      viewBox="{-side_margin} {-top_margin} {width} {height}"
      style.max-width="{width * 3 / 4}px"
      role="group"
      aria-label="The luggage car"
    >
      <Car floor={floor}/>
      <PackedCases/>
      if journey.followed is some(slide) and hand.lifted is none {
        <LooseCases slide={slide}/>
        <Chains slide={slide}/>
      }
      <Landing/>
    </svg>
  </div>
}
