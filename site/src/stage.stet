// The picture of the train.
import ./car { Car }
import ./cargo { Landing, PackedCases, RidingCases }
import ./chalk { BareFloor, Chains, LooseCases }
import ./hand
import ./journey
import ./outline { unit }
import ./packing
import ./ride { Ride }
import ./timetable

const side_margin = 45
const top_margin = 105

pub view Stage() {
  floor = packing.aboard.floor
  (width, height) = (floor.width * unit + 2 * side_margin, floor.height * unit + 2 * top_margin)

  <div class="stage {packing.leg.landscape.name}">
    <svg
      id="train"
      viewBox="{-side_margin} {-top_margin} {width} {height}"
      style.max-width="{width * 3 / 4}px"
      tabindex="-1"
      role="group"
      aria-label="The luggage car"
    >
      <Car floor={floor}/>
      if journey.trip is some(ride) { <OnTheMove ride={ride}/> } else { <AtThePlatform/> }
    </svg>
  </div>
}

view AtThePlatform() {
  <PackedCases/>
  if journey.followed is some(slide) and hand.lifted is none {
    <LooseCases slide={slide}/>
    <Chains slide={slide}/>
  }
  <Landing/>
}

view OnTheMove(ride: Ride) {
  live is_clinging =
    journey.lurch is some(lurch) and timetable.cells_slid(lurch, journey.time) == 0.0

  <RidingCases ride={ride}/>
  if journey.followed is some(slide) {
    if @is_clinging { <LooseCases slide={slide}/> }
    <Chains slide={slide}/>
  }
  if journey.has_arrived and ride.score is not none {
    <BareFloor cells={packing.aboard.bare_cells()}/>
  }
}
