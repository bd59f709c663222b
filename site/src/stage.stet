// The picture of the train.
import ./car { Car }
import ./cargo { FocusRing, Landing, PackedCases, RidingCases }
import ./chalk { BareFloor, Chains, LooseCases }
import ./grid { Floor }
import ./hand
import ./help { Welcome }
import ./hints { Hints }
import ./journey
import ./neighbors { Coach, Engine }
import ./outline { unit }
import ./packing
import ./ride { Ride }
import ./route
import ./scenery { Platform, Scenery }
import ./timetable
import ./track

const side_margin = 45
const top_margin = 105
const camera_lag = 190.0
const hardest_jolt = 36.0

pub view Stage() {
  floor = packing.aboard.floor
  (width, height) = (floor.width * unit + 2 * side_margin, floor.height * unit + 2 * top_margin)

  <div class="stage {packing.leg.landscape.name}">
    <svg
      id="train"
      viewBox="{-side_margin} {-top_margin} {width} {height}"
      style.max-width="{width / 10}dvh"
      tabindex="-1"
      role="group"
      aria-label="The luggage car"
    >
      <g transform={sway(floor)}>
        <Surroundings width={floor.width * unit} height={floor.height * unit}/>
        <Car floor={floor}/>
        if journey.trip is some(ride) { <OnTheMove ride={ride}/> } else { <AtThePlatform/> }
      </g>
    </svg>
    if packing.leg_index == 0 and journey.is_packing { <Welcome/> }
  </div>
}

// The camera lags behind the train, so the car jolts when the speed changes and swings in a bend.
fn sway(floor: Floor) -> Text {
  x = timetable.distance_at(journey.time)
  swing = track.heading_at(x) - track.heading_at(x - camera_lag)
  jolt =
    hardest_jolt * (timetable.strain(:surge, journey.time) - timetable.strain(:brake, journey.time))
  "translate({jolt} 0) rotate({swing} {floor.width * unit / 2} {floor.height * unit / 2})"
}

// Everything outside a car whose floor has this size. A charter leaves from the start of the line.
view Surroundings(width: Int, height: Int) {
  live x = timetable.distance_at(journey.time)
  live breadth = F64(height + 2 * car.wall_thickness)
  live scale = @breadth / neighbors.breadth
  live coupling = F64(width / 2 + car.wall_thickness) + 16.0 * @scale

  fn angle_to(ahead: F64) -> F64 { track.heading_at(@x + ahead) - track.heading_at(@x) }

  <g transform="translate({width / 2} {height / 2})" aria-hidden="true" pointer-events="none">
    <g transform={track.view_from(@x)}>
      <Scenery
        seed={packing.leg_index else route.legs.size}
        breadth={@breadth}
        has_pines={packing.leg.landscape is :forest | :snow}
      />
      <Platform name={route.origin_of(packing.leg_index else 0)} x={0.0} breadth={@breadth}/>
      <Platform name={packing.leg.station} x={track.length} breadth={@breadth}/>
    </g>
    <g transform="translate({@coupling} 0) rotate({angle_to(@coupling)}) scale({@scale})">
      <Engine/>
    </g>
    <g transform="translate({-@coupling} 0) rotate({180.0 + angle_to(-@coupling)}) scale({@scale})">
      <Coach/>
    </g>
  </g>
}

view AtThePlatform() {
  <PackedCases/>
  <Hints/>
  if journey.followed is some(slide) and hand.lifted is none {
    <LooseCases slide={slide}/>
    <Chains slide={slide}/>
  }
  <Landing/>
  <FocusRing/>
}

view OnTheMove(ride: Ride) {
  live is_clinging =
    journey.lurch is some(lurch) and timetable.cells_slid(lurch, journey.time) == 0.0

  <RidingCases ride={ride}/>
  if journey.followed is some(slide) {
    if @is_clinging { <LooseCases slide={slide}/> }
    <Chains slide={slide}/>
  }
  if journey.has_arrived and ride.score is not none {
    <BareFloor cells={packing.aboard.bare_cells()}/>
  }
}
