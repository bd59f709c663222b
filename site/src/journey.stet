// The ride that's being shown, if there is one, and the lurch that the player is following.
import ./cues
import ./leg { Leg }
import ./packing
import ./ride { Lurch, Ride, Score, Slide }
import ./route { legs }
import ./saved
import ./shelves
import ./sound
import ./timetable

// A ride is worked out in full when the train leaves, and is then played back. It has its own copy
// of the layout, so the player's packing is still there afterward.
pub var trip: Ride? = none
pub var time = 0.0

// The layout that's recorded is the one that rides.
tested claim if @trip is some(ride) { ride.slides[0].before == packing.aboard }

// From the moment that the train leaves, what's saved is at least as good as its ride.
tested claim if @trip?.score is some(earned) {
  saved.best_score(packing.leg) is some(best) and not earned.beats(best)
}

// The car that's being packed is the one that's saved, whichever tab saved it.
tested claim if @trip is none { packing.aboard == saved.packing(packing.leg) }

var chosen: Lurch? = none
var best_at_departure: Score? = none

pub live is_packing = @trip is none
pub live has_arrived = not @is_packing and @time >= timetable.arrival
pub live is_moving = not @is_packing and not @has_arrived
pub live lurch: Lurch? = if @is_packing { @chosen } else { timetable.lurch_at(@time) }

live lurches_begun = Lurch.all.count(it => timetable.start_of(it) <= @time)

// What the lurches have done so far, or before a ride, what each would do if it came first.
pub live slides: List<Slide> = match @trip {
  some(ride) => ride.slides[..@lurches_begun]
  none => Lurch.all.map(it => Slide(packing.aboard, it))
}

pub live followed: Slide? = @slides.first_where(slide => slide.lurch == @lurch)

live recorded = saved.best_score(packing.leg)

// A ride is saved as it leaves, but these don't give away its score while it's under way.
pub live best = if @is_moving and @recorded == @trip?.score {
  @best_at_departure
} else {
  @recorded
}

pub fn stars_on(leg: Leg) -> Int {
  leg.stars(if leg.id() == packing.leg_id { @best } else { saved.best_score(leg) })
}

// This has an item for each leg of the line.
pub live stars = legs.map(leg => stars_on(leg))

// A ride keeps the layout that it left with, and catches up afterward.
task follow_other_tabs {
  run while @is_packing
  restart on saved.packing(packing.leg)

  if packing.aboard != saved.packing(packing.leg) { packing.take_saved_packing() }
}

// A charter may be renamed, which leaves even a ride alone, or be removed or given another puzzle.
// A tab that's sent away doesn't save where it went, or a reload would take the editor there too.
task follow_charter {
  run while packing.leg.charter is not none
  restart on shelves.find(packing.leg_id)

  if shelves.find(packing.leg_id) is none { show(legs[0]) } else { packing.take_saved_name() }
}

pub fn toggle(choice: Lurch) {
  @chosen = if @chosen == choice { none } else { choice }
}

pub fn depart() {
  if not @is_packing or packing.aboard.pieces.is_empty() or shelves.is_removed(packing.leg) {
    return
  }

  @best_at_departure = saved.best_score(packing.leg)
  saved.keep_if_best(packing.leg, packing.aboard)
  @trip = Ride(packing.aboard, packing.leg.required)
  Window.scroll("html", 0, 0)
  if Window.matches_media("(prefers-reduced-motion: reduce)") {
    arrive()
  } else {
    sound.play(:whistle)
  }
}

task play {
  run while @is_moving

  ride = @trip else return
  var last_frame = await Window.next_frame()
  loop {
    now = await Window.next_frame()

    // A hidden tab gets no frames, and the ride waits for it.
    later = @time + min(now - last_frame, 250.0) / 1000.0
    last_frame = now
    for cue in cues.between(ride, @time, later) { sound.play(cue) }
    if later < timetable.arrival { @time = later } else { arrive() }
  }
}

pub fn arrive() {
  ride = @trip else return
  @time = timetable.arrival
  sound.play(:chime(packing.leg.stars(ride.score)))

  // Back on the platform, the player is shown the first thing that went wrong.
  @chosen = ride.slides.first_where(slide => slide.after != slide.before)?.lurch
}

pub fn repack() {
  @trip = none
  @time = 0.0
}

pub fn go_to(leg: Leg) {
  if leg.id() != packing.leg_id { saved.keep_leg(leg) }
  show(leg)
}

fn show(leg: Leg) {
  repack()
  if leg.id() == packing.leg_id { return }
  @chosen = none
  packing.open(leg)
}
