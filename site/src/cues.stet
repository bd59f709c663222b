// Which noises a ride makes, and when.
import ./ride { Ride }
import ./timetable { cells_slid, distance_at, start_of }

const rail_length = 520.0

pub type Cue = whistle | clack | squeal | thud(area: Int) | chime(stars: Int)

// The noises that come after `from`, up to and including `to`.
pub fn between(ride: Ride, from: F64, to: F64) -> List<Cue> {
  var cues = List<Cue>()
  if (distance_at(from) / rail_length).floor() < (distance_at(to) / rail_length).floor() {
    cues.push(:clack)
  }

  if from < start_of(:brake) <= to { cues.push(:squeal) }
  for slide in ride.slides {
    for i, distance in slide.distances() {
      if cells_slid(slide.lurch, from) < F64(distance) <= cells_slid(slide.lurch, to) {
        cues.push(:thud(slide.before.pieces[i].case.area()))
      }
    }
  }

  cues
}
