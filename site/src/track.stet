// The shape of the line between two stations. It runs along x, and has an S bend near its end.
import math { tau }
import ./timetable { distance_at, start_of }

pub const length: F64 = distance_at(timetable.arrival)

const bends_start: F64 = distance_at(start_of(:left_bend))
const bends_length: F64 = 2.0 * (distance_at(start_of(:right_bend)) - bends_start)
const sidestep = -2000.0

fn share_of_bends(x: F64) -> F64 { ((x - bends_start) / bends_length).clamp(0.0, 1.0) }

pub fn y_at(x: F64) -> F64 {
  share = share_of_bends(x)
  sidestep * (share - (share * tau).sin() / tau)
}

// In degrees, clockwise.
pub fn heading_at(x: F64) -> F64 {
  slope = sidestep / bends_length * (1.0 - (share_of_bends(x) * tau).cos())
  slope.atan().to_degrees()
}

// A transform that takes the origin to this point of the track, facing along it.
pub fn frame_at(x: F64) -> Text { "translate({x} {y_at(x)}) rotate({heading_at(x)})" }

// The reverse of that, which shows the world as it's seen from the train.
pub fn view_from(x: F64) -> Text { "rotate({-heading_at(x)}) translate({-x} {-y_at(x)})" }
