// What the train is doing at each moment of a ride. Times are in seconds since it left.
import math { tau }
import ./ride { Lurch }

const pulling_out = 1.2
const per_lurch = 2.0
const pulling_in = 1.2
pub const arrival: F64 = pulling_out + 4.0 * per_lurch + pulling_in

// Loose cases cling for a moment, so that the player can see which they are.
const clinging = 0.5
const cells_per_second_squared = 16.0

pub fn start_of(lurch: Lurch) -> F64 { pulling_out + F64(Int(lurch)) * per_lurch }

pub fn lurch_at(time: F64) -> Lurch? {
  Lurch.all.first_where(lurch => start_of(lurch) <= time < start_of(lurch) + per_lurch)
}

// How many cells a case has slid, if nothing has stopped it. They all keep the same pace, so
// they're drawn passing through the same places as the rules move them through.
pub fn cells_slid(lurch: Lurch, time: F64) -> F64 {
  sliding = max(time - start_of(lurch) - clinging, 0.0)
  cells_per_second_squared * sliding * sliding / 2.0
}

// How hard the lurch is pushing, which rises from 0 to 1 and falls again.
pub fn strain(lurch: Lurch, time: F64) -> F64 {
  share = ((time - start_of(lurch)) / per_lurch).clamp(0.0, 1.0)
  (1.0 - (share * tau).cos()) / 2.0
}

// Each part of the ride, as how long it takes and the speed at its end, in drawing units a second.
const speeds: List<(F64, F64)> = [
  (pulling_out, 1200.0),
  (per_lurch, 150.0),
  (per_lurch, 1300.0),
  (2.0 * per_lurch, 1300.0),
  (pulling_in, 0.0),
]

pub fn distance_at(time: F64) -> F64 {
  var distance = 0.0, speed = 0.0, remaining = time
  for (duration, final_speed) in speeds {
    spent = remaining.clamp(0.0, duration)
    distance += spent * (speed + (final_speed - speed) * spent / duration / 2.0)
    speed = final_speed
    remaining -= duration
  }

  distance
}
