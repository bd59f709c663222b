import ./ride { Lurch }

test "the train is drawn pulling away from the side that the cases are thrown to" {
  for lurch in Lurch.all {
    [before, now, after] =
      [0.9, 1.0, 1.1].map(it => distance_at(start_of(lurch) + it)) else panic("three times")
    speeding_up = (after - now) - (now - before)
    turning_right = heading_at(after) - heading_at(before)
    expect speeding_up * F64(lurch.direction.dx) + turning_right * F64(lurch.direction.dy) < -1.0
  }
}

expect heading_at(0.0).abs() < 0.001 and heading_at(length).abs() < 0.001
