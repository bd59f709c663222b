import ./route

expect [0.0, 2.0, 4.0, 6.0, 8.0, arrival].map(lurch_at)
  == [none, :brake, :surge, :left_bend, :right_bend, none]

test "a lurch lasts long enough for a case to cross any car" {
  for lurch in Lurch.all {
    expect cells_slid(lurch, start_of(lurch)) == 0.0
    reach = cells_slid(lurch, start_of(lurch) + per_lurch)
    expect route.legs.all(leg => F64(max(leg.floor().width, leg.floor().height)) < reach)
  }
}
