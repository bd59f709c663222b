import ./helpers/layouts { packed, piece }

test "a case thuds once each time it's stopped, at any frame rate, and a held one is silent" {
  ride = Ride(packed(4, 3, [piece(:propeller, 0, 0), piece(:hatbox, 3, 1)]), [])
  rate = each(4, 60)
  var heard = List<Cue>()
  for frame in 0..11 * rate {
    heard.append(between(ride, F64(frame) / F64(rate), F64(frame + 1) / F64(rate)))
  }

  expect heard.filter(cue => cue != :clack) == [:squeal, :thud(1), :thud(1)]
}
