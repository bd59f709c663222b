// A layout for each leg, as it's kept in the browser. Scores aren't kept, but are earned again from
// the layouts, so whatever is in storage, none can break the rules.
import json { Json }
import ./layout { Layout }
import ./leg { Leg }
import ./luggage { Piece }
import ./ride { Ride, Score }

pub data Logbook { by_station: Map<Text, List<Piece>> = Map() }
Logbook is Json

// It's in this leg's car, and has only cases from this leg's rack.
spec fn is_for(layout: Layout, leg: Leg) -> Bool {
  layout.floor == leg.floor() and every piece in layout.pieces { leg.rack().has(piece.case) }
}

spec fn differs_only_at(before: Logbook, after: Logbook, leg: Leg) -> Bool {
  every station: Text {
    station == leg.station or after.by_station.get(station) == before.by_station.get(station)
  }
}

pub fn Logbook.layout(self, leg: Leg) -> Layout {
  claim is_for(result, leg)
  claim if not @by_station.has(leg.station) { result.pieces.is_empty() }

  floor = leg.floor()
  pieces = @by_station.get(leg.station) else return Layout(floor)
  Layout.of(floor, pieces.filter(piece => {
    leg.rack().has(piece.case) and 0 <= piece.at.x < floor.width and 0 <= piece.at.y < floor.height
  }))
}

pub fn Logbook.score(self, leg: Leg) -> Score? {
  claim if @layout(leg) returns kept {
    (result is not none) == (ride.is_secure(kept) and every case in leg.required { kept.has(case) })
      and if result is some(score) { score == Score.of(kept) }
  }

  // Nobody has a score for a leg on which nothing was kept.
  claim if not @by_station.has(leg.station) { result is none }

  Ride(@layout(leg), leg.required).score
}

fn Logbook.keep(edit self, leg: Leg, layout: Layout) {
  claim if is_for(layout, leg) and @layout(leg) returns kept { kept == layout }
  claim differs_only_at(old self, self, leg)

  @by_station[leg.station] = layout.pieces
}

// Keeps a move that turned `from` into `to`. Returns false if the leg has been repacked since.
pub fn Logbook.keep_move(edit self, leg: Leg, from: Layout, to: Layout) -> Bool {
  // No move replaces a packing that the player who made it hadn't seen.
  claim result == (old @layout(leg) == from)
  claim if not result { identical(self, old self) }
  claim if result and is_for(to, leg) and @layout(leg) returns kept { kept == to }
  claim differs_only_at(old self, self, leg)

  if @layout(leg) != from { return false }
  @keep(leg, to)
  true
}

pub fn Logbook.keep_if_best(edit self, leg: Leg, layout: Layout) {
  spec is_record = Ride(layout, leg.required).score is some(ridden)
    and if old @score(leg) is some(record) {
      ridden.bare > record.bare or (ridden.bare == record.bare and ridden.cases < record.cases)
    }

  claim if not is_record { identical(self, old self) }
  claim if is_record and is_for(layout, leg) and @layout(leg) returns kept { kept == layout }
  claim differs_only_at(old self, self, leg)

  // No ride costs a player the record that they had.
  claim if old @score(leg) is some(had) and @score(leg) returns standing {
    standing is some(now) and not had.beats(now)
  }

  earned = Ride(layout, leg.required).score else return
  if @score(leg) is some(best) and not earned.beats(best) { return }
  @keep(leg, layout)
}
