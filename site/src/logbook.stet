// A layout for each leg, as it's kept in the browser. Scores aren't kept, but are earned again from
// the layouts, so whatever is in storage, none can break the rules.
import json { Json }
import ./layout { Layout }
import ./leg { Leg }
import ./luggage { Piece }
import ./ride { Ride, Score }

pub data Logbook { by_station: Map<Text, List<Piece>> = Map() }
Logbook is Json

pub fn Logbook.layout(self, leg: Leg) -> Layout {
  floor = leg.floor()
  pieces = @by_station.get(leg.station) else return Layout(floor)
  Layout.of(floor, pieces.filter(piece => {
    leg.rack().has(piece.case) and 0 <= piece.at.x < floor.width and 0 <= piece.at.y < floor.height
  }))
}

pub fn Logbook.score(self, leg: Leg) -> Score? { Ride(@layout(leg), leg.required).score }

pub fn Logbook.keep(edit self, leg: Leg, layout: Layout) {
  @by_station[leg.station] = layout.pieces
}

pub fn Logbook.keep_if_best(edit self, leg: Leg, layout: Layout) {
  earned = Ride(layout, leg.required).score else return
  if @score(leg) is some(best) and not earned.beats(best) { return }
  @keep(leg, layout)
}
