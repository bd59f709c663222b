import json
import ./helpers/layouts { packed, piece }
import ./route { legs }

test "a record is only replaced by a better layout that scores" {
  loose = packed(4, 3, [piece(:trombone, 0, 0)])
  bulky = packed(4, 3, [piece(:trombone, 0, 0, turns: 1), piece(:saddle, 2, 0, turns: 3)])
  var book = Logbook {}, records = List<Int?>()
  for layout in [loose, bulky, legs[0].perfect_layout(), bulky, loose] {
    book.keep_if_best(legs[0], layout)
    records.push(book.score(legs[0])?.bare)
  }

  expect records == [none, 3, 4, 4, 4]
  expect book.score(legs[1]) is none
}

test "saved cases that couldn't be there are left out" {
  var book = Logbook {}
  book.by_id[legs[0].station] = json.encode_raw([
    piece(:hatbox, 3, 2), piece(:boots, Int.max_value(), 0), piece(:tuba, 0, 0),
    piece(:saddle, 0, 0),
  ])
  expect book.layout(legs[0]).pieces == [piece(:tuba, 0, 0)]
}

test "fewer cases break a tie for the record, and a dead heat leaves it as it was" {
  leg = Leg { ..legs[0], required: [:valise], spares: [:hatbox, :golf, :skis], plan: "......" }
  two = packed(6, 1, [piece(:valise, 0, 0), piece(:skis, 2, 0)])
  three = packed(6, 1, [piece(:valise, 0, 0), piece(:hatbox, 2, 0), piece(:golf, 3, 0)])
  reordered = packed(6, 1, [piece(:valise, 0, 0), piece(:golf, 2, 0), piece(:hatbox, 5, 0)])
  var book = Logbook {}
  for (ridden, record) in [(three, three), (reordered, three), (two, two), (three, two)] {
    book.keep_if_best(leg, ridden)
    expect book.layout(leg) == record
  }
}

test "a layout from another leg's car can't take the place of a record" {
  // This leg wants the trombone too, so its plan scores, and it has more floor to bare.
  var book = Logbook {}
  book.keep_if_best(legs[0], legs[0].perfect_layout())
  expect book.keep_if_best(legs[0], legs[8].perfect_layout()) fails WrongLeg {}
  expect book.layout(legs[0]) == legs[0].perfect_layout()
}

// Random JSON is seldom much like a list of cases, so this can also spoil just one part of a list.
type Part = whole | piece | case | turns | at | x

fn spoiled(part: Part, junk: json.Tree) -> Text {
  match part {
    :whole => json.encode(junk)
    :piece => json.fill(`[{"case":"hatbox","turns":0,"at":{"x":0,"y":0}},?]`, junk)
    :case => json.fill(`[{"case":?,"turns":0,"at":{"x":0,"y":0}}]`, junk)
    :turns => json.fill(`[{"case":"hatbox","turns":?,"at":{"x":0,"y":0}}]`, junk)
    :at => json.fill(`[{"case":"hatbox","turns":0,"at":?}]`, junk)
    :x => json.fill(`[{"case":"hatbox","turns":0,"at":{"x":?,"y":0}}]`, junk)
  }
}

test "any entry leaves the other legs alone, and outlasts their saves" (
  part: Part,
  junk: json.Sample,
  is_known: Bool,
) {
  (first, third) = (legs[0], legs[2])
  station = if is_known { legs[1].station } else { "Nether Sidings" }
  entry = "{json.quote(station)}:{spoiled(part, junk.tree())}"
  sound = "{json.quote(first.station)}:{json.encode(first.perfect_layout().pieces)}"
  var book = json.decode<Logbook>(`{"by_station":{` + "{entry},{sound}" + `}}`)
  expect book.layout(first) == first.perfect_layout()
  expect first.stars(book.score(first)) == 3 and book.score(legs[1]) is none

  book.keep_if_best(third, third.perfect_layout())
  expect book.keep_move(first, first.perfect_layout(), Layout(first.floor()))
  expect json.encode(book).contains(entry)
}

test "what the first version saved opens with all its stars, and is written back the same" {
  entries = legs.map(leg => "{json.quote(leg.station)}:{json.encode(leg.perfect_layout().pieces)}")
  text = `{"by_station":{` + entries.join(",") + `}}`
  book = json.decode<Logbook>(text)
  var fresh = Logbook {}
  for leg in legs {
    expect book.layout(leg) == leg.perfect_layout() and leg.stars(book.score(leg)) == 3
    fresh.keep_if_best(leg, leg.perfect_layout())
  }

  expect json.encode(book) == text and json.encode(fresh) == text
}

test "a text that isn't a logbook is refused as a whole" {
  text = each("", "7", "[]", `{"by_station":[]}`, `{"by_station":{"Teeter Cross":[}}`)
  expect json.try_decode<Logbook>(text) is none
}
