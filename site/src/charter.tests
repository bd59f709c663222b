// The rules for a book of charters, without the page.
import ./design { Design }
import ./helpers/fixtures {
  add_charter, finished, jazz_duet, jazz_night, jazz_packing, nook, perfect_pieces,
}
import ./helpers/layouts { piece }
import ./route { legs }

fn names(book: Logbook) -> List<Text> { all(book).map(leg => leg.station) }

test "a copy of any leg has that leg's floor and perfect, and saves of its own" {
  var book = Logbook {}
  for leg in legs {
    made = add_charter(edit book, Design.copy_of(leg))
    expect made.floor() == leg.floor() and made.perfect_score() == leg.perfect_score()
    expect legs.all(other => other.id() != made.id())
  }

  expect names(book) == legs.map(leg => leg.station)
}

test "a puzzle is kept once, under its first name, and the rest stay in order when one goes" {
  var book = Logbook {}
  first = add_charter(edit book, jazz_night)
  for leg in legs[..3] {
    _ = add_charter(edit book, Design { ..Design.copy_of(leg), name: leg.passenger })
  }

  expect add_charter(edit book, Design { ..jazz_night, name: "Again" }) == first
  book.forget(first)
  expect names(book) == ["Mr. Oompah", "Lady Fennimore", "Banjo Pete"]
}

test "a perfect that doesn't score makes no charter" {
  proposal = finished(jazz_night)
  expect leg_for(proposal, jazz_packing)?.perfect_score() == ride.Score { bare: 4, cases: 3 }
  expect leg_for(proposal, []) is none and leg_for(proposal, jazz_packing[..2]) is none
  expect leg_for(proposal, legs[0].perfect_layout().pieces) is none
  expect leg_for(proposal, [piece(:saxophone, Int.max_value(), 0)]) is none
}

test "any entry leaves the other charters alone, and is mended by making its puzzle again" (
  junk: json.Sample,
  is_whole: Bool,
) {
  var book = Logbook {}
  jazz = add_charter(edit book, jazz_night)
  other = add_charter(edit book, Design.copy_of(legs[0]))
  spoiled = json.fill(`{"proposal":?,"perfect":?}`, finished(jazz_night), junk.tree())
  book.by_id[jazz.id()] =
    json.decode<json.RawJson>(if is_whole { json.encode(junk.tree()) } else { spoiled })
  expect all(book) == [other]
  expect add_charter(edit book, jazz_night) == jazz and all(book) == [jazz, other]
}

test "an entry that's filed under another's id is no charter" {
  var book = Logbook {}
  jazz = add_charter(edit book, jazz_night)
  book.by_id[legs[0].id()] = book.by_id.get(jazz.id()) else panic("it wasn't kept")
  expect all(book) == [jazz]
}

test "a new name changes nothing else about a charter, or its place" {
  var book = Logbook {}
  (jazz, other) = (add_charter(edit book, jazz_night), add_charter(edit book, nook))
  name = each("Jazz Night", "Nook", "Little Wobbling", "<\"列車\">", "👨‍👩‍👧‍👦".repeat(30))
  proposal = finished(Design { ..jazz_night, name })
  rename(edit book, proposal)
  expect all(book) == [Leg { ..jazz, station: name, charter: proposal }, other]
}

test "a charter with a new puzzle keeps its place, wherever that is" {
  var book = Logbook {}
  var made =
    [jazz_night, nook, Design.copy_of(legs[0])].map(design => add_charter(edit book, design))
  place = each(0..3)
  replace(edit book, made[place].id(), finished(jazz_duet), perfect_pieces(jazz_duet))
  made[place] =
    leg_for(finished(jazz_duet), perfect_pieces(jazz_duet)) else panic("it doesn't score")
  expect all(book) == made and book.by_id.size == 3
}

test "an edit can't bring back a charter that has gone, or overwrite another" {
  var book = Logbook {}
  (jazz, other) = (add_charter(edit book, jazz_night), add_charter(edit book, nook))
  expect replace(edit book, jazz.id(), finished(nook), perfect_pieces(nook)) fails Clash.taken(
    "Nook"
  )
  book.by_id[other.id()] = json.encode_raw("spoiled")
  expect replace(
    edit book,
    jazz.id(),
    finished(nook),
    perfect_pieces(nook),
  ) fails Clash.taken_unreadably
  expect rename(edit book, finished(nook)) fails Clash.gone
  expect all(book) == [jazz]

  book.forget(jazz)
  expect rename(edit book, finished(jazz_night)) fails Clash.gone
  expect replace(
    edit book,
    jazz.id(),
    finished(jazz_duet),
    perfect_pieces(jazz_duet),
  ) fails Clash.gone
  expect book.by_id.keys() == [other.id()]
}

test "gathered books have each charter once, where it first came, by its first readable entry" {
  var books = List.filled(3, Logbook {})
  (jazz, other) = (add_charter(edit books[0], jazz_night), add_charter(edit books[0], nook))
  books[0].by_id[jazz.id()] = json.encode_raw("spoiled")
  duet = add_charter(edit books[1], jazz_duet)
  _ = add_charter(edit books[1], Design { ..nook, name: "Twin" })
  _ = add_charter(edit books[2], jazz_night)
  books[2].by_id[duet.id()] = json.encode_raw("spoiled")
  expect all(gather(books)) == [jazz, other, duet] and all(gather([])) == []
}
