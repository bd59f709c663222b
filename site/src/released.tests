// What players' saved rides rely on. A layout that earned stars has to earn as many after an
// update, so if a test here fails, take back the edit and leave these lists alone. A new leg or
// case passes without being listed, and should be added once it has been released.
import json
import ./charter
import ./design { Design }
import ./grid { Cell, Floor }
import ./helpers/fixtures { finished, jazz_night }
import ./helpers/layouts { piece }
import ./leg { Leg }
import ./link
import ./logbook { Logbook }
import ./luggage { Case }
import ./ride { Score }
import ./route { legs }
import ./solver

data Released {
  station: Text,
  floor: Floor,
  required: List<Case>,
  spares: List<Case>,
  perfect: Score,
}

const released: List<Released> = [
  Released {
    station: "Little Wobbling",
    floor: Floor { width: 4, height: 3 },
    required: [:trombone],
    spares: [:boots, :tuba, :saddle],
    perfect: Score { bare: 4, cases: 2 },
  },
  Released {
    station: "Teeter Cross",
    floor: Floor { width: 6, height: 3 },
    required: [:hatbox],
    spares: [:skis, :tuba, :camera, :antlers],
    perfect: Score { bare: 8, cases: 3 },
  },
  Released {
    station: "Jostle Green",
    floor: Floor { width: 5, height: 4 },
    required: [:banjo],
    spares: [:satchel, :trombone, :easel, :saddle],
    perfect: Score { bare: 9, cases: 3 },
  },
  Released {
    station: "Cider Halt",
    floor: Floor { width: 7, height: 4, walls: [Cell(0, 0), Cell(1, 0), Cell(5, 3), Cell(6, 3)] },
    required: [:tuba],
    spares: [:golf, :trombone, :easel, :saddle, :trunk],
    perfect: Score { bare: 12, cases: 3 },
  },
  Released {
    station: "Tumbledown",
    floor: Floor { width: 6, height: 4 },
    required: [:hatbox, :saddle],
    spares: [:satchel, :camera, :antlers, :telescope],
    perfect: Score { bare: 10, cases: 4 },
  },
  Released {
    station: "Pillar's End",
    floor: Floor { width: 7, height: 5, walls: [Cell(3, 2)] },
    required: [:skis],
    spares: [:golf, :trombone, :easel, :saddle, :sextant],
    perfect: Score { bare: 22, cases: 3 },
  },
  Released {
    station: "Swerve Hollow",
    floor: Floor { width: 7, height: 5 },
    required: [:propeller],
    spares: [:valise, :golf, :satchel, :hamper, :banjo],
    perfect: Score { bare: 21, cases: 4 },
  },
  Released {
    station: "Crooked Pines",
    floor: Floor { width: 8, height: 5, walls: [Cell(3, 0), Cell(4, 0)] },
    required: [:easel, :hamper],
    spares: [:satchel, :trombone, :tuba, :saddle, :saxophone],
    perfect: Score { bare: 23, cases: 4 },
  },
  Released {
    station: "Rattle Gorge",
    floor: Floor { width: 8, height: 5 },
    required: [:saxophone, :trombone, :accordion],
    spares: [:valise, :carpetbag, :tuba, :propeller],
    perfect: Score { bare: 22, cases: 4 },
  },
  Released {
    station: "Hairpin Pass",
    floor: Floor { width: 9, height: 5, walls: [Cell(0, 0), Cell(7, 4), Cell(8, 4)] },
    required: [:telescope, :hamper],
    spares: [:satchel, :banjo, :carpetbag, :boots, :trombone],
    perfect: Score { bare: 26, cases: 4 },
  },
  Released {
    station: "St. Vertigo",
    floor: Floor { width: 9, height: 6, walls: [Cell(6, 2), Cell(0, 5), Cell(1, 5)] },
    required: [:trunk, :valise],
    spares: [:hatbox, :banjo, :boots, :easel, :accordion],
    perfect: Score { bare: 35, cases: 4 },
  },
  Released {
    station: "Corkscrew Summit",
    floor: Floor { width: 9, height: 5 },
    required: [:trunk, :carpetbag],
    spares: [:hatbox, :valise, :boots, :trombone, :sextant],
    perfect: Score { bare: 25, cases: 5 },
  },
]

// Each case after 0, 1, 2 and 3 turns.
const shapes: List<(Case, Text)> = [
  (:hatbox, "# # # #"),
  (:valise, "## #/# ## #/#"),
  (:golf, "### #/#/# ### #/#/#"),
  (:satchel, "#./## ##/#. ##/.# .#/##"),
  (:skis, "#### #/#/#/# #### #/#/#/#"),
  (:hamper, "##/## ##/## ##/## ##/##"),
  (:banjo, "###/.#. .#/##/.# .#./### #./##/#."),
  (:carpetbag, ".##/##. #./##/.# .##/##. #./##/.#"),
  (:boots, "##./.## .#/##/#. ##./.## .#/##/#."),
  (:trombone, "..#/### #./#./## ###/#.. ##/.#/.#"),
  (:easel, "#../### ##/#./#. ###/..# .#/.#/##"),
  (:tuba, "##./### ##/##/#. ###/.## .#/##/##"),
  (:saddle, "#.#/### ##/#./## ###/#.# ##/.#/##"),
  (:propeller, ".#./###/.#. .#./###/.#. .#./###/.#. .#./###/.#."),
  (:accordion, "#../##./.## .##/##./#.. ##./.##/..# ..#/.##/##."),
  (:sextant, "#../#../### ###/#../#.. ###/..#/..# ..#/..#/###"),
  (:camera, "###/.#./.#. ..#/###/..# .#./.#./### #../###/#.."),
  (:antlers, ".##/##./.#. .#./###/..# .#./.##/##. #../###/.#."),
  (:saxophone, "##./.#./.## ..#/###/#.. ##./.#./.## ..#/###/#.."),
  (:telescope, "####/.#.. .#/##/.#/.# ..#./#### #./#./##/#."),
  (:trunk, "###/### ##/##/## ###/### ##/##/##"),
]

type Harm = floor_changed | off_the_rack(Case) | newly_required(Case) | higher_perfect

// The ways in which `now` could give fewer stars to a layout that was made for `was`.
fn harms(was: Released, now: Leg) -> List<Harm> {
  var found = List<Harm>()
  if now.floor() != was.floor { found.push(:floor_changed) }
  for case in was.required + was.spares {
    if not now.rack().has(case) { found.push(:off_the_rack(case)) }
  }

  for case in now.required {
    if not was.required.has(case) { found.push(:newly_required(case)) }
  }

  if now.perfect_score().beats(was.perfect) { found.push(:higher_perfect) }
  found
}

fn leg_to(station: Str) -> Leg {
  legs.first_where(leg => leg.station == station) else panic("a station was renamed or dropped")
}

test "no leg that was released has changed in a way that could cost stars" {
  found = released.flat_map(was => harms(was, leg_to(was.station)).map(it => (was.station, it)))
  expect found == []
}

test "each case that was released covers the same squares at each turn" {
  for (case, drawings) in shapes {
    for turns, drawing in drawings.words().list() {
      expect piece(case, 0, 0, turns: turns).cells()
        == grid.marked_cells(drawing.split('/').list(), '#')
    }
  }
}

test "a best that uses Tumbledown's telescope earns three stars, though the plan does without it" {
  text = `{"by_station":{"Tumbledown":[{"case":"hatbox","turns":0,"at":{"x":0,"y":3}},`
    + `{"case":"satchel","turns":0,"at":{"x":0,"y":1}},`
    + `{"case":"saddle","turns":3,"at":{"x":1,"y":1}},`
    + `{"case":"telescope","turns":0,"at":{"x":2,"y":0}}]}}`
  leg = leg_to("Tumbledown")
  score = json.decode<Logbook>(text).score(leg)
  expect score == Score { bare: 10, cases: 4 } and leg.stars(score) == 3
}

test "each kind of harmful edit is caught, and a harmless one isn't" {
  was = released[4]
  plan = "ac.bbb\ncceb.b\n.eee..\n...e.."
  leg = Leg { ..leg_to(was.station), required: was.required, spares: was.spares, plan }
  expect harms(was, Leg { ..leg, spares: [:satchel, :camera, :antlers] })
    == [:off_the_rack(:telescope)]
  expect harms(was, Leg { ..leg, required: leg.required + [:satchel], spares: leg.spares[1..] })
    == [:newly_required(:satchel)]
  expect harms(was, Leg { ..leg, plan: leg.plan.replace("...e", "#..e") }) == [:floor_changed]
  expect harms(was, Leg { ..leg, plan: leg.plan.replace("c", ".") }) == [:higher_perfect]
  expect harms(was, Leg { ..leg, remark: "Tally-ho.", spares: leg.spares + [:trunk] }) == []
}

test "a link in the form that was released still gives its puzzle and name" {
  text = "charter-eyJuYW1lIjoiWm_DqydzIDxiPlwiIzFcIjwvYj5cXFx0JiA1MCUg5YiX6LuKIiwicHV6emxlIjp7IndpZ"
    + "HRoIjo0LCJoZWlnaHQiOjMsIndhbGxzIjpbeyJ4IjozLCJ5IjowfSx7IngiOjAsInkiOjJ9XSwicmVxdWlyZWQiOlsi"
    + "c2F4b3Bob25lIl0sInNwYXJlcyI6WyJoYXRib3giLCJ2YWxpc2UiLCJzZXh0YW50Il19fQ.66209e17"
  name = "Zoë's <b>\"#1\"</b>\\\t& 50% 列車"
  expect link.read(text) == finished(Design { ..jazz_night, name, walls: [Cell(3, 0), Cell(0, 2)] })
}

test "the cases keep the order that links and saved charters list them in" {
  cases = shapes.map(((case, _)) => case)
  expect Case.all.filter(case => cases.has(case)) == cases
}

test "a charter that was saved as released is found under the same id" {
  puzzle = `{"width":4,"height":3,"walls":[{"x":1,"y":0},{"x":0,"y":1}],`
    + `"required":["hatbox"],"spares":["valise"]}`
  id = "charter:{puzzle}"
  perfect = `[{"case":"hatbox","turns":0,"at":{"x":0,"y":0}}]`
  entry = `{"proposal":{"name":"Nook","puzzle":` + puzzle + `},"perfect":` + perfect + `}`
  book = json.decode<Logbook>(`{"by_station":{` + "{json.quote(id)}:{entry}" + `}}`)
  expect charter.all(book).map(leg => (leg.id(), leg.station, leg.perfect_score()))
    == [(id, "Nook", Score { bare: 9, cases: 1 })]
}

// As released, this took 9,052,768 of the 10,000,000 tries that are allowed.
test "a puzzle that was only just settled still is, so its link still opens" {
  set_time_limit(180s)
  rack: List<Case> = [:hatbox, :satchel, :banjo, :trombone, :easel, :tuba, :trunk]
  design = Design { name: "Close", width: 9, height: 6, rack, required: [:hatbox] }
  expect solver.solve(finished(design).puzzle, solver.work_limit) is :perfect(_)
}
