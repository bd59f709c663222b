import test_tabs { BrowserTab, css, wait }
import ./grid { Cell }
import ./helpers/layouts { piece }
import ./helpers/page_steps { call, open_packed }
import ./luggage { Case }
import ./route { legs }

with test_tabs

// Without sound, a ride can run in the simulated browser.
fn depart_quietly(station: Str, pieces: [Piece], frame_rate: Int) -> BrowserTab {
  tab = open_packed(station, pieces)
  tab.set_frame_rate(frame_rate)
  tab.click("Sound")
  tab.click("Depart")
  tab
}

// Where the middle of a case is drawn, in hundredths of a square.
fn middle(tab: BrowserTab, case: Case) -> (Int, Int) {
  transform = tab.attribute(css("#riding-{case.name}"), "transform") else panic("no transform")
  numbers = transform.replace("translate(", "").replace(")", "").split(' ').list()
  [x, y] = numbers.filter_map(it => it.to_int()) else panic("not a translation")
  (x, y)
}

test "each case is drawn going its own distance, and a held one is drawn still" {
  // ttt....
  // t......
  // ...#ggg
  // .ssss..
  // .......
  pieces = [piece(:trombone, 0, 0, turns: 2), piece(:golf, 4, 2), piece(:skis, 1, 3)]
  tab = depart_quietly("Pillar's End", pieces, 20)
  expect tab.count(css(".piece .tag")) == 1 and tab.count(css("#riding-skis .tag")) == 1

  // Partway through the braking, the two loose cases have come equally far.
  wait(2s)
  gone = middle(tab, :trombone).0 - 150
  expect 0 < gone < 100
  expect pieces.map(it => middle(tab, it.case))
    == [(150 + gone, 100), (550, 250), (300 + gone, 350)]

  wait(1s)
  for (trombone, golf, skis) in [
    ((550, 100), (550, 250), (500, 350)),
    ((150, 100), (550, 250), (200, 350)),
    ((150, 300), (550, 450), (200, 450)),
    ((150, 100), (550, 50), (200, 350)),
  ] {
    expect pieces.map(it => middle(tab, it.case)) == [trombone, golf, skis]
    wait(2s)
  }
}

// The top left corner of each square that a case is drawn over.
fn drawn_squares(tab: BrowserTab, packed: Piece) -> List<Cell> {
  ((x, y), shape) = (middle(tab, packed.case), packed.shape())
  shape.cells.map(it => Cell(x + 100 * it.x - 50 * shape.width, y + 100 * it.y - 50 * shape.height))
}

test "on every leg, no frame of a rough ride draws a case in a wall or over another" {
  set_time_limit(120s)
  leg = legs[each(0..legs.size)]
  floor = leg.floor()

  // A perfect layout has no case to spare, so without its last one the others come loose.
  plan = leg.perfect_layout().pieces
  pieces = plan[..plan.size - 1]
  walls = floor.walls.map(it => Cell(100 * it.x, 100 * it.y))

  tab = depart_quietly(leg.station, pieces, 4)
  for _ in 0..44 {
    wait(250ms)
    squares = walls + pieces.flat_map(it => drawn_squares(tab, it))
    for i, a in squares {
      expect 0 <= a.x <= 100 * (floor.width - 1) and 0 <= a.y <= 100 * (floor.height - 1)
      expect squares[..i].all(b => (a.x - b.x).abs() >= 100 or (a.y - b.y).abs() >= 100)
    }
  }

  expect call(tab)[0] == "What a clatter!"
}
