// The country beside the line. It's drawn once, and the stage moves all of it past the train.
import math { tau }
import random
import ./track

// The scenery goes on this far past each station, to fill a wide window.
const overrun = 1800.0

data Spot { x: F64, y: F64, scale: F64, degrees: F64 }

// Places on both sides of the track, at least `clearance` from it, and thickest nearby.
fn scatter(seed: Int, count: Int, clearance: F64) -> List<Spot> {
  var rng = random.new(seed), spots = List<Spot>()
  for i in 0..count {
    along = (F64(i) + rng.float()) / F64(count) * (track.length + 2.0 * overrun) - overrun
    side = if i % 2 == 0 { 1.0 } else { -1.0 }
    away = side * (clearance + 700.0 * rng.float().powi(3))
    heading = track.heading_at(along).to_radians()
    spots.push(Spot {
      x: along - away * heading.sin(),
      y: track.y_at(along) + away * heading.cos(),
      scale: 0.6 + 0.7 * rng.float(),
      degrees: 360.0 * rng.float(),
    })
  }

  spots
}

fn Spot.transform(self) -> Text { "translate({@x} {@y}) scale({@scale})" }

fn track_path() -> Text {
  steps = 160
  points = List.filled_by(steps + 1, i => {
    x = F64(i) / F64(steps) * (track.length + 2.0 * overrun) - overrun
    "{x.to_fixed(1)} {track.y_at(x).to_fixed(1)}"
  })

  "M " + points.join(" L ")
}

// A treetop is a ring of arcs, which bulge out for leaves and in for needles.
fn crown(has_needles: Bool) -> Text {
  points = List.filled_by(
    10,
    i => "{60.0 * (F64(i) * tau / 9.0).cos()} {60.0 * (F64(i) * tau / 9.0).sin()}",
  )
  "M " + points.join(if has_needles { " A 25 25 0 0 0 " } else { " A 23 23 0 0 1 " })
}

// `breadth` is the train's, from side to side.
pub view Scenery(seed: Int, breadth: F64, has_pines: Bool) {
  for i, spot in scatter(seed, 40, 200.0) key i {
    <ellipse class="patch" transform={spot.transform()} rx="260" ry="130"/>
  }
  for i, spot in scatter(seed + 100, 110, breadth * 0.48) key i {
    <path
      class="specks"
      transform="{spot.transform()} rotate({spot.degrees})"
      d="M 0 0 h 1 M 24 10 h 1 M -8 26 h 1 M 40 -22 h 1"
    />
  }
  <Rails gauge={breadth * 0.52}/>
  for i, spot in scatter(seed + 200, 120, breadth / 2.0 + 110.0) key i {
    <g transform={spot.transform()}>
      <circle class="shade" cx="12" cy="18" r={if has_pines { 54 } else { 66 }}/>
      <path class="leaves" transform="rotate({spot.degrees})" d={crown(has_pines)}/>
      <path
        class="sunlit"
        transform="translate(-5 -6) rotate({spot.degrees + 20.0}) scale(0.58)"
        d={crown(has_pines)}
      />
    </g>
  }
}

// The rails are what shows of one broad stroke, once a slightly narrower one has covered its
// middle.
view Rails(gauge: F64) {
  path = track_path()

  <g fill="none">
    <path class="ballast" d={path} stroke-width={gauge * 1.6}/>
    <path class="sleepers" d={path} stroke-width={gauge * 1.35}/>
    <path class="steel" d={path} stroke-width={gauge + 14.0}/>
    <path class="ballast" d={path} stroke-width={gauge - 14.0}/>
    <path class="sleepers" d={path} stroke-width={gauge - 14.0}/>
  </g>
}

pub view Platform(name: Str, x: F64, breadth: F64) {
  <g transform="{track.frame_at(x)} translate(0 {breadth / 2.0 + 10.0})">
    <rect class="paving" x="-760" width="1520" height="900" rx="12"/>
    for i in -7..=7 { <path class="joint" d="M {i * 100} 0 v 900"/> }
    <path class="joint" d="M -760 100 h 1520"/>
    <path class="edge" d="M -750 7 h 1500"/>
    for side in [-1, 1] {
      <g transform="translate({side * 420} 120)">
        <path class="bench-frame" d="M -55 -26 v 52 M 55 -26 v 52"/>
        <path class="slats" d="M -70 -15 h 140 M -70 0 h 140 M -70 15 h 140"/>
        <circle class="tub" cx={side * 130} r="30"/>
        <path class="leaves" transform="translate({side * 130} 0) scale(0.34)" d={crown(false)}/>
      </g>
    }
    <text y="48">{name}</text>
  </g>
}
