// The engine and the coach. Each is drawn leading away from its coupling, which is at the origin.

// They're drawn to go with a luggage car this broad, and are scaled to match the real one.
pub const breadth = 470.0

view Coupling() {
  <path class="iron" d="M -24 -10 h 60 v 20 h -60 z"/>
  for y in [-100, 100] {
    <path class="iron" d="M -24 {y - 7} h 60 v 14 h -60 z"/>
    <rect class="buffer" x="-3" y={y - 20} width="12" height="40" rx="4"/>
  }
}

pub view Engine() {
  <rect class="shadow" x="32" y="-142" width="560" height="316" rx="40"/>
  <Coupling/>
  <path class="red" d="M 540 -140 l 110 140 l -110 140 z"/>
  <rect class="iron" x="24" y="-155" width="545" height="310" rx="24"/>
  <rect class="green" x="140" y="-105" width="415" height="210" rx="48"/>
  <path class="shine" d="M 180 -52 H 515"/>
  <path class="lining" d="M 215 -103 v 206 M 320 -103 v 206 M 405 -103 v 206"/>
  <circle class="brass" cx="268" r="36"/>
  <circle class="brass" cx="475" r="50"/>
  <circle class="iron" cx="475" r="37"/>
  <rect class="red" x="22" y="-168" width="150" height="336" rx="22"/>
  <rect class="lining" x="38" y="-152" width="118" height="304" rx="12"/>
  <rect class="vent" x="68" y="-40" width="58" height="80" rx="8"/>
  <g transform="translate(475 0)">
    for i in 0..4 {
      <circle
        class="steam"
        cx={-60 * i}
        cy={-22 * i * i}
        r={26 + 15 * i}
        opacity={0.7 - 0.13 * F64(i)}
      />
    }
  </g>
}

pub view Coach() {
  <rect class="shadow" x="16" y="-190" width="1400" height="350" rx="34"/>
  <Coupling/>
  <rect class="red" x="22" y="-175" width="1400" height="350" rx="30"/>
  <rect class="roof" x="38" y="-156" width="1368" height="312" rx="22"/>
  <path class="seams" d="M 40 -95 h 1364 M 40 95 h 1364"/>
  for i in 0..9 {
    <circle class="vent" cx={120 + i * 150} r="25"/>
    <circle class="brass" cx={120 + i * 150} r="9"/>
  }
}
