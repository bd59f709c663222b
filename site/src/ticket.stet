// The passenger's ticket, which says what this leg asks for.
import ./journey
import ./packing
import ./ride { Score }
import ./route
import ./sharing { ShareButton }

pub view Ticket() {
  leg = packing.leg
  (now, perfect) = (Score.of(packing.aboard), leg.perfect_score())

  <div class="destination">
    <hgroup>
      <p class="eyebrow">
        if packing.leg_index is some(index) {
          "Leg {index + 1} of {route.legs.size}, to"
        } else {
          "A charter, to"
        }
      </p>
      <h2><bdi>{leg.station}</bdi></h2>
    </hgroup>
    <ShareButton leg={leg}/>
  </div>
  <p class="remark"><q>{leg.remark}</q> <cite>{leg.passenger}</cite></p>
  <dl class="figures">
    <Figure label="Bare squares" value={now.bare} perfect={perfect.bare}/>
    <Figure label="Cases aboard" value={now.cases} perfect={perfect.cases}/>
  </dl>
  if journey.best is some(best) {
    <p class="best">
      <span>"Your best: {best.bare} bare, with {best.cases.with_noun("case", "cases")}."</span>
      <button class="link" disabled={not journey.is_packing} on.click={packing.restore_best()}>
        "Restore"
      </button>
    </p>
  }
}

view Figure(label: Str, value: Int, perfect: Int) {
  <div>
    <dt class="eyebrow">{label}</dt>
    <dd>"{value}"</dd>
    <dd class="muted">"perfect: {perfect}"</dd>
  </div>
}
