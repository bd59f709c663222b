// The passenger's ticket, which says what this leg asks for.
import ./packing
import ./route

pub view Ticket() {
  leg = packing.leg

  <hgroup>
    <p class="eyebrow">"Leg {packing.leg_index + 1} of {route.legs.size}, to"</p>
    <h2>{leg.station}</h2>
  </hgroup>
  <p class="remark"><q>{leg.remark}</q> <cite>{leg.passenger}</cite></p>
}
