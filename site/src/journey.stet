// The lurch that the player is following.
import ./packing
import ./ride { Lurch, Slide }

var chosen: Lurch? = none

// What each lurch would do to the cases as they're packed now.
pub live slides = Lurch.all.map(lurch => Slide(packing.aboard, lurch))
pub live followed: Slide? = @slides.first_where(slide => slide.lurch == @chosen)

pub fn toggle(lurch: Lurch) {
  @chosen = if @chosen == lurch { none } else { lurch }
}
