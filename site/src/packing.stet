// The leg that's being played, and where its cases are.
import ./layout { Layout }
import ./route

pub var leg_index = 0
pub live leg = route.legs[@leg_index]
pub var aboard = Layout(route.legs[0].floor())

pub fn open(index: Int) {
  @leg_index = index
  @aboard = Layout(@leg.floor())
}
