import widgets/toasts
import widgets/tooltips
import ./cargo { CaseInHand }
import ./hand
import ./help { HelpButton }
import ./journey
import ./keys
import ./line_map { LineMap }
import ./lurches { Lurches }
import ./rack { Rack }
import ./saved
import ./sound { SoundButton }
import ./stage { Stage }
import ./ticket { Ticket }
import ./toolbar { Toolbar }
import ./verdict { Announcements }

// A ride is recorded only as it leaves, so the way that it ends can't change what it earns.
claim never uses saved.keep_if_best except [journey.depart]

view Page() {
  <div
    class="game light"
    on.keydown={keys.press_on_page(event)}
    on.pointerup={hand.release(event)}
    on.pointercancel={hand.lose_pointer(event)}
  >
    <header>
      <h1>"Luggage " <i>"Around the Bend"</i></h1>
      <LineMap/>
      <div class="settings"><SoundButton/><HelpButton/></div>
    </header>
    <main>
      <Stage/>
      <Rack/>
      if journey.trip is some(ride) { <Announcements ride={ride}/> }
      <aside>
        <Ticket/>
        <Lurches/>
      </aside>
      <Toolbar/>
    </main>
    <CaseInHand/>
    <toasts.ToastList/>
    <tooltips.Tooltips/>
  </div>
}
