import site
import widgets/dialog
import widgets/tooltips
import ./cargo { CaseInHand }
import ./charter_list { ChartersButton, Office }
import ./clicks
import ./hand
import ./help { HelpButton }
import ./journey
import ./keys
import ./line_map { LineMap }
import ./lurches { Lurches }
import ./messages { Messages }
import ./office
import ./rack { Rack }
import ./saved
import ./sharing { SharingDialogs }
import ./shelves
import ./sound { SoundButton }
import ./stage { Stage }
import ./ticket { Ticket }
import ./toolbar { Toolbar }
import ./verdict { Announcements }

// The search works on 64-bit numbers, which are slow in JavaScript.
const config = site.Config { wasm: ["site/src/solver"] }

// A ride is recorded only as it leaves, so the way that it ends can't change what it earns.
claim never uses saved.keep_if_best except [journey.depart]

// A charter is added only by the function that runs the search.
claim never uses saved.add_charter except [office.settle]

// Only these reach the shelves, so the claims on them here cover every change to a charter.
claim never uses shelves.add except [saved.add_charter]
claim never uses shelves.change except [saved.rename_charter, saved.replace_charter]
claim never uses shelves.forget except [saved.remove_charter, saved.replace_charter]

// A charter is edited only by the function that asks before it costs any stars.
claim never uses saved.rename_charter except [office.revise]
claim never uses saved.replace_charter except [office.revise]

// Only Remove and a new puzzle drop a packing or a best, so a new name can't.
claim never uses saved.forget_saves except [saved.remove_charter, saved.replace_charter]

// A charter is removed only by the action that asks first.
claim never uses saved.remove_charter except [office.ask_to_remove]

view Page() {
  <div
    class="game light"
    on.keydown={keys.press_on_page(event)}
    on.pointerup={hand.release(event)}
    on.pointercancel={hand.lose_pointer(event)}
  >
    <header>
      <h1>"Luggage " <i>"Around the Bend"</i></h1>
      <LineMap/>
      <ChartersButton/>
      <div class="settings"><SoundButton/><HelpButton/></div>
    </header>
    <main>
      <Stage/>
      <Rack/>
      if journey.trip is some(ride) { <Announcements ride={ride}/> }
      <aside>
        <Ticket/>
        <Lurches/>
      </aside>
      <Toolbar/>
    </main>
    <CaseInHand/>
    <Office/>
    <SharingDialogs/>
    <dialog.ConfirmDialog/>
    <Messages/>
    <tooltips.Tooltips/>
  </div>
}
