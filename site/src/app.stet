import site
import widgets/dialog
import widgets/tooltips
import ./cargo { CaseInHand }
import ./charter_list { ChartersButton, Office }
import ./clicks
import ./hand
import ./help { HelpButton }
import ./journey
import ./keys
import ./line_map { LineMap }
import ./lurches { Lurches }
import ./messages { Messages }
import ./office
import ./rack { Rack }
import ./saved
import ./sharing { SharingDialogs }
import ./shelves
import ./sound { SoundButton }
import ./stage { Stage }
import ./ticket { Ticket }
import ./toolbar { Toolbar }
import ./verdict { Announcements }

// The search works on 64-bit numbers, which are slow in JavaScript.
const config = site.Config { wasm: ["site/src/solver"] }

// A ride is recorded only as it leaves, so the way that it ends can't change what it earns.
claim never uses saved.keep_if_best except [journey.depart]

// There are four ways to change the stored charters. One is added only by the function that runs
// the search, and is edited or removed only by those that ask before it costs any stars.
claim never uses shelves.save except [shelves.add, shelves.rename, shelves.replace, shelves.remove]
claim never uses shelves.add except [office.settle]
claim never uses shelves.rename except [office.revise]
claim never uses shelves.replace except [office.revise]
claim never uses shelves.remove except [office.ask_to_remove, shelves.replace]

// Only Remove and a new puzzle drop a packing or a best, so a new name can't.
claim never uses saved.forget except [shelves.remove, shelves.replace]

view Page() {
  <div
    class="game light"
    on.keydown={keys.press_on_page(event)}
    on.pointerup={hand.release(event)}
    on.pointercancel={hand.lose_pointer(event)}
  >
    <header>
      <h1>"Luggage " <i>"Around the Bend"</i></h1>
      <LineMap/>
      <ChartersButton/>
      <div class="settings"><SoundButton/><HelpButton/></div>
    </header>
    <main>
      <Stage/>
      <Rack/>
      if journey.trip is some(ride) { <Announcements ride={ride}/> }
      <aside>
        <Ticket/>
        <Lurches/>
      </aside>
      <Toolbar/>
    </main>
    <CaseInHand/>
    <Office/>
    <SharingDialogs/>
    <dialog.ConfirmDialog/>
    <Messages/>
    <tooltips.Tooltips/>
  </div>
}
