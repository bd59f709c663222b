// The list of the player's charters.
import icons { Icon }
import widgets/dialog
import ./design { Design }
import ./journey
import ./leg { Leg }
import ./office
import ./packing
import ./sharing { ShareButton }
import ./shelves
import ./stars { StarRow }
import ./words
import ./workshop { Workshop }

pub view ChartersButton() {
  <button class="plain to-charters" on.click={office.enter(:list)}>
    <Icon name={icons.tickets}/>
    "Charters"
  </button>
}

pub view Office() {
  match office.room {
    some(:list) => <CharterList/>
    some(:workshop) => <Workshop/>
    none => {}
  }
}

view CharterList() {
  live charters = shelves.all()

  <dialog.Dialog aria-labelledby="charters" on.close={office.leave()}>
    <div class="office" tabindex="-1">
      <h2 id="charters" tabindex="-1" autofocus>"Your charters"</h2>
      if @charters.is_empty() {
        <p class="muted">
          "You have none yet. A charter is a leg of your own, to play or to send to a friend."
        </p>
      } else {
        <ol class="charters">
          for leg in @charters key leg.id() { <Row leg={leg}/> }
        </ol>
      }
      <footer>
        <button on.click={office.leave()}>"Back to the train"</button>
        <button class="primary" on.click={office.enter(:workshop)}>
          <Icon name={icons.hammer}/>"Workshop"
        </button>
      </footer>
    </div>
  </dialog.Dialog>
}

view Row(leg: Leg) {
  live stars = journey.stars_on(leg)
  floor = leg.floor()

  <li aria-current={leg == packing.leg}>
    <button class="plain open" on.click={office.open(leg)}>
      <b><bdi>{leg.station}</bdi></b>
      <small>"{floor.width} by {floor.height}, for {words.listed(leg.required)}"</small>
      <span class="earnings"><StarRow count={@stars}/></span>
    </button>
    <div class="deeds">
      <ShareButton leg={leg} aria-label="Share {leg.station}"/>
      <button class="ghost" aria-label="Edit {leg.station}" on.click={office.start_editing(leg)}>
        <Icon name={icons.pencil}/>
        "Edit"
      </button>
      <button
        class="ghost"
        aria-label="Copy {leg.station}"
        on.click={office.start_from(Design.copy_of(leg))}
      >
        <Icon name={icons.copy_plus}/>
        "Copy"
      </button>
      <button class="ghost" aria-label="Remove {leg.station}" on.click={office.ask_to_remove(leg)}>
        <Icon name={icons.trash_2}/>
        "Remove"
      </button>
    </div>
  </li>
}
