// The instructions.
import icons { Icon }
import widgets/dialog
import widgets/shortcuts
import ./hand
import ./keys
import ./packing

// This hangs over the first leg, so that nobody has to open the full instructions to begin.
pub view Welcome() {
  <p class="welcome">
    if hand.lifted is not none {
      <b>"Drop it on the floor. "</b> "Dropped anywhere else, it goes back on the rack."
    } else if packing.aboard.pieces.is_empty() {
      <b>"Wedge the cases so that none can slide. "</b> "Drag them aboard, and tap to turn them."
    } else {
      <b>"Each case needs holding all four ways. "</b> "Leave what floor you can, and depart."
    }
  </p>
}

pub view HelpButton() {
  var is_open = false

  <button
    class="ghost icon"
    aria-label="How to play"
    data-tip="How to play"
    on.click={@is_open = true}
  >
    <Icon name={icons.circle_question_mark}/>
  </button>
  if @is_open {
    <dialog.Dialog aria-labelledby="how-to-play" on.close={@is_open = false}>
      <div class="help">
        <Instructions/>
        <button class="primary" on.click={@is_open = false}>"Back to the train"</button>
      </div>
    </dialog.Dialog>
  }
}

view Instructions() {
  <h2 id="how-to-play" tabindex="-1" autofocus>"How to play"</h2>
  <ol>
    <li>
      <b>"Pack. "</b>
      "Drag cases between the rack and the floor, and tap one to turn it. Those with a red tag must all travel."
    </li>
    <li>
      <b>"Brace. "</b>
      "The train brakes, speeds up and swings both ways. Each time, a case stays still only if it's up against a wall, or against a case that's held itself. Cupboards and pillars count as walls."
    </li>
    <li>
      <b>"Leave room. "</b>
      "If nothing moves, you earn a star. Come within a square of the most bare floor for two. For three, match it with the fewest cases."
    </li>
  </ol>
  <h3 class="eyebrow">"With a keyboard"</h3>
  <p>"Tab to a case. Once it's aboard, the arrow keys move it."</p>
  <shortcuts.Sheet commands={keys.case_commands}/>
  <shortcuts.Sheet commands={keys.page_commands}/>
}
