// The buttons that act on the whole layout.
import icons { Icon }
import ./packing

pub view Toolbar() {
  <div class="tools">
    <button
      class="ghost"
      disabled={not packing.history.can_undo()}
      on.click={packing.undo_change()}
    >
      <Icon name={icons.undo_2}/>"Undo"
    </button>
    <button
      class="ghost"
      disabled={not packing.history.can_redo()}
      on.click={packing.redo_change()}
    >
      <Icon name={icons.redo_2}/>"Redo"
    </button>
    <button class="ghost" disabled={packing.aboard.pieces.is_empty()} on.click={packing.clear()}>
      <Icon name={icons.eraser}/>"Clear"
    </button>
  </div>
}
