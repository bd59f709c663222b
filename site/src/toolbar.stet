// The buttons that act on the whole layout.
import icons { Icon }
import ./clicks
import ./hints
import ./journey
import ./packing

pub view Toolbar() {
  live has_cases = not packing.aboard.pieces.is_empty()

  <div class="toolbar">
    <div class="tools">
      <Tool
        label="Undo"
        icon={icons.undo_2}
        applies={packing.history.can_undo()}
        on.use={packing.undo_change()}
      />
      <Tool
        label="Redo"
        icon={icons.redo_2}
        applies={packing.history.can_redo()}
        on.use={packing.redo_change()}
      />
      <Tool label="Clear" icon={icons.eraser} applies={@has_cases} on.use={packing.clear()}/>
      <Tool label="Hint" icon={icons.lightbulb} applies={hints.has_more} on.use={hints.give()}/>
    </div>
    <button
      class="primary depart"
      disabled={not @has_cases or journey.has_arrived}
      on.click={depart_or_skip(event)}
    >
      <Icon name={if journey.is_moving { icons.fast_forward } else { icons.train_front }}/>
      if journey.is_moving { "Skip ahead" } else { "Depart" }
    </button>
  </div>
}

// The rest of a run of clicks on Depart doesn't skip the ride.
fn depart_or_skip(event: PointerEvent) {
  if journey.is_packing { return journey.depart() }
  if clicks.kind(event) is :no_pointer | :first { journey.arrive() }
}

view Tool(label: Str, icon: icons.Drawing, applies: Bool, on.use) {
  <button class="ghost" disabled={not applies or not journey.is_packing} on.click={on.use()}>
    <Icon name={icon}/>
    {label}
  </button>
}
