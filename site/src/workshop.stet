// Where a charter is designed or edited.
import icons { Icon }
import widgets/dialog
import widgets/menus
import ./car { Fixture, Parquet }
import ./case_art { CaseArt }
import ./clicks
import ./design { Design }
import ./grid { Cell, Direction, Floor }
import ./leg { Leg }
import ./luggage { Case }
import ./office
import ./outline { unit }
import ./puzzle
import ./route
import ./shelves
import ./words

pub view Workshop() {
  <dialog.Dialog class="bench" aria-labelledby="workshop" on.close={office.enter(:list)}>
    <form class="workshop" on.submit={office.submit()}>
      <div class="heading">
        <h2 id="workshop" tabindex="-1" autofocus>
          if office.charter_being_edited is some(leg) {
            "Editing “" <bdi>{leg.station}</bdi> "”"
          } else {
            "The workshop"
          }
        </h2>
        <StartingPoints/>
      </div>
      <section>
        <Particulars/>
        <FloorPlan/>
      </section>
      <Catalog/>
      <Footer/>
    </form>
  </dialog.Dialog>
}

view Footer() {
  live missing = office.shown_design.what_is_missing()
  live is_edit = office.charter_being_edited is not none

  <footer>
    <p role="status" class.refused={office.refusal is not none}>
      if office.is_searching {
        "Working out its perfect…"
      } else if office.refusal is some(refusal) {
        {refusal}
      } else if @missing is some(missing) {
        {missing}
      } else {
        if @is_edit { "It's ready to be saved." } else { "It's ready to be made." }
      }
    </p>
    <button type="button" on.click={office.enter(:list)}>"Back"</button>
    <button
      class="primary make"
      disabled={@missing is not none}
      on.click={stop_if_searching(event)}
    >
      if office.is_searching { "Stop" } else if @is_edit { "Save changes" } else { "Make charter" }
    </button>
  </footer>
}

// The second half of a double click neither stops a search nor starts one again.
fn stop_if_searching(event: PointerEvent) {
  if clicks.kind(event) == :second { return event.prevent_default() }
  if not office.is_searching { return }
  event.prevent_default()
  clicks.treat_as_gone()
  office.submit.stop()
}

fn change(make_change: fn(edit Design)) {
  var design = copy office.shown_design
  make_change(edit design)
  office.redesign(design)
}

view StartingPoints() {
  <menus.Menu type="button">
    view label() { "Start from" <Icon name={icons.chevron_down}/> }
    <menus.MenuItem on.click={office.redesign(Design {})}>"An empty car"</menus.MenuItem>
    <Copies title="The line" legs={route.legs}/>
    <Copies title="Your charters" legs={shelves.all()}/>
  </menus.Menu>
}

view Copies(title: Str, legs: [Leg]) {
  if legs.is_empty() { return }

  <div class="copies" role="group" aria-label={title}>
    <p class="eyebrow" aria-hidden="true">{title}</p>
    for leg in legs key leg.id() {
      <menus.MenuItem on.click={office.redesign(Design.copy_of(leg))}>{leg.station}</menus.MenuItem>
    }
  </div>
}

view Particulars() {
  <div class="particulars">
    <label>
      "Name"
      <input
        dir="auto"
        autocomplete="off"
        value={office.shown_design.name}
        on.input={change(it => it.name = copy value)}
      />
    </label>
    <label>
      "Columns"
      <select value={office.shown_design.width} on.change={change(it => it.width = value)}>
        for count in 3..=9 { <option value="{count}">"{count}"</option> }
      </select>
    </label>
    <label>
      "Rows"
      <select value={office.shown_design.height} on.change={change(it => it.height = value)}>
        for count in 3..=6 { <option value="{count}">"{count}"</option> }
      </select>
    </label>
  </div>
}

// Tab stops at one square, and the arrows lead to the others.
view FloorPlan() {
  var last_focused = Cell(0, 0)
  live floor = Floor { width: office.shown_design.width, height: office.shown_design.height }
  live tab_stop = if @floor.is_open(@last_focused) { @last_focused } else { Cell(0, 0) }

  fn step(direction: Direction) {
    next = @tab_stop.next(direction)
    if @floor.is_open(next) { Window.focus("square-{next.x}-{next.y}") }
  }

  <div
    class="floor-plan"
    role="group"
    aria-label="Walls"
    style.--columns={@floor.width}
    on.keydown.left.prevent={step(:rear)}
    on.keydown.right.prevent={step(:front)}
    on.keydown.up.prevent={step(:left)}
    on.keydown.down.prevent={step(:right)}
  >
    for cell in @floor.open_cells() key (cell.x, cell.y) {
      is_wall = office.shown_design.walls.has(cell)
      <button
        id="square-{cell.x}-{cell.y}"
        type="button"
        class="plain square"
        tabindex={if cell == @tab_stop { 0 } else { -1 }}
        aria-label="Wall at column {cell.x + 1}, row {cell.y + 1}"
        aria-pressed={is_wall}
        on.focus={@last_focused = cell}
        on.click={change(it => it.toggle_wall(cell))}
      >
        <svg viewBox="{cell.x * unit} {cell.y * unit} {unit} {unit}" aria-hidden="true">
          if is_wall { <Fixture cell={cell} rows={@floor.height}/> } else { <Parquet cell={cell}/> }
        </svg>
      </button>
    }
  </div>
  <p class="muted advice">"Choose a square to put a wall there, or to take one away."</p>
}

view Catalog() {
  <section aria-labelledby="catalog">
    <h3 id="catalog" class="eyebrow">
      "The rack: {office.shown_design.rack.size} chosen, of {puzzle.most_cases} at most"
    </h3>
    <div class="catalog">
      for case in Case.all { <Offer case={case}/> }
    </div>
  </section>
}

view Offer(case: Case) {
  (is_chosen, is_required) =
    (office.shown_design.rack.has(case), office.shown_design.required.has(case))

  <div class="offer" class.chosen={is_chosen}>
    <button
      type="button"
      class="plain pick"
      aria-pressed={is_chosen}
      on.click={change(it => it.toggle_on_rack(case))}
    >
      <svg viewBox="-205 -160 410 320" aria-hidden="true">
        <CaseArt case={case} turns={0} is_tagged={is_required}/>
      </svg>
      {words.capitalized(case.label)}
    </button>
    if is_chosen {
      <label class="duty" class.required={is_required}>
        <input
          type="checkbox"
          aria-label="The {case.label} must travel"
          checked={is_required}
          on.change={change(it => it.toggle_required(case))}
        />
        "must travel"
      </label>
    }
  </div>
}
