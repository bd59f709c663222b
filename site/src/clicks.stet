// What kind of click this is. A new button needs whichever of these describes it.
//
// - It closes a panel, scrolls the page or goes away: nothing. The listener below keeps the second
//   half of a double click from whatever is then under the pointer.
// - Every press should count, as on Undo, or a second one changes nothing, as on Clear: nothing.
// - A second click would take back the first, as on Sound: ignore a `:second`.
// - No run of clicks should reach its next meaning, as on Depart: ignore a `:second` or a `:later`.
// - Its next meaning saves something, as on Stop: ignore a `:second`, and call `treat_as_gone` too,
//   since a browser may count each of two taps as a first.
// - It acts as the pointer lifts, as a case does: do what Enter does for a `:no_pointer`.
import browser

// A key, a screen reader or a voice clicks with no pointer. Any other click has its place in a run
// of quick ones, as the browser counts them.
pub type Kind = no_pointer | first | second | later

pub fn kind(click: PointerEvent) -> Kind { kind_by_count(click.click_count) }

table kind_by_count(count: Int) -> Kind {
  0    => :no_pointer
  1    => :first
  2    => :second
  else => :later
}

// A finger's press isn't counted as a second until it has turned a case, so this goes by how soon
// it comes and how many pixels away.
const double_click_time = 500ms
const mouse_slack = 5.0
const finger_slack = 24.0

// A dialog stands for its margin, where a click closes it.
const controls = "button, dialog"

data Press { event: browser.PointerEvent, control: Element, counts_as_gone: Bool = false }

// The last press that was let through, if it was on a control.
var last_press: Press? = none

// It's true from a stray press until its click, which is dropped too.
var is_dropping = false

// The button that's being pressed stays where it is, but is about to mean something else.
pub fn treat_as_gone() {
  if edit @last_press is some(press) { press.counts_as_gone = true }
}

task listen {
  window.on_pointerdown(event => begin_press(event), capture: true)
  window.on_click(event => end_press(event), capture: true)
}

fn begin_press(event: browser.PointerEvent) {
  @is_dropping = await_second_half.running and is_stray(event)
  if @is_dropping { return drop(event) }
  await_second_half.stop()
  @last_press = control_around(event.target_element).map(control => Press { event, control })
}

fn control_around(element: Element?) -> Element? { element?.closest(controls) }

// A press is stray if it was meant for the same control as the last, and that has gone.
fn is_stray(second: browser.PointerEvent) -> Bool {
  Press { event: first, control, counts_as_gone } = @last_press else return false
  if counts_as_gone { return is_near(first, second) }
  control_around(second.target_element) != control
    and is_near(first, second)
    and control_around(document.element_from_point(first.client_x, first.client_y)) != control
}

fn is_near(first: browser.PointerEvent, second: browser.PointerEvent) -> Bool {
  slack = if second.pointer_type == "mouse" { mouse_slack } else { finger_slack }
  max((second.client_x - first.client_x).abs(), (second.client_y - first.client_y).abs()) <= slack
}

fn end_press(click: browser.PointerEvent) {
  if kind_by_count(click.detail) == :no_pointer { return }
  if @is_dropping { drop(click) } else { await_second_half() }
  @is_dropping = false
}

action await_second_half() {
  restart if running

  await sleep(double_click_time)
}

fn drop(event: Event) {
  event.prevent_default()
  event.stop_immediate_propagation()
}
