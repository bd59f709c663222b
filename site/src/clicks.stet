// The second half of a double click is meant for the same button as the first. If that has gone, as
// when it closed a panel or scrolled the page, nothing that's there now should hear it.
import browser

// A finger's press isn't counted as a second until it has turned a case, so this goes by how soon
// it comes and how many pixels away.
const double_click_time = 500ms
const mouse_slack = 5.0
const finger_slack = 24.0

// A dialog stands for its margin, where a click closes it.
const controls = "button, dialog"

var last_press: browser.PointerEvent? = none
var last_control: Element? = none
var is_spent = false
var is_dropping = false

// A button for which this click would be a slip ignores it. Any more in the same run do count.
pub fn is_second_half(click: PointerEvent) -> Bool { click.click_count == 2 }

// The button that's being pressed is about to mean something else, so it counts as gone.
pub fn spend_button() { @is_spent = true }

task listen {
  window.on_pointerdown(event => begin_press(event), capture: true)
  window.on_click(event => end_press(event), capture: true)
}

fn begin_press(event: browser.PointerEvent) {
  @is_dropping = await_second_half.running and is_stray(event)
  if @is_dropping { return drop(event) }
  await_second_half.stop()
  @last_press = event
  @last_control = event.target_element?.closest(controls)
  @is_spent = false
}

fn is_stray(second: browser.PointerEvent) -> Bool {
  first = @last_press else return false
  control = @last_control else return false
  if @is_spent { return is_near(first, second) }
  second.target_element?.closest(controls) != control
    and is_near(first, second)
    and document.element_from_point(first.client_x, first.client_y)?.closest(controls) != control
}

fn is_near(first: browser.PointerEvent, second: browser.PointerEvent) -> Bool {
  slack = if second.pointer_type == "mouse" { mouse_slack } else { finger_slack }
  max((second.client_x - first.client_x).abs(), (second.client_y - first.client_y).abs()) <= slack
}

fn end_press(click: browser.PointerEvent) {
  // A key or a screen reader made it.
  if click.detail == 0 { return }
  if @is_dropping { drop(click) } else { await_second_half() }
  @is_dropping = false
}

action await_second_half() {
  restart if running

  await sleep(double_click_time)
}

fn drop(event: Event) {
  event.prevent_default()
  event.stop_immediate_propagation()
}
