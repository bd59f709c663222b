// The second half of a double click is meant for the same button as the first. If that has gone, as
// when it closed a panel or scrolled the page, nothing that's there now should hear it.
import browser

// A finger's press isn't counted as a second until it has turned a case, so this goes by how soon
// it comes and how many pixels away.
const double_click_time = 500ms
const mouse_slack = 5.0
const finger_slack = 24.0

// A dialog stands for its margin, where a click closes it.
const controls = "button, dialog"

var last_press: browser.PointerEvent? = none
var last_control: Element? = none
var is_dropping = false

task listen {
  window.on_pointerdown(event => begin_press(event), capture: true)
  window.on_click(event => end_press(event), capture: true)
}

fn begin_press(event: browser.PointerEvent) {
  @is_dropping = await_second_half.running and is_stray(event)
  if @is_dropping { return drop(event) }
  await_second_half.stop()
  @last_press = event
  @last_control = event.target_element?.closest(controls)
}

fn is_stray(second: browser.PointerEvent) -> Bool {
  first = @last_press else return false
  control = @last_control else return false
  slack = if second.pointer_type == "mouse" { mouse_slack } else { finger_slack }
  second.target_element?.closest(controls) != control
    and (second.client_x - first.client_x).abs() <= slack
    and (second.client_y - first.client_y).abs() <= slack
    and document.element_from_point(first.client_x, first.client_y)?.closest(controls) != control
}

fn end_press(click: browser.PointerEvent) {
  // A key or a screen reader made it.
  if click.detail == 0 { return }
  if @is_dropping { drop(click) } else { await_second_half() }
  @is_dropping = false
}

action await_second_half() {
  restart if running

  await sleep(double_click_time)
}

fn drop(event: Event) {
  event.prevent_default()
  event.stop_immediate_propagation()
}
