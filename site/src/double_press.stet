// A removal puts another quote or load on show, and moves the page under the pointer. This sees
// that the second half of a double press does nothing, whatever it lands on. That takes two checks.
//
// - A second click or tap lands on whatever has moved under the pointer, such as a field or another
//   load. So `DoublePressGuard` drops it, anywhere on the page.
// - A second Enter goes to the same button, which keeps the focus and would remove the next quote.
//   It has no mousedown for the guard to judge, so `may_remove` drops it. That also drops a second
//   click on the button that the browser didn't count as a double click.
import browser

// The slowest double click that Windows can be set to.
const double_press_ms = 900.0

// How far apart the two taps of a double tap may be, in pixels.
const finger_width = 48.0

data Press { time_stamp: F64, is_tap: Bool, x: F64, y: F64 }

// The press that made the last removal, until she presses something else.
var removal: Press? = none

// It goes by when a press was made, since a slow phone may hear of it much later.
fn recent_removal(event: PointerEvent) -> Press? {
  first = try @removal
  if event.time_stamp - first.time_stamp < double_press_ms { first } else { none }
}

// A button that removes something does so only if this returns true for its click.
pub fn may_remove(event: PointerEvent) -> Bool {
  // If this click reached the guard, it would count as a press on something else.
  event.stop_propagation()
  if recent_removal(event) is not none { return false }
  @removal = Press {
    time_stamp: event.time_stamp,
    is_tap: event.touch,
    x: event.client_x,
    y: event.client_y,
  }

  true
}

// Not every browser counts taps.
fn is_second_half(event: PointerEvent) -> Bool {
  first = recent_removal(event) else return false
  is_near = max((event.client_x - first.x).abs(), (event.client_y - first.y).abs()) < finger_width
  event.click_count > 1 or (first.is_tap and is_near)
}

// This goes round the whole page. By itself, Stet drops only a quick click on another button, and
// lets the press select a word or enter a field.
pub view DoublePressGuard(children: view(), ...div) {
  var is_dropping = false

  fn judge(event: PointerEvent) {
    @is_dropping = is_second_half(event)
    if @is_dropping { event.prevent_default() }
  }

  // A click from the keyboard has a `detail` of 0, and no mousedown of its own.
  fn drop_click(click: browser.PointerEvent) {
    if @is_dropping and click.detail > 0 {
      click.prevent_default()
      click.stop_propagation()
    }
  }

  <div
    role="presentation"
    on.mount={element.on_click(click => drop_click(click), capture: true)}
    on.mousedown={judge(event)}
    on.click={@removal = none}
    ...
  >
    children()
  </div>
}
