// Two taps within half a second, both where one button stood, are one press of it. Stet drops the
// second by itself only if it's close to the first, and a thumb can slip the length of a button.
import browser

const double_tap_time = 500ms

// A warning's row is a radio button, and scrolls when it's picked from behind the question's foot.
const any_button = "button, label:has([type=radio])"

// A place on the glass, which stays put while the page scrolls beneath it, even when zoomed in.
data Spot { x: F64, y: F64 }
data Area { top_left: Spot, bottom_right: Spot }

fn spot_at(client_x: F64, client_y: F64) -> Spot {
  zoomed = window.visual_viewport else return Spot { x: client_x, y: client_y }
  Spot { x: client_x - zoomed.offset_left, y: client_y - zoomed.offset_top }
}

fn area_of(element: Element) -> Area {
  box = element.get_bounding_client_rect()
  Area { top_left: spot_at(box.left, box.top), bottom_right: spot_at(box.right, box.bottom) }
}

fn Area.has(self, spot: Spot) -> Bool {
  @top_left.x <= spot.x <= @bottom_right.x and @top_left.y <= spot.y <= @bottom_right.y
}

type Tap = no_finger | first | again(Area)

var tap = Tap.no_finger

// Where the button that has just been tapped stood.
var guarded: Area? = none

action guard(area: Area) {
  restart if running

  @guarded = area

  // A slow phone hears no taps while it draws, so that time doesn't count.
  await next_draw()
  await sleep(double_tap_time)
  @guarded = none
}

// These hear each event on its way down from the window, so they cover every button on the page.
pub fn drop_second_taps() {
  window.on_pointerdown(event => begin_tap(event), capture: true)
  window.on_pointerup(event => lift_finger(event), capture: true)
  window.on_mousedown(event => drop_if_again(event), capture: true)
  window.on_click(event => end_tap(event), capture: true)

  // A swipe ends without a click, and a key makes one with no finger.
  window.on_pointercancel(_ => @tap = :no_finger, capture: true)
  window.on_keydown(_ => @tap = :no_finger, capture: true)
}

// A pen taps as a finger does.
pub fn is_finger(event: browser.PointerEvent) -> Bool { event.pointer_type is "touch" | "pen" }

fn tap_of(event: browser.PointerEvent) -> Tap {
  if not is_finger(event) { return :no_finger }
  area = @guarded else return :first
  if area.has(spot_at(event.client_x, event.client_y)) { :again(area) } else { :first }
}

fn begin_tap(event: browser.PointerEvent) {
  @tap = tap_of(event)
  drop_if_again(event)
}

// The half second starts over with each tap that's dropped, so a third tap is no answer either.
fn lift_finger(event: Event) {
  drop_if_again(event)
  if @tap is :again(area) { guard(area) }
}

fn end_tap(click: Event) {
  drop_if_again(click)
  if @tap == :first and click.target_element?.closest(any_button) is some(button) {
    guard(area_of(button))
  }

  @tap = :no_finger
}

fn drop_if_again(event: Event) {
  if @tap is not :again(_) { return }
  event.prevent_default()
  event.stop_immediate_propagation()
}
