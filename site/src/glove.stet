// A glove often lands twice, and by then another button may have come under it. So the second
// landing is stopped here, before it reaches any of them.
//
// A button hears of a press only as it lifts, which may be after its guard time. So a press is
// judged as it lands, and whatever takes no press for a moment says so with `data-guarded`.
import browser
import ./workday { glove_bounce }

// How far a glove may slip between its landings, in pixels. It's under half a button.
const slip = 24.0

data Spot { x: F64, y: F64 }

fn Spot.is_near(self, other: Spot) -> Bool {
  (@x - other.x).abs() <= slip and (@y - other.y).abs() <= slip
}

var just_pressed: Spot? = none
var landed_too_soon = false

pub view Steadied(children: view()) {
  <div
    on.mount={
      element.on_pointerdown(landing => judge(landing), capture: true)
      element.on_click(click => hear(click), capture: true)
      element.on_mousedown(press => keep_focus(press), capture: true)
    }
  >
    children()
  </div>
}

// For a key that he may well press twice in a hurry, as in 44.
pub fn allow_repeat() { @just_pressed = none }

fn judge(landing: browser.PointerEvent) {
  spot = Spot { x: landing.client_x, y: landing.client_y }
  is_same_spot = @just_pressed is some(earlier) and spot.is_near(earlier)
  is_guarded = landing.target_element?.closest("[data-guarded=true]") is not none
  @landed_too_soon = is_same_spot or is_guarded
}

fn hear(click: browser.PointerEvent) {
  is_from_keyboard = click.detail == 0
  if is_from_keyboard { return }

  if @landed_too_soon {
    click.stop_propagation()
    click.prevent_default()
  } else {
    remember(Spot { x: click.client_x, y: click.client_y })
  }
}

// A field takes the focus before any click.
fn keep_focus(press: browser.MouseEvent) {
  if @landed_too_soon { press.prevent_default() }
}

action remember(spot: Spot) {
  restart if running

  @just_pressed = spot

  // The time counts from when the press has been dealt with, since a rematch can be slow.
  await sleep(1ms)
  await sleep(glove_bounce)
  @just_pressed = none
}
