// A glove often lands twice, and by then another button may have come under it. So the second
// landing is stopped here, before it reaches any of them.
import browser
import ./workday { glove_bounce }

// How far a glove may slip between its landings, in pixels. It's under half a button.
const slip = 24.0

data Spot { x: F64, y: F64 }

fn Spot.is_near(self, other: Spot) -> Bool {
  (@x - other.x).abs() <= slip and (@y - other.y).abs() <= slip
}

var just_pressed: Spot? = none

pub view Steadied(children: view()) {
  <div
    on.mount={
      element.on_click(click => hear(click), capture: true)
      element.on_mousedown(press => keep_focus(press), capture: true)
    }
  >
    children()
  </div>
}

// For a key that he may well press twice in a hurry, as in 44.
pub fn allow_repeat() { @just_pressed = none }

fn hear(click: browser.PointerEvent) {
  is_from_keyboard = click.detail == 0
  if is_from_keyboard { return }

  spot = Spot { x: click.client_x, y: click.client_y }
  if @just_pressed is some(earlier) and spot.is_near(earlier) {
    click.stop_propagation()
  } else {
    remember(spot)
  }
}

// A field takes the focus as the glove comes down, which is before any click.
fn keep_focus(press: browser.MouseEvent) {
  spot = Spot { x: press.client_x, y: press.client_y }
  if @just_pressed is some(earlier) and spot.is_near(earlier) { press.prevent_default() }
}

action remember(spot: Spot) {
  restart if running

  @just_pressed = spot

  // The time counts from when the press has been dealt with, since a rematch can be slow.
  await sleep(1ms)
  await sleep(glove_bounce)
  @just_pressed = none
}
