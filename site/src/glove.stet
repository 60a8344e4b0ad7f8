// A glove often lands twice, and by then another button may have come under it. Two things stop the
// second landing. Anywhere on the page, it's ignored if it's in the same spot. A button whose
// second press would do harm also has a guard, which ignores it wherever it lands.
import browser

// How long a glove may take to land again.
const bounce = 300ms

// How long Fits and Doesn't Fit are guarded, which is also how long their stamp shows.
pub const answer_time = 700ms

// How far a glove may slip between its landings, in pixels. It's under half a button.
const slip = 24.0

data Spot { x: F64, y: F64 }

fn Spot.is_near(self, other: Spot) -> Bool {
  (@x - other.x).abs() <= slip and (@y - other.y).abs() <= slip
}

// A guard is up for a moment after each press that it admits.
pub helper guard(time: Duration = bounce, starts_up: Bool = false) {
  pub live is_up = stay_up.running

  pub fn admit(press: fn()) {
    if @is_up { return }
    press()
    stay_up()
  }

  task start {
    if starts_up { stay_up() }
  }

  action stay_up() {
    skip if running

    await sleep(time)
  }
}

// A button that raises its guard, and takes no press while that's up. Buttons may share a guard.
pub view Button(guard: guard, on.press, children: view(), ...button) {
  <button data-guarded={guard.is_up} on.click={guard.admit(() => on.press())} ...>
    children()
  </button>
}

// While the guard is up, nothing in here takes a press.
pub view Area(guard: guard, children: view(), ...div) {
  <div data-guarded={guard.is_up} ...>children()</div>
}

// While the guard is up, no `Button` in here takes a press. Other controls still do.
pub view ButtonGroup(guard: guard, children: view(), ...div) {
  <div data-buttons-guarded={guard.is_up} ...>children()</div>
}

// A button hears of a press only as the glove lifts, which may be after the guard time. So the
// views above also show their guards in the page, where a press can be judged as it lands.
fn is_guarded(press: browser.PointerEvent) -> Bool {
  guarded = "[data-guarded=true], [data-buttons-guarded=true] [data-guarded]"
  press.target_element?.closest(guarded) is not none
}

var just_pressed: Spot? = none
var landed_too_soon = false

// Every press passes through this, before it reaches any button.
pub view Steadied(children: view()) {
  <div
    on.mount={
      element.on_pointerdown(landing => judge(landing), capture: true)
      element.on_click(click => hear(click), capture: true)
      element.on_mousedown(press => keep_focus(press), capture: true)
    }
  >
    children()
  </div>
}

// For a key that he may well press twice in a hurry, as in 44.
pub fn allow_repeat() { @just_pressed = none }

fn judge(landing: browser.PointerEvent) {
  spot = Spot { x: landing.client_x, y: landing.client_y }
  is_same_spot = @just_pressed is some(earlier) and spot.is_near(earlier)
  @landed_too_soon = is_same_spot or is_guarded(landing)
}

fn hear(click: browser.PointerEvent) {
  // A keyboard's press never lands, so only its click can be judged.
  has_landed = click.detail > 0
  if is_guarded(click) or (has_landed and @landed_too_soon) {
    click.stop_propagation()
    click.prevent_default()
  } else if has_landed {
    remember(Spot { x: click.client_x, y: click.client_y })
  }
}

// A field takes the focus before any click.
fn keep_focus(press: browser.MouseEvent) {
  if @landed_too_soon { press.prevent_default() }
}

action remember(spot: Spot) {
  restart if running

  @just_pressed = spot

  // The time counts from when the press has been dealt with, since a rematch can be slow.
  await sleep(1ms)
  await sleep(bounce)
  @just_pressed = none
}
