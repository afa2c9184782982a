// What the player is holding down.
import ./art/camera { Camera }
import ./rules/body { Pose }
import ./rules/caver { Effort }
import ./rules/steering
import ./rules/vector { Vector, xy }

const keys_to_hold = ["arrowleft", "arrowright", "arrowup", "arrowdown", "b"]

// This is in pixels, so that she keeps crawling as the camera moves on under a still pointer.
var pointer: Vector? = none

// The id of the mouse or finger that's steering. Another finger is free to work the buttons.
var pressed_by: Int? = none
var held_keys = Set<Text>()

// As she surfaces, the camera lifts her past a pointer that's still leading her. So that it doesn't
// back her out, it's parked, and counts again once it's dragged below this height or pressed
// afresh.
var parked_above: F64? = none

// The ids of the mouse and fingers that are on the Back out button.
var on_back_button = Set<Int>()

// This goes by each event's word on Shift, since a Shift that stays down is reported only once.
var is_creeping = false

pub fn press(event: PointerEvent) {
  if event.button != 0 or @pressed_by is not none { return }
  (@pressed_by, @parked_above) = (event.id, none)
  point(event)
}

pub fn point(event: PointerEvent) {
  // A finger's events may leave Shift out.
  if event.shift or not event.touch { @is_creeping = event.shift }
  if @pressed_by is not none and @pressed_by != event.id { return }
  @pointer = xy(event.x, event.y)
  if @parked_above is some(height) and event.y > height { @parked_above = none }
}

pub fn set_pointer_parked(is_parked: Bool) {
  @parked_above = if is_parked { @pointer.map(place => place.y + 40.0) } else { none }
}

pub fn release(event: PointerEvent) {
  @on_back_button.swap_remove(event.id)
  if @pressed_by == event.id { @pressed_by = none }
  if event.touch and @pressed_by is none { @pointer = none }
}

pub fn hold_key(event: KeyEvent) {
  @is_creeping = event.shift
  key = event.key.lower_ascii()
  if not keys_to_hold.has(key) or event.ctrl or event.alt or event.meta { return }
  event.prevent_default()
  if @pressed_by is none { @pointer = none }
  @held_keys.add(key)
}

pub fn release_key(event: KeyEvent) {
  @is_creeping = event.shift
  @held_keys.swap_remove(event.key.lower_ascii())
}

pub fn press_back_button(event: PointerEvent) { @on_back_button.add(event.id) }

// Enter counts as held only if it went down on the Back out button.
pub fn hold_enter_on_back_button() { @held_keys.add("enter") }

pub fn release_all() {
  (@pointer, @pressed_by, @held_keys, @on_back_button) = (none, none, Set(), Set())
}

// A key or a button that's let go in another window is never reported.
task release_on_leaving {
  loop {
    await Window.wait_for(["blur"])
    release_all()
    @is_creeping = false
  }
}

// The place in the cave that the pointer is pressed on, if it's pressed and isn't parked.
pub fn target(camera: Camera) -> Vector? {
  if @pressed_by is none or @parked_above is not none {
    none
  } else {
    camera.to_world(try @pointer)
  }
}

pub fn effort(pose: Pose, camera: Camera) -> Effort {
  if @on_back_button.size > 0 or @held_keys.has("b") or @held_keys.has("enter") { return :back_out }
  wanted = if target(camera) is some(place) {
    steering.toward_pointer(pose, place)
  } else {
    steering.along(pose, arrows())
  }

  if @is_creeping { steering.at_a_creep(wanted) } else { wanted }
}

// Which way to shine her lamp. It follows the pointer even while she lies still.
pub fn gaze(pose: Pose, camera: Camera) -> Vector? {
  if arrows().length() > 0.0 { return arrows() }
  camera.to_world(try @pointer) - pose.helmet
}

fn arrows() -> Vector {
  xy(held("arrowright") - held("arrowleft"), held("arrowdown") - held("arrowup")).unit()
}

fn held(key: Str) -> F64 {
  if @held_keys.has(key) { 1.0 } else { 0.0 }
}
