// Turning a lid by dragging sideways. It clicks round a sector at a time, so a drag that's
// interrupted never leaves it between two.
import browser
import ./play

// `stride` is how many pixels to the right make one clockwise click, and may be negative.
// `clicks` is how far this drag has turned the lid so far.
data Grip { lid: Int, x: F64, stride: F64, clicks: Int = 0 }

// A lid clicks over once it's been dragged this much of the way. That's past half, so that a
// trembling hand doesn't rattle it back and forth.
const tipping_point = 0.6

// Each pointer that's down has its own grip, which is kept under its id.
var grips = Map<Int, Grip>()

// The window is listened to, since a lid may be drawn afresh while it's held, and then its own
// element never hears that it's been let go.
task notice_releases {
  window.on_pointerup(event => let_go(event.pointer_id))
  window.on_pointercancel(event => let_go(event.pointer_id))
}

pub fn grab(lid: Int, event: PointerEvent, stride: F64) {
  if event.button == 0 { @grips[event.id] = Grip { lid, x: event.client_x, stride } }
}

pub fn follow(event: PointerEvent) {
  // A context menu can swallow the release.
  if browser.event_of(event.handle)?.as<MouseEvent>()?.buttons == 0 { let_go(event.id) }

  held = @grips.get(event.id) else return
  strides = (event.client_x - held.x) / held.stride
  if strides.abs() < tipping_point { return }
  clicks = strides.round().to_int() else return
  @grips[event.id] = Grip {
    ..held,
    x: held.x + F64(clicks) * held.stride,
    clicks: held.clicks + clicks,
  }

  play.make(
    if held.clicks == 0 { :turn(held.lid, clicks) } else { :turn_further(held.lid, clicks) }
  )
}

fn let_go(pointer: Int) { _ = @grips.swap_remove(pointer) }

pub fn let_all_go() { @grips.clear() }
