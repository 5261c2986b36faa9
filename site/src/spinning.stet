// Turning a lid by dragging sideways. It clicks round a sector at a time, so a drag that's
// interrupted never leaves it between two.
import ./play

// `stride` is how many pixels to the right make one clockwise click, and may be negative.
data Grip { lid: Int, pointer: Int, x: F64, stride: F64 }

// A lid clicks over once it's been dragged this much of the way. That's past half, so that a
// trembling hand doesn't rattle it back and forth.
const tipping_point = 0.6

var grip: Grip? = none

pub fn grab(lid: Int, event: PointerEvent, stride: F64) {
  if event.button == 0 {
    @grip = Grip { lid, pointer: event.id, x: event.client_x, stride }
  }
}

pub fn follow(event: PointerEvent) {
  held = @grip else return
  strides = (event.client_x - held.x) / held.stride
  if event.id != held.pointer or strides.abs() < tipping_point { return }
  clicks = strides.round().to_int() else return
  @grip = Grip { ..held, x: held.x + F64(clicks) * held.stride }
  play.turn(held.lid, clicks)
}

pub fn let_go() { @grip = none }
