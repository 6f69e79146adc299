// The square that a crystal is drawn in, and the scale that it's drawn to.
import ../../share/crystal { Crystal }
import ./axis { round_up }

// These are in the drawing's own units. The crystal's center is at 0, 0.
pub const side = 200.0
pub const half_side = side / 2.0

// How many millimeters the side stands for. It goes up in round steps, so that a small change to a
// plan is seen to grow the crystal.
pub fn frame_for(crystal: Crystal) -> F64 {
  width = max(F64(crystal.drawn_width()) / 1000.0, 0.1)
  step = round_up(width / 5.0)
  (width * 1.15 / step).ceil() * step
}

pub fn radius(width_in_micrometers: Int, frame: F64) -> F64 {
  F64(width_in_micrometers) / 1000.0 / frame * side / 2.0
}
