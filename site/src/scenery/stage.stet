// Where things are in the picture. We look across the river from above the near bank.

// The picture's size in CSS pixels, and how many of the canvas's pixels go across each of those.
pub data Stage { width: F64, height: F64, sharpness: F64 = 1.0 }

// Scenery is sized in this unit, which is about a pixel on a laptop.
pub fn Stage.unit(self) -> F64 { (@width * @height).sqrt() / 940.0 }

pub fn Stage.far_shore(self) -> F64 { 0.48 * @height }
pub fn Stage.near_shore(self) -> F64 { 0.8 * @height }

// The top of the hill on the far bank, where `across` is 0 at the left and 1 at the right.
pub fn Stage.crest(self, across: F64) -> F64 {
  @height * (0.355 + 0.022 * (across * 6.4 + 3.3).sin() + 0.008 * (across * 15.0).sin())
}

// `light` is 0 before anyone has crossed, and 1 in full sun.
pub fn Stage.sun(self, light: F64) -> (F64, F64) { (0.79 * @width, (0.2 - 0.1 * light) * @height) }
