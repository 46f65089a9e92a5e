// Where things are in the picture. We look across the river from above the near bank.
import ../tuning { Gate }

// The picture's size in CSS pixels, and how many of the canvas's pixels go across each of those.
pub data Stage { width: F64, height: F64, sharpness: F64 = 1.0 }

// Scenery is sized in this unit, which is about a pixel on a laptop.
pub fn Stage.unit(self) -> F64 { (@width * @height).sqrt() / 940.0 }

pub fn Stage.far_shore(self) -> F64 { 0.48 * @height }
pub fn Stage.near_shore(self) -> F64 { 0.83 * @height }

// The top of the hill on the far bank, where `across` is 0 at the left and 1 at the right.
pub fn Stage.crest(self, across: F64) -> F64 {
  @height * (0.355 + 0.022 * (across * 6.4 + 3.3).sin() + 0.008 * (across * 15.0).sin())
}

// `light` is 0 before anyone has crossed, and 1 in full sun.
pub fn Stage.sun(self, light: F64) -> (F64, F64) { (0.79 * @width, (0.2 - 0.1 * light) * @height) }

// The gates stand over their keys, which leave this share of the width free at each side.
const margin = 0.04

// Things on the far shore look this much smaller than those at the gates.
const far_scale = 0.36

// The distance from one gate to the next.
pub fn Stage.lane(self) -> F64 { @width * (1.0 - 2.0 * margin) / F64(Gate.all.size) }

// How tall a pilgrim is at the gates.
pub fn Stage.stature(self) -> F64 { min(0.38 * @lane(), 0.052 * @height) }

// A point in the picture, and how large things look there.
pub data Spot { x: F64, y: F64, scale: F64 }

// The middle of a bridge's deck, where `progress` is 0 at its gate and 1 at the far shore.
pub fn Stage.on_bridge(self, gate: Gate, progress: F64) -> Spot {
  scale = 1.0 / (1.0 + progress * (1.0 / far_scale - 1.0))
  from_middle = margin * @width + (F64(Int(gate)) + 0.5) * @lane() - @width / 2.0
  Spot {
    x: @width / 2.0 + from_middle * (0.4 + 0.6 * scale),
    y: @near_shore() - (@near_shore() - @far_shore()) * (1.0 - scale) / (1.0 - far_scale),
    scale,
  }
}

// The gate of the bridge that passes nearest to a point, going straight across the picture.
pub fn Stage.nearest_gate(self, x: F64, y: F64) -> Gate {
  up = ((@near_shore() - y) / (@near_shore() - @far_shore())).clamp(0.0, 1.0)
  Gate.all.min_by(gate => {
    (near, far) = (@on_bridge(gate, 0.0).x, @on_bridge(gate, 1.0).x)
    (near + up * (far - near) - x).abs()
  }) else panic("there are gates")
}
