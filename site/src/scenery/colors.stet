// The scenery's colors, which pass from the gray of an old film, through dawn, to full sun.

pub table Paint | gray: Int | dawn: Int | noon: Int {
  high_sky      | 0x2c2c2c  | 0x4b5680  | 0x3f8fd6
  low_sky       | 0x8e8e8e  | 0xf0ac86  | 0xfdeec4
  sun           | 0xc4c4c4  | 0xffdca8  | 0xfffdf0
  cloud         | 0x767676  | 0xdc9c98  | 0xffffff
  peaks         | 0x666666  | 0x8f7f9e  | 0x94b4d2
  ridge         | 0x4c4c4c  | 0x615a7a  | 0x6c9aa2
  temple        | 0x2a2a2a  | 0x4a3440  | 0xc9773c
  hill          | 0x303030  | 0x40403e  | 0x6b8a45
  far_water     | 0x858585  | 0xd79c8c  | 0xaadfe0
  near_water    | 0x3a3a3a  | 0x44557c  | 0x2189b0
  glint         | 0xd0d0d0  | 0xffe2c0  | 0xffffff
  sand          | 0x4a4a4a  | 0x8a6c58  | 0xe8c88e
}

// The color for a canvas, in this much light.
pub fn Paint.at(self, light: F64, opacity: F64 = 1.0) -> Text {
  (from, to, share) = if light < 0.5 {
    (@gray, @dawn, 2.0 * light)
  } else {
    (@dawn, @noon, 2.0 * light - 1.0)
  }

  channels = [16, 8, 0].map(shift => {
    (F64((from >> shift) & 255) * (1.0 - share) + F64((to >> shift) & 255) * share).to_fixed(0)
  })

  "rgb({channels.join(" ")} / {opacity.to_fixed(3)})"
}

expect Paint.sand.at(0.0) == "rgb(74 74 74 / 1.000)"
expect Paint.sand.at(0.25) == "rgb(106 91 81 / 1.000)"
expect Paint.sand.at(1.0, opacity: 0.5) == "rgb(232 200 142 / 0.500)"
