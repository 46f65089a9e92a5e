// The scenery's colors, which pass from the gray of an old film, through dawn, to full sun.

pub table Paint | gray: Int | dawn: Int | noon: Int {
  high_sky      | 0x383838  | 0x4b5680  | 0x3f8fd6
  low_sky       | 0xb4b4b4  | 0xffb88c  | 0xfdeec4
  sun           | 0xe2e2e2  | 0xffdca8  | 0xfffdf0
  cloud         | 0x9a9a9a  | 0xdc9c98  | 0xffffff
  peaks         | 0x7c7c7c  | 0x8f7f9e  | 0x94b4d2
  ridge         | 0x585858  | 0x615a7a  | 0x6c9aa2
  temple        | 0x202020  | 0x4a3440  | 0xc9773c
  hill          | 0x2c2c2c  | 0x40403e  | 0x6b8a45
  far_water     | 0xacacac  | 0xf0b496  | 0xc4ebe4
  near_water    | 0x525252  | 0x6476ac  | 0x2f9fcc
  glint         | 0xececec  | 0xffe2c0  | 0xffffff
  sand          | 0x4a4a4a  | 0x8a6c58  | 0xe8c88e
}

// The color for a canvas, in this much light.
pub fn Paint.at(self, light: F64, opacity: F64 = 1.0) -> Text {
  (from, to, share) = if light < 0.5 {
    (@gray, @dawn, 2.0 * light)
  } else {
    (@dawn, @noon, 2.0 * light - 1.0)
  }

  channels = [16, 8, 0].map(shift => {
    (F64((from >> shift) & 255) * (1.0 - share) + F64((to >> shift) & 255) * share).to_fixed(0)
  })

  "rgb({channels.join(" ")} / {opacity.to_fixed(3)})"
}

expect Paint.sand.at(0.0) == "rgb(74 74 74 / 1.000)"
expect Paint.sand.at(0.25) == "rgb(106 91 81 / 1.000)"
expect Paint.sand.at(1.0, opacity: 0.5) == "rgb(232 200 142 / 0.500)"
