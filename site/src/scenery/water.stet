// The light that moves on the river.
import browser
import ../scatter { scatter }
import ./colors { Paint }
import ./pen { Pen }
import ./stage { Stage }

pub fn draw_glints(pen: Pen, stage: Stage, light: F64, seconds: F64) {
  (sun_x, _) = stage.sun(light)
  pen.fill_style = Paint.glint.at(light)
  for glint in 0..700 {
    nearness = scatter(glint, 10).powi(2)
    size = (0.35 + 0.65 * nearness) * stage.unit()
    length = (8.0 + 34.0 * scatter(glint, 11)) * size
    drifted = scatter(glint, 12) * stage.width + 9.0 * size * seconds
    x = drifted.floor_mod(stage.width + length) - length
    y = stage.far_shore() + (0.01 + 0.93 * nearness) * (stage.near_shore() - stage.far_shore())
    twinkle = (seconds * (0.6 + 1.6 * scatter(glint, 13)) + F64(glint)).sin().powi(2)
    under_sun = max(1.0 - (x - sun_x).abs() / (0.16 * stage.width), 0.0)
    pen.global_alpha = twinkle * (0.36 + under_sun * (0.3 + 0.34 * light))
    pen.fill_rect(x, y, length, 1.7 * size)
  }

  pen.global_alpha = 1
}
