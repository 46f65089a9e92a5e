// The sky, the hills, the water and the sand, which change only with the light.
import browser
import math { tau }
import ../scatter { scatter }
import ./colors { Paint }
import ./pen { Pen, fade_down, fill_glow, fill_oval, fill_polygon }
import ./stage { Stage }

// How far across the picture each tower stands, and how tall it is.
const towers = [
  (0.105, 34.0), (0.135, 54.0), (0.17, 88.0), (0.205, 54.0), (0.235, 34.0), (0.6, 26.0),
  (0.885, 50.0), (0.912, 32.0),
]

pub fn draw(pen: Pen, stage: Stage, light: F64) {
  draw_sky(pen, stage, light)
  draw_rays(pen, stage, light)
  draw_clouds(pen, stage, light)
  draw_mountains(pen, stage, light, :peaks, 0.325)
  draw_mountains(pen, stage, light, :ridge, 0.375)
  draw_hill(pen, stage, light)
  draw_river(pen, stage, light)
  draw_sand(pen, stage, light)
}

fn draw_sky(pen: Pen, stage: Stage, light: F64) {
  pen.fill_style =
    fade_down(pen, 0.0, 0.33 * stage.height, Paint.high_sky.at(light), Paint.low_sky.at(light))
  pen.fill_rect(0, 0, stage.width, stage.height)

  (x, y) = stage.sun(light)
  for size in [340.0, 90.0] {
    radius = size * stage.unit()
    fill_glow(
      pen,
      (x, y),
      (radius, radius),
      Paint.sun.at(light, opacity: 0.2 + 0.6 * light),
      Paint.sun.at(light, opacity: 0.0),
    )
  }

  pen.fill_style = Paint.sun.at(light, opacity: min(0.35 + light, 1.0))
  fill_oval(pen, x, y, 27.0 * stage.unit(), 27.0 * stage.unit())
}

fn draw_rays(pen: Pen, stage: Stage, light: F64) {
  (x, y) = stage.sun(light)
  reach = 800.0 * stage.unit()
  fading = pen.create_radial_gradient(x, y, 0, x, y, reach)
  fading.add_color_stop(0, Paint.sun.at(light, opacity: 0.22 * light.powi(6)))
  fading.add_color_stop(1, Paint.sun.at(light, opacity: 0.0))
  pen.fill_style = fading
  pen.begin_path()
  for ray in 0..24 {
    angle = tau * F64(ray) / 24.0
    pen.move_to(x, y)
    pen.arc(x, y, reach, angle, angle + 0.05 + 0.09 * scatter(ray, 0))
  }

  pen.fill()
}

// The clouds thin out, and draw back from the sun.
fn draw_clouds(pen: Pen, stage: Stage, light: F64) {
  (sun_x, _) = stage.sun(light)
  middle = Paint.cloud.at(light, opacity: 0.5 - 0.2 * light)
  edge = Paint.cloud.at(light, opacity: 0.0)
  for cloud in 0..46 {
    x = scatter(cloud, 1) * stage.width
    y = (0.02 + 0.25 * scatter(cloud, 2)) * stage.height
    parting = (0.22 * light * stage.width).copysign(x - sun_x)
    size = (0.4 + scatter(cloud, 3)) * stage.unit()
    fill_glow(pen, (x + parting, y), (190.0 * size, 11.0 * size), middle, edge)
  }
}

fn draw_mountains(pen: Pen, stage: Stage, light: F64, paint: Paint, foot: F64) {
  pen.fill_style = fade_down(
    pen,
    (foot - 0.06) * stage.height,
    (foot + 0.12) * stage.height,
    paint.at(light),
    Paint.low_sky.at(light),
  )
  fill_below(pen, stage, across => {
    along = across * stage.width / stage.height + 40.0 * foot
    rise =
      math.sum_of([1.0, 2.3, 5.1, 11.7], rate => (1.0 - (along * rate * 3.1).sin().abs()) / rate)
    (foot - 0.055 * rise) * stage.height
  })
}

fn draw_hill(pen: Pen, stage: Stage, light: F64) {
  unit = stage.unit()
  pen.fill_style = Paint.temple.at(light)
  for (across, height) in towers {
    draw_tower(pen, across * stage.width, stage.crest(across), height * unit)
  }

  pen.fill_style = Paint.hill.at(light)
  fill_below(pen, stage, across => stage.crest(across))
  for tree in 0..150 {
    across = scatter(tree / 6, 4) + 0.025 * scatter(tree, 5)
    radius = (3.0 + 4.0 * scatter(tree, 6)) * unit
    y = stage.crest(across) - 7.0 * unit * scatter(tree, 7) * scatter(tree, 6)
    fill_oval(pen, across * stage.width, y, 1.3 * radius, radius)
  }

  // Stone steps lead up from the water.
  for step in 0..5 {
    pen.fill_style = Paint.sand.at(light, opacity: 1.0 - 0.19 * F64(step))
    pen.fill_rect(0, stage.far_shore() - F64(step + 1) * 3.0 * unit, stage.width, 2.2 * unit)
  }
}

fn draw_tower(pen: Pen, x: F64, y: F64, height: F64) {
  pen.save()
  pen.translate(x, y)
  pen.scale(height, -height)
  pen.fill_rect(-0.3, -0.2, 0.6, 0.4)
  pen.fill_rect(-0.35, 0.18, 0.7, 0.035)
  for tier in 0..8 {
    half_width = 0.21 - 0.17 * (F64(tier) / 7.0).powi(2)
    pen.fill_rect(-0.88 * half_width, 0.2 + 0.08 * F64(tier), 1.76 * half_width, 0.09)
    pen.fill_rect(-half_width, 0.24 + 0.08 * F64(tier), 2.0 * half_width, 0.035)
  }

  pen.fill_rect(-0.008, 0.8, 0.016, 0.26)
  fill_polygon(pen, [(0.0, 1.06), (0.15, 1.01), (0.0, 0.96)])
  pen.restore()
}

fn draw_river(pen: Pen, stage: Stage, light: F64) {
  (far, near) = (stage.far_shore(), stage.near_shore())
  pen.fill_style = fade_down(pen, far, near, Paint.far_water.at(light), Paint.near_water.at(light))
  pen.fill_rect(0, far, stage.width, stage.height)

  // The hill and the sun are reflected in it.
  pen.fill_style = fade_down(
    pen,
    far,
    far + 0.06 * stage.height,
    Paint.hill.at(light, opacity: 0.6),
    Paint.hill.at(light, opacity: 0.0),
  )
  pen.fill_rect(0, far, stage.width, near - far)
  fill_glow(
    pen,
    (stage.sun(light).0, 0.6 * stage.height),
    (0.11 * stage.width, 0.17 * stage.height),
    Paint.sun.at(light, opacity: 0.15 + 0.5 * light),
    Paint.sun.at(light, opacity: 0.0),
  )
}

fn draw_sand(pen: Pen, stage: Stage, light: F64) {
  unit = stage.unit()
  shore = stage.near_shore() - 5.0 * unit
  pen.fill_style = Paint.glint.at(light, opacity: 0.3)
  fill_below(pen, stage, across => shore + unit * (2.5 * (across * 41.0).sin() - 3.0))
  pen.fill_style = Paint.sand.at(light)
  fill_below(pen, stage, across => shore + unit * 2.5 * (across * 33.0).sin())

  // The crowd leaves its footprints behind.
  pen.fill_style = "rgb(60 35 10 / 0.13)"
  for print in 0..900 {
    depth = scatter(print, 8)
    size = (1.2 + 1.6 * depth) * unit
    y = stage.near_shore() + depth * (stage.height - stage.near_shore())
    fill_oval(pen, scatter(print, 9) * stage.width, y, size, 0.45 * size)
  }
}

// Fills the picture from an outline down to its bottom edge.
fn fill_below(pen: Pen, stage: Stage, outline: fn(F64) -> F64) {
  corners = List.filled_by(241, i => (F64(i) / 240.0 * stage.width, outline(F64(i) / 240.0)))
  fill_polygon(pen, corners + [(stage.width, stage.height), (0.0, stage.height)])
}
