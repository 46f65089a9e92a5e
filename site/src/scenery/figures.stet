// Pilgrims, seen from behind. Thousands are drawn in each frame, so a few dozen are painted once on
// a sheet, and copied from there.
import browser
import math { pi }
import ../scatter { scatter }
import ../tuning { Gate }
import ./pen { Pen, fill_glow, fill_oval }

pub const robes: List<Text> = [
  "#f7f0e0", "#f59a23", "#efe4cc", "#e2572b", "#f8c73e", "#fffaf0", "#c93352", "#f07f2e", "#3d7fb5",
  "#e877a0", "#3c9a82",
]

const kinds = 33
const cell_width = 64.0
const cell_height = 128.0
const person_in_red = 22
const dark = "#2d201a"

pub type Pose = standing | left_foot | right_foot

// `zoom` is how many of the sheet's pixels there are to each of a cell's units.
pub type Figures { sheet: ImageBitmap, zoom: F64 }

// Copying is quickest from a bitmap that's near the size it's wanted at.
pub fn paint_figures(pixels_tall: F64) -> Figures {
  zoom = (pixels_tall / 2.0).ceil() / cell_width
  sheet = document.create_element("canvas")
  sheet.width = F64(kinds) * cell_width * zoom
  sheet.height = F64(Pose.all.size) * cell_height * zoom
  pen = sheet.get_context("2d") else panic("a new canvas has a 2D context")
  for kind in 0..kinds {
    for pose in Pose.all {
      pen.reset_transform()
      pen.scale(zoom, zoom)
      pen.translate((F64(kind) + 0.5) * cell_width, F64(Int(pose)) * cell_height)
      paint_body(pen, kind, pose)
      paint_belongings(pen, kind)
    }
  }

  Figures { sheet: await window.create_image_bitmap(sheet), zoom }
}

// Tells pilgrims apart by their gate and their turn at it, so that each looks the same in the queue
// and on the bridge.
pub fn person(gate: Gate, turn: Int) -> Int { turn * Gate.all.size + Int(gate) }

// Draws a pilgrim with their feet at `x` and `y`.
pub fn Figures.draw(self, pen: Pen, who: Int, pose: Pose, x: F64, y: F64, stature: F64) {
  (across, down) = (cell_width * @zoom, cell_height * @zoom)
  (column, row) = ((scatter(who, 20) * F64(kinds)).floor(), F64(Int(pose)))
  height = stature * (0.9 + 0.2 * scatter(who, 21))
  width = height * cell_width / cell_height
  (left, top) = (x - width / 2.0, y - 0.93 * height)
  pen.draw_image(@sheet, column * across, row * down, across, down, left, top, width, height)
}

// The sun picks out the last pilgrim.
pub fn Figures.draw_last(self, pen: Pen, pose: Pose, x: F64, y: F64, stature: F64) {
  center = (x, y - 0.5 * stature)
  radius = 2.0 * stature
  fill_glow(pen, center, (radius, radius), "rgb(255 250 220 / 0.9)", "rgb(255 225 150 / 0)")
  @draw(pen, person_in_red, pose, x, y, 1.25 * stature)
}

fn paint_body(pen: Pen, kind: Int, pose: Pose) {
  swing = match pose {
    :standing => 0.0
    :left_foot => -4.0
    :right_foot => 4.0
  }

  pen.fill_style = "rgb(20 10 0 / 0.3)"
  fill_oval(pen, -5.0, 119.0, 22.0, 6.0)
  pen.fill_style = dark
  pen.fill_rect(-9, 100, 7, 17.0 + swing)
  pen.fill_rect(2, 100, 7, 17.0 - swing)
  fill_oval(pen, 0.0, 32.0, 7.5, 9.0)

  pen.begin_path()
  pen.move_to(swing / 2.0 - 15.0, 106.0 + swing / 2.0)
  pen.bezier_curve_to(-13, 85, -25, 42, 0, 41)
  pen.bezier_curve_to(25, 42, 13, 85, swing / 2.0 + 15.0, 106.0 - swing / 2.0)
  pen.fill_style = robes[kind % robes.size]
  pen.fill()

  // The sun is on their right.
  shade = pen.create_linear_gradient(-18, 82, 12, 70)
  shade.add_color_stop(0, "rgb(45 20 35 / 0.55)")
  shade.add_color_stop(1, "rgb(45 20 35 / 0)")
  pen.fill_style = shade
  pen.fill()

  pen.stroke_style = robes[(kind * 3 + 1) % robes.size]
  pen.line_width = 5
  pen.begin_path()
  pen.move_to(9, 45)
  pen.quadratic_curve_to(5, 68, -15, 76)
  pen.stroke()
}

type Belonging = nothing | shawl | bundle | staff | turban | parasol

fn paint_belongings(pen: Pen, kind: Int) {
  pen.fill_style = robes[(kind * 3 + 1) % robes.size]
  match Belonging.all[kind % 10 % Belonging.all.size] {
    :nothing => {}
    :shawl => fill_oval(pen, 0.0, 36.0, 9.5, 14.0)
    :bundle => fill_oval(pen, 0.0, 18.0, 15.0, 8.0)
    :turban => fill_oval(pen, 0.0, 27.0, 9.5, 7.0)
    :staff => {
      pen.fill_style = dark
      pen.fill_rect(18, 16, 3, 102)
    }
    :parasol => {
      pen.begin_path()
      pen.ellipse(4, 18, 25, 14, -0.1, pi, 0)
      pen.fill()
      pen.fill_style = dark
      pen.fill_rect(8, 17, 2, 27)
    }
  }
}
