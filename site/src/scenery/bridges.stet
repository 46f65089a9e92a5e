// A bridge, its gate, and every pilgrim who is on it.
import browser
import math { tau }
import ../bridge { Bridge, Place, length }
import ../scatter { scatter }
import ../tuning { Gate }
import ./figures { Figures, Pose, person }
import ./pen { Pen, fill_glow, fill_oval, fill_polygon }
import ./stage { Spot, Stage }

const pontoons = 14
const planks = 84

// Pilgrims take these files across the deck by turns, from -1 at the left rope to 1 at the right.
const files = [-0.14, 0.42, -0.7, 0.14, -0.42, 0.7]
const file_width = 0.28

// The ring from a footfall has faded by the time that its pilgrim is this far across.
const ripple_progress = 0.07

// One bridge as it looks in one frame. `opening` goes from 0 to 1 as the gate swings open. In the
// finale, anyone who is on it is the last pilgrim.
pub data Span { stage: Stage, gate: Gate, seconds: F64, opening: F64, is_finale: Bool }

pub fn Span.draw(self, pen: Pen, bridge: Bridge, figures: Figures) {
  @draw_ripples(pen, bridge)
  @draw_pontoons(pen)
  @draw_deck(pen)
  for side in [-1.0, 1.0] { @draw_rope(pen, side) }
  @draw_walkers(pen, bridge, figures)
  for side in [-1.0, 1.0] {
    @draw_gate_leaf(pen, side)
    @draw_lantern(pen, side)
  }
}

fn Span.half_width(self) -> F64 { min(0.3 * @stage.lane(), 1.15 * @stage.stature()) }

// The deck sways in the current, except at its ends, where it's moored.
fn Span.at(self, progress: F64) -> Spot {
  spot = @stage.on_bridge(@gate, progress)
  swell = (progress * 7.0 - @seconds * 0.9 + F64(Int(@gate))).sin()
  Spot {
    ..spot,
    x: spot.x + 0.3 * @half_width() * spot.scale * swell * progress * (1.0 - progress),
  }
}

fn progress_of(place: Place) -> F64 { F64(place) / F64(length) }

fn Span.draw_ripples(self, pen: Pen, bridge: Bridge) {
  recent = bridge.walkers.filter(place => progress_of(place) < ripple_progress)
  center = @at(0.065)
  pen.stroke_style = "#fff"
  pen.line_width = 1.4 * @stage.unit()
  for place in recent {
    age = progress_of(place) / ripple_progress
    radius = @half_width() * (1.15 + 1.0 * age.sqrt())
    pen.global_alpha = 0.85 * (1.0 - age) / F64(recent.size).sqrt()
    pen.begin_path()
    pen.ellipse(center.x, center.y, radius, 0.33 * radius, 0, 0, tau)
    pen.stroke()
  }

  pen.global_alpha = 1
}

fn Span.draw_pontoons(self, pen: Pen) {
  for pontoon in 1..pontoons {
    spot = @at(F64(pontoon) / F64(pontoons))
    reach = 1.42 * @half_width() * spot.scale
    beam = 0.12 * reach * spot.scale
    pen.fill_style = "rgb(0 10 30 / 0.22)"
    fill_oval(pen, spot.x, spot.y + 1.6 * beam, reach, beam)
    pen.fill_style = "#2b1e17"
    fill_oval(pen, spot.x, spot.y + 0.5 * beam, 0.97 * reach, beam)
    pen.fill_style = "#74543a"
    fill_oval(pen, spot.x, spot.y, reach, 0.65 * beam)
  }
}

// The points along one side of the deck, at a height above it.
fn Span.edge(self, side: F64, height: F64) -> List<(F64, F64)> {
  List.filled_by(pontoons + 1, i => {
    spot = @at(F64(i) / F64(pontoons))
    (spot.x + side * @half_width() * spot.scale, spot.y - height * spot.scale)
  })
}

fn Span.draw_deck(self, pen: Pen) {
  outline = @edge(-1.0, 0.0) + @edge(1.0, 0.0).reversed()
  pen.fill_style = "#60432d"
  fill_polygon(pen, outline)
  pen.fill_style = "rgb(255 205 120 / {(0.2 * @opening).to_fixed(3)})"
  fill_polygon(pen, outline)

  pen.fill_style = "rgb(25 12 5 / 0.5)"
  for plank in 0..planks {
    spot = @at(F64(plank) / F64(planks))
    reach = @half_width() * spot.scale
    pen.fill_rect(spot.x - reach, spot.y, 2.0 * reach, 1.3 * spot.scale * spot.scale)
  }
}

fn Span.draw_rope(self, pen: Pen, side: F64) {
  tops = @edge(side, 0.36 * @stage.stature())
  pen.begin_path()
  for (x, y) in tops { pen.line_to(x, y) }
  for i, (x, y) in @edge(side, 0.0) {
    pen.move_to(x, y)
    pen.line_to(x, tops[i].1)
  }

  pen.stroke_style = "#c2a276"
  pen.line_width = 0.8 * @stage.unit()
  pen.stroke()
}

// Each walks anywhere in their file, or a bridge that runs straight up the picture would be
// striped.
fn place_across(gate: Gate, turn: Int) -> F64 {
  files[turn % files.size] + file_width * (scatter(person(gate, turn), 22) - 0.5)
}

test "a crowd covers its deck evenly, and stays inside the ropes" {
  gate = each(Gate.all)
  places = List.filled_by(4200, turn => place_across(gate, turn))
  expect places.all(place => place.abs() < 0.85)
  for strip in -21..21 {
    expect 60 < places.count(place => (place * 25.0).floor() == F64(strip)) < 140
  }
}

fn Span.draw_walkers(self, pen: Pen, bridge: Bridge, figures: Figures) {
  (half_width, stature) = (@half_width(), @stage.stature())
  for i, place in bridge.walkers {
    turn = bridge.boarded - bridge.walkers.size + i
    spot = @at(progress_of(place))
    x = spot.x + place_across(@gate, turn) * half_width * spot.scale
    stride = (progress_of(place) * 22.0).floor_mod(1.0)
    pose = if stride < 0.5 { Pose.left_foot } else { Pose.right_foot }
    if @is_finale {
      figures.draw_last(pen, pose, spot.x, spot.y, stature * spot.scale)
    } else {
      figures.draw(pen, person(@gate, turn), pose, x, spot.y, stature * spot.scale)
    }
  }
}

// A leaf swings away from us, so it looks narrower as it opens.
fn Span.draw_gate_leaf(self, pen: Pen, side: F64) {
  foot = @at(0.0)
  stature = @stage.stature()
  pen.save()
  pen.translate(foot.x + side * @half_width(), foot.y)
  pen.transform(
    -side * @half_width() * (1.0 - 0.88 * @opening),
    -0.4 * stature * @opening,
    0,
    -stature,
    0,
    0,
  )
  pen.fill_style = "#c79a62"
  for picket in 0..6 {
    pen.fill_rect(0.07 + 0.165 * F64(picket), 0, 0.085, 0.62 + 0.04 * F64(picket))
  }

  pen.fill_style = "#94683d"
  for rail in [0.14, 0.46] { pen.fill_rect(0, rail, 1, 0.07) }
  pen.restore()
}

fn Span.draw_lantern(self, pen: Pen, side: F64) {
  foot = @at(0.0)
  size = 0.1 * @stage.stature()
  (x, y) = (foot.x + side * @half_width(), foot.y - 12.0 * size)
  pen.fill_style = "#3a2418"
  pen.fill_rect(x - 0.7 * size, y, 1.4 * size, 12.5 * size)
  pen.fill_style = if @opening > 0.3 { "#fff6d8" } else { "#a5582f" }
  fill_oval(pen, x, y, 1.3 * size, 1.6 * size)
  if @opening > 0.01 {
    radius = 8.0 * size * @opening
    fill_glow(pen, (x, y), (radius, radius), "rgb(255 235 180 / 0.65)", "rgb(255 215 140 / 0)")
  }
}
