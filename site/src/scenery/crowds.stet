// The crowds on the two banks. A few people are drawn one by one, but in a large crowd each figure
// stands for many.
import browser
import ../pilgrimage { Headcount, Pilgrimage, everyone }
import ../scatter { scatter }
import ../tuning { Gate }
import ./figures { Figures, person, robes }
import ./pen { Pen }
import ./stage { Stage }

// A queue is this long when the whole million are waiting.
fn longest_queue(stage: Stage) -> Int {
  (30.0 * stage.lane() / stage.stature()).to_int_clamped(20, 140)
}

fn figures_waiting(waiting: Headcount, most: Int) -> Int {
  min(waiting, 24 + waiting * (most - 24) / everyone)
}

// Each gate has a queue, which moves up as its pilgrims step on.
pub fn draw_waiting(pen: Pen, stage: Stage, pilgrimage: Pilgrimage, figures: Figures) {
  rows = longest_queue(stage)
  front = stage.near_shore() + 0.6 * stage.stature()
  back = stage.height + 0.7 * stage.stature()
  for figure in 0..figures_waiting(pilgrimage.waiting, rows * Gate.all.size) {
    // Counting from a middle gate leaves the last pilgrim in the middle of the picture.
    (row, gate) = (figure / Gate.all.size, Gate.all[(figure * 3 + 4) % Gate.all.size])
    who = person(gate, pilgrimage.bridge(gate).boarded + row)
    depth = (F64(row + 1) / F64(rows)).pow(0.8)
    aside = (scatter(who, 30) - 0.5) * min(0.3 + 3.4 * depth, 2.0) * stage.lane()
    (x, y) = (stage.on_bridge(gate, 0.0).x + aside, front + depth * (back - front))
    stature = stage.stature() * (1.05 + 0.5 * depth)
    if pilgrimage.waiting == 1 {
      figures.draw_last(pen, :standing, x, y, stature)
    } else {
      figures.draw(pen, who, :standing, x, y, stature)
    }
  }
}

pub fn specks_for(arrived: Headcount) -> Int { min(arrived, 400 + arrived / 40) }

// The far bank fills from the ends of the bridges, outward and up the hill. Nobody there moves, so
// only the specks from `first` up to `end` are added to what's already drawn.
pub fn draw_arrived(pen: Pen, stage: Stage, first: Int, end: Int) {
  for speck in first..end {
    filled = F64(speck) / F64(specks_for(everyone))
    gate = Gate.all[speck % Gate.all.size]
    wander = (scatter(speck, 31) + scatter(speck, 32) - 1.0) * (0.02 + 0.75 * filled.sqrt())
    across = (stage.on_bridge(gate, 1.0).x / stage.width + wander).floor_mod(1.0)
    climb = (0.04 + 0.96 * filled.pow(0.7)) * (1.0 - scatter(speck, 33).powi(3))
    x = across * stage.width
    y = stage.far_shore() + climb * (stage.crest(across) - stage.far_shore())
    height = stage.stature() * 0.22 / (1.0 + 1.8 * climb)
    pen.fill_style = robes[speck % robes.size]
    pen.fill_rect(x, y - 0.75 * height, 0.36 * height, 0.75 * height)
    pen.fill_style = "#3b2a22"
    pen.fill_rect(x + 0.06 * height, y - height, 0.24 * height, 0.25 * height)
  }
}

expect [0, 1, 7, 500_000, everyone].map(waiting => figures_waiting(waiting, 824))
  == [0, 1, 7, 424, 824]

expect [0, 1, 400, everyone].map(arrived => specks_for(arrived)) == [0, 1, 400, 25_400]
