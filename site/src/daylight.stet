// How bright the day is, which depends only on how many have arrived.
import ./pilgrimage { Headcount, Pilgrimage, everyone }

pub const full_sun = 1000

// The light comes quickly at first, so that a few minutes' play shows it, and again at the end.
pub fn daylight(arrived: Headcount) -> Int {
  claim 0 <= result <= full_sun
  claim (result == full_sun) == (arrived >= everyone - 1)

  match arrived {
    0..40_000 => arrived / 200
    40_000..250_000 => 200 + (arrived - 40_000) / 700
    250_000..985_000 => 500 + (arrived - 250_000) / 2100
    else => 850 + (arrived - 984_999) / 100
  }
}

pub proof fn never_darkens(earlier: Headcount, later: Headcount) {
  claim if earlier <= later { daylight(earlier) <= daylight(later) }
}

pub proof fn the_last_crosses_alone_in_full_sun(pilgrimage: Pilgrimage) {
  claim if pilgrimage.waiting == 0 {
    pilgrimage.crossing() <= 1 and daylight(pilgrimage.arrived) == full_sun
  }
}

expect daylight(0) == 0 and daylight(250_000) == 500
