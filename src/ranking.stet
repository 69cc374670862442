// How all three searches rank the layouts that they find.
//
// A layout's *shortfall* is how far the sleeping patches are below the target, added up. Its
// *strain* is the largest share of its limit that any surface gets.
import ./rules { Peak }
import ./study { Layout, Study }

// Strain is slow to read and only settles ties, so it's 0 until it has been read.
pub data Score { watts: Int, shortfall: Int, strain: F64 = 0.0 }

pub data Found { layout: Layout, score: Score }

// Which of the shortfall and the watts counts first.
pub type Priority = warmth | cost

fn Score.key(self, priority: Priority) -> (Int, Int, F64) {
  match priority {
    :warmth => (@shortfall, @watts, @strain)
    :cost => (@watts, @shortfall, @strain)
  }
}

pub fn Score.beats(self, rival: Score, priority: Priority) -> Bool {
  @key(priority) < rival.key(priority)
}

// Returns whether only their strain can tell two layouts apart.
pub fn Score.ties_with(self, rival: Score) -> Bool {
  @watts == rival.watts and @shortfall == rival.shortfall
}

// A surface's hottest gauge, and the share of the surface's limit that it reads.
pub data HotGauge { surface: Size, gauge: Size, share: F64 }

pub fn share_of_limit(heat: Int, limit: Int) -> F64 { F64(heat) / F64(limit) }

pub fn HotGauge.new(study: Study, surface: Size, peak: Peak) -> HotGauge {
  limit = study.house.protected[surface].limit.units
  HotGauge { surface, gauge: peak.gauge, share: share_of_limit(peak.heat, limit) }
}

// Returns the gauge whose share is a layout's strain, or none if nothing is protected. To save
// reading the rest, it stops at the first surface whose share `is_too_much`.
pub inline fn most_strained(
  study: Study,
  layout: [Size],
  is_too_much: fn(F64) -> Bool,
) -> HotGauge? {
  var worst: HotGauge? = none
  for surface, exposure in study.exposures {
    hot = HotGauge(study, surface, rules.peak(exposure, layout))
    if is_too_much(hot.share) { return hot }
    if worst is none or hot.share > (worst?.share else 0.0) { worst = hot }
  }

  worst
}

// Returns the most watts that the next alternative may draw. It has to save a tenth, since layouts
// that are closer in cost than that are hardly different choices.
pub fn next_budget(watts: Int) -> Int { (watts * 9).floor_div(10) }
