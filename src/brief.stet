// What a search is asked for: whom to warm, which heaters it may use, and which have to stay on.
import parallel
import cpu/simd512
import ./guests { Guests }
import ./ranking { Found, Score }
import ./rules
import ./study { Layout, Study }
import ./units { Target }

pub type Brief {
  pub readonly study: read Study,
  // The floor patches that are slept on, and the heat that each should get.
  pub readonly patches: List<Size>,
  pub readonly target: Target,
  // The fittings that a layout may have, and those of them that it must.
  pub readonly fittings: List<Size>,
  pub readonly kept: Layout,
  // The committee's own layouts, which even a short search has to do as well as.
  pub readonly own_layouts: List<Layout>,
  // For each of the study's fittings, the heat at each of the patches, as far as the target. It's
  // empty for one that a layout may not have.
  pub readonly warmth: List<List<u16>>,
}

fn warmth_of(study: Study, fittings: [Size], patches: [Size], target: Target) -> List<List<u16>> {
  rows = parallel.map(fittings, f => {
    floor = study.floors[f]
    patches.map(patch => u16(min(floor[patch], target.units)))
  })

  var warmth = List.filled(study.fittings.size, List<u16>())
  for i, row in take rows { warmth[fittings[i]] = row }
  warmth
}

// Asks what to hang for a full house.
pub fn Brief.for_house(study: Study) -> Brief {
  claim identical(result.study, study)

  (patches, target) = (study.sleeping, study.house.sleeping.target)
  fittings = List.filled_by(study.fittings.size, f => Size(f))
  own_layouts = study.house.layouts.map(proposal => study.layout_of(proposal))
  warmth = warmth_of(study, fittings, patches, target)
  Brief { study, patches, target, fittings, kept: [], own_layouts, warmth }
}

// Asks which of a layout's heaters to switch on for one night's guests, beside the `kept` ones.
pub fn Brief.for_night(study: Study, layout: Layout, guests: Guests, kept: Layout) -> Brief {
  // The searches only add to the kept heaters, and never ask whether those break a rule.
  proved require rules.can_be_hung(study, layout)
  proved require kept.all(f => layout.has(f)) and rules.is_within_limits(study, kept)

  (patches, target) = (guests.patches, guests.target)
  warmth = warmth_of(study, layout, patches, target)
  Brief { study, patches, target, fittings: layout, kept: kept.sorted(), own_layouts: [], warmth }
}

// Returns the fittings that a search may add to the kept ones. Of heaters that are alike, it needs
// only the first at each mount.
pub fn Brief.addable(self) -> List<Size> {
  (heaters, all) = (@study.house.heaters, @study.fittings)
  var addable = List<Size>()
  for i, f in @fittings {
    is_repeat = @fittings[..i].any(g => {
      all[g].mount == all[f].mount and heaters[all[g].heater].is_like(heaters[all[f].heater])
    })

    if not is_repeat and not @kept.has(f) { addable.push(f) }
  }

  addable
}

// Returns what's left of each patch's need with some heaters on. `warmth` is each fitting's.
pub simd fn need_left(take need: List<u16>, warmth: [List<u16>], on: [Size]) -> List<u16> {
  simd512.enable()
  for f in on {
    for p, heat in warmth[f][..need.size] { need[p] = need[p].saturating_sub(heat) }
  }

  need
}

// Returns how far below the target a layout leaves each patch.
pub fn Brief.need_with(self, layout: [Size]) -> List<u16> {
  need_left(List.filled(@patches.size, u16(@target.units)), @warmth, layout)
}

simd fn total(need: [u16]) -> Int {
  require need.size <= 1 << 16

  simd512.enable()
  var sum: u32 = 0
  for missing in need { sum = sum +% u32(missing) }  // So few can't overflow.
  sum
}

// Returns a layout's watts and shortfall. Its strain isn't read.
pub fn Brief.score(self, layout: [Size]) -> Score {
  Score { watts: rules.watts(@study, layout), shortfall: total(@need_with(layout)) }
}

pub fn Brief.only_kept(self) -> Found { Found { layout: @kept, score: @score(@kept) } }
