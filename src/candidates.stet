// A heater that a search may add next, for the two searches that add one at a time.
import cpu/simd512
import ./brief { Brief }
import ./rules

// `gain` is how much of the patches' need it would meet.
pub data Candidate { fitting: Size, mount: Size, watts: Int, gain: Int = 0 }

// Returns one for each fitting that may be added to the kept ones.
pub fn candidates_for(brief: Brief) -> List<Candidate> {
  study = brief.study
  brief.addable().map(f => {
    Candidate { fitting: f, mount: study.fittings[f].mount, watts: rules.watts(study, [f]) }
  })
}

// Returns how much of a need some warmth meets, added up over the patches.
simd fn gain_from(need: [u16], warmth: [u16]) -> Int {
  require need.size == warmth.size, need.size <= 1 << 16

  simd512.enable()
  var gain: u32 = 0
  for i, missing in need { gain = gain +% u32(min(missing, warmth[i])) }  // So few can't overflow.
  gain
}

// Works out what each candidate gains toward a need. `warmth` is each fitting's.
pub fn find_gains(edit candidates: [Candidate], need: [u16], warmth: [List<u16>]) {
  for edit candidate in candidates { candidate.gain = gain_from(need, warmth[candidate.fitting]) }
}

// Puts those that gain the most for each watt first.
pub fn sort_by_value(edit candidates: [Candidate]) {
  candidates.sort_with((a, b) => a.gain * b.watts > b.gain * a.watts)
}
