// The gauges that have ruled a layout out. A few of these rule out nearly all that the rest would,
// so the rest are read only for a layout that's about to be kept.
import ./brief { Brief }
import ./candidates { Candidate }
import ./ranking { Found, HotGauge, Priority, Score, share_of_limit }

// A gauge, with its reading for each fitting. That's 0 for one that a layout may not have.
data Watch { limit: Int, readings: List<Int> }

fn Watch.new(brief: Brief, hot: HotGauge) -> Watch {
  (study, exposure) = (brief.study, brief.study.exposures[hot.surface])
  var readings = List.filled(study.fittings.size, 0)
  for f in brief.fittings { readings[f] = exposure.readings[f].at(hot.gauge) }
  Watch { limit: study.house.protected[hot.surface].limit.units, readings }
}

fn Watch.heat(self, layout: [Size]) -> Int { layout.sum(f => @readings[f]) }

pub type Watchlist { gauges: List<Watch> = [] }

pub fn Watchlist.new() -> Watchlist { Watchlist {} }

// Returns whether a layout that has at least this strain is over a limit, or no better than its
// rival.
fn loses(score: Score, strain: F64, rival: Score?, priority: Priority) -> Bool {
  strain > 1.0 or (rival is some(other) and not Score { ..score, strain }.beats(other, priority))
}

// Returns a layout with its whole score, if it keeps every limit and beats its rival. The strain in
// `score` needn't have been read.
pub fn Watchlist.challenge(
  edit self,
  brief: Brief,
  layout: [Size],
  score: Score,
  rival: Score?,
  priority: Priority,
) -> Found? {
  if loses(score, 0.0, rival, priority) { return none }
  for watch in @gauges {
    if loses(score, share_of_limit(watch.heat(layout), watch.limit), rival, priority) {
      return none
    }
  }

  worst =
    ranking.most_strained(brief.study, layout, strain => loses(score, strain, rival, priority))
  if worst is some(hot) and loses(score, hot.share, rival, priority) {
    @gauges.push(Watch(brief, hot))
    return none
  }

  Found { layout: layout.sorted(), score: Score { ..score, strain: worst?.share else 0.0 } }
}

// Drops each candidate that would put the layout over a limit at a watched gauge.
pub inline fn Watchlist.keep_possible(self, layout: [Size], edit candidates: List<Candidate>) {
  for watch in @gauges {
    if candidates.is_empty() { break }
    headroom = watch.limit - watch.heat(layout)
    candidates.retain(candidate => watch.readings[candidate.fitting] <= headroom)
  }
}
