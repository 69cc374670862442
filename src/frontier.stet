// The best safe layout so far at each running cost.
import ./ranking { Found, Score }
import ./rules
import ./study { Layout, Study }
import ./watchlist { Watchlist }

pub type Frontier {
  study: read Study,
  pub readonly watchlist: Watchlist = Watchlist(),
  // Each takes more watts than the one before, and is warmer. The first has only the kept heaters.
  pub readonly best: List<Found>,
}

// The committee's own layouts go in first, so that even a short search does as well as they do.
pub fn Frontier.new(study: Study) -> Frontier {
  var frontier = Frontier {
    study,
    best: [Found { layout: study.kept, score: score_of(study, study.kept) }],
  }

  frontier.offer_all(study.house.layouts.map(proposal => study.layout_of(proposal)))
  frontier
}

fn score_of(study: Study, layout: [Size]) -> Score {
  Score { watts: rules.watts(study, layout), shortfall: study.shortfall(layout) }
}

// Takes a layout if it's safe, and none that's here is as cheap and as good.
pub fn Frontier.offer(edit self, layout: [Size], score: Score) {
  rival = @best[@best.partition_point(other => other.score.watts <= score.watts) - 1].score
  found = @watchlist.challenge(@study, layout, score, rival, :warmth) else return
  @best.retain(other => other.score.watts < score.watts or other.score.shortfall < score.shortfall)
  @best.insert(@best.partition_point(other => other.score.watts < score.watts), found)
}

pub fn Frontier.offer_all(edit self, layouts: [Layout]) {
  for layout in layouts { @offer(layout, score_of(@study, layout)) }
}

// Returns those that are warmer than the kept heaters alone, warmest first.
pub fn Frontier.layouts(self) -> List<Layout> { @best[1..].map(found => found.layout).reversed() }
