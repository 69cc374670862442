// The best safe layout so far at each running cost.
import ./brief { Brief }
import ./ranking { Found, Score }
import ./study { Layout }
import ./watchlist { Watchlist }

pub type Frontier {
  brief: read Brief,
  pub readonly watchlist: Watchlist = Watchlist(),
  // Each takes more watts than the one before, and is warmer. The first has only the kept heaters.
  pub readonly best: List<Found>,
}

// Starts from the kept heaters, and the committee's own layouts.
pub fn Frontier.new(brief: Brief) -> Frontier {
  var frontier = Frontier { brief, best: [brief.only_kept()] }
  frontier.offer_all(brief.own_layouts)
  frontier
}

// Takes a layout if it's safe, and none that's here is as cheap and as good.
pub fn Frontier.offer(edit self, layout: [Size], score: Score) {
  rival = @best[@best.partition_point(other => other.score.watts <= score.watts) - 1].score
  found = @watchlist.challenge(@brief, layout, score, rival, :warmth) else return
  @best.retain(other => other.score.watts < score.watts or other.score.shortfall < score.shortfall)
  @best.insert(@best.partition_point(other => other.score.watts < score.watts), found)
}

pub fn Frontier.offer_all(edit self, layouts: [Layout]) {
  for layout in layouts { @offer(layout, @brief.score(layout)) }
}

// Returns those that are warmer than the kept heaters alone, warmest first.
pub fn Frontier.layouts(self) -> List<Layout> { @best[1..].map(found => found.layout).reversed() }
