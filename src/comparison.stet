// Sets the layouts side by side: what each is called, the verdict on it, and what to switch on.
import unicode
import ./rules
import ./study { Layout, Study }
import ./switching { Choice, are_sound }
import ./tariff { Dollars }

pub table Verdict | words: Str {
  recommended     | "recommended"
  cheaper         | "safe, and cheaper"
  no_cheaper      | "safe, but no cheaper"
  own_safe        | "your own, and safe"
  own_too_hot     | "your own, and OVER A LIMIT"
}

// `choices` has what to switch on for each kind of night.
pub data Entry { title: Text, layout: Layout, verdict: Verdict, choices: List<Choice> }

// These words are only true of a layout that breaks a limit, and any others only of a safe one.
pub spec fn is_true_of(study: Study, layout: [Size], words: [u8]) -> Bool {
  if words == "your own, and OVER A LIMIT" {
    layout.all(f => f < study.fittings.size) and not rules.is_within_limits(study, layout)
  } else {
    rules.is_safe(study, layout)
  }
}

// Returns the cost of all the year's nights of one kind, with the heaters that are chosen for it.
pub fn yearly_cost(study: Study, choices: [Choice], n: Size) -> Dollars {
  study.house.running.cost(rules.watts(study, choices[n].on), study.house.nights[n].count)
}

// Adds up those costs, each of which is rounded as it's printed.
pub fn switched_cost(study: Study, choices: [Choice]) -> Dollars {
  var total: Dollars = 0
  for n in 0..choices.size { total += yearly_cost(study, choices, n) }
  total
}

// With everything on, an alternative always draws less than the layouts above it. Once they're
// switched for each kind of night, it may not cost less.
fn found_verdict(study: Study, choices: [Choice], above: [Entry]) -> Verdict {
  claim result is :recommended | :cheaper | :no_cheaper
  claim (result is :recommended) == above.is_empty()

  if above.is_empty() { return :recommended }
  if study.house.nights.is_empty() { return :cheaper }
  cost = switched_cost(study, choices)
  if above.all(entry => cost < switched_cost(study, entry.choices)) {
    :cheaper
  } else {
    :no_cheaper
  }
}

fn own_verdict(study: Study, layout: Layout) -> Verdict {
  claim result is :own_safe | :own_too_hot
  claim is_true_of(study, layout, result.words) and rules.can_be_hung(study, layout)

  match rules.breach(study, layout) {
    none => :own_safe
    some(:too_hot(_, _)) => :own_too_hot
    some(:not_allowed | :too_close | :over_supply) =>
      panic("such a layout is refused as the file is read")
  }
}

fn numbered(number: Int) -> Text { "Layout {number}" }

// A title can't be taken for the name of any of the committee's layouts.
spec fn is_unlike_own(study: Study, title: Str) -> Bool {
  opaque
  every own in study.house.layouts { unicode.name_key(title) != unicode.name_key(own.name) }
}

fn is_own_name(study: Study, title: Str) -> Bool {
  study.house.layouts.any(own => unicode.name_key(own.name) == unicode.name_key(title))
}

// Skips any number that the committee has named a layout of its own by.
fn next_number(study: Study, last: Int) -> Int {
  claim result > last and is_unlike_own(study, numbered(result))

  var number = last + 1
  while is_own_name(study, numbered(number)) { number += 1 }
  number
}

// Returns the layouts that the search found, and then all of the committee's own. It searches for
// what to switch on in each, for every kind of night, and each search stops after `max_trials`.
pub fn entries_for(study: Study, found: [Layout], max_trials: Size) -> List<Entry> {
  proved require every layout in found { rules.is_safe(study, layout) }
  claim every entry in result { is_true_of(study, entry.layout, entry.verdict.words) }
  claim every entry in result { are_sound(study, entry.layout, entry.choices) }
  claim result.size == found.size + study.house.layouts.size
  claim every i, layout in found {
    result[i].layout == layout and (result[i].verdict is :recommended) == (i == 0)
  }

  claim every i, proposal in study.house.layouts {
    own = result[found.size + i]
    own.title == proposal.name and study.is_proposed(proposal, own.layout)
  }

  // None that the search found can be taken for one of the committee's, whatever those are named.
  claim every i in 0..found.size { is_unlike_own(study, result[i].title) }

  var entries = List<Entry>(), number = 0
  for layout in found {
    choices = switching.choose_all(study, layout, max_trials)
    verdict = found_verdict(study, choices, entries)
    number = next_number(study, number)
    entries.push(Entry { title: numbered(number), layout, verdict, choices })
  }

  for proposal in study.house.layouts {
    layout = study.layout_of(proposal)
    verdict = own_verdict(study, layout)
    choices = switching.choose_all(study, layout, max_trials)
    entries.push(Entry { title: proposal.name, layout, verdict, choices })
  }

  entries
}
