import random
import ./generators { any_guests, any_layout, any_study }
import ./samples { small_house }
import ./slow_models { best_night_score, night_score, score }

// Returns guests who ask for about a third of the mounts, some of which may be empty.
fn any_guests_asking(edit rng: random.Rng, study: Study, scale: Int) -> Guests {
  var guests = any_guests(edit rng, study, scale)
  for mount in 0..study.house.mounts.size {
    if rng.below(3) == 0 { guests.always_on.push(mount) }
  }

  guests
}

// Returns the heaters that have to be on, straight from the rule.
fn due_on(study: Study, layout: [Size], guests: Guests) -> Layout {
  var due = Layout()
  for mount in guests.always_on.sorted() {
    f = layout.first_where(f => study.fittings[f].mount == mount) else continue
    if score(study, due + [f]).2 <= 1.0 { due.push(f) }
  }

  due
}

test "a night gets what trying every choice does, with or without heaters to keep on" (seed: u32) {
  var rng = random.new(seed)
  is_asking = each(false, true)
  for scale in [2, 5, 30_000] {
    mount_count = rng.below(9)
    var study = any_study(edit rng, mount_count, scale)
    layout = any_layout(edit rng, edit study)
    var guests = any_guests_asking(edit rng, study, scale)
    if not is_asking { guests.always_on.clear() }
    (choice, due) = (choose(study, layout, guests, 1_000_000), due_on(study, layout, guests))
    best = best_night_score(study, layout, guests, due)
    expect choice.is_complete and choice.falls_short == not best.is_warm_enough
    expect night_score(study, layout, guests, choice.on) == best
    expect due.all(f => choice.on.has(f))
  }
}

test "a night's search that runs out of trials says so, and still keeps its promises" (
  seed: u32,
  trials: u8,
) {
  var rng = random.new(seed)
  var study = any_study(edit rng, 6, 100)
  if each(false, true) {
    for edit surface in study.house.protected { surface.limit = 1000 }
  }

  layout = any_layout(edit rng, edit study)
  guests = any_guests(edit rng, study, 100)
  choice = choose(study, layout, guests, trials)
  found = night_score(study, layout, guests, choice.on)
  expect found.strain <= 1.0 and choice.on.all(f => layout.has(f))
  expect choice.falls_short == not found.is_warm_enough
  if score(study, layout).2 <= 1.0 { expect found.is_warm_enough }
  if choice.is_complete { expect found == best_night_score(study, layout, guests) }
}

test "no heater that's asked for is off unless it's too hot, and no other is on for nothing" (
  seed: u32,
) {
  var rng = random.new(seed)
  (scale, trials) = (each(3, 100), each(0, 20, 1_000_000))
  var study = any_study(edit rng, 8, scale)
  layout = any_layout(edit rng, edit study)
  guests = any_guests_asking(edit rng, study, scale)
  choice = choose(study, layout, guests, trials)
  found = night_score(study, layout, guests, choice.on)
  expect found.strain <= 1.0
  if score(study, layout).2 <= 1.0 { expect found.is_warm_enough }
  for f in layout {
    if guests.always_on.has(study.fittings[f].mount) {
      expect choice.on.has(f) or score(study, choice.on + [f]).2 > 1.0
    } else if choice.on.has(f) and choice.is_complete {
      without = night_score(study, layout, guests, choice.on.filter(g => g != f))
      expect not without.is_warm_enough and without.shortfall > found.shortfall
    }
  }
}

test "with no trials at all, a safe layout is left on, and one that's too hot is left off" {
  study = Study(small_house())
  guests = Guests { patches: study.sleeping, target: 30, keep_percent: 10 }
  expect choose(study, [1, 2], guests, 0)
    == Choice { on: [1, 2], falls_short: false, is_complete: false }
  expect choose(study, [0, 3], guests, 0)
    == Choice { on: [], falls_short: true, is_complete: false }
}
