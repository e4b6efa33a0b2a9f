// Every reason for doubting a reading.
part of load

// `learned` has the woods as this reading would leave them, and `scales` a verdict on each scale.
fn Load.doubts(
  self,
  measured: Weights,
  learned: [LoadWood],
  scales: [Verdict],
  saved: Woods,
) -> Bool {
  @is_lighter_than_its_woods(measured, saved)
    or @has_dropped(measured)
    or not @explains(measured, learned)
    or scales.any(scale => scale.is_stuck)
}

// ## Weights that the logs on record don't explain

// What fuel, mud, snow and the scale itself may add to a group, or take from it.
const slack_kg = 1_500

// Whether the whole truck is lighter than its woods could make it. With enough groups, a shortfall
// could be within the tolerance of each.
fn Load.is_lighter_than_its_woods(self, measured: Weights, saved: Woods) -> Bool {
  least_wood_kg = @milligrams_at(known => known.least_density(saved)) / cm3_per_m3
  not @is_empty() and measured.total_kg < @tally.empty_weights.total_kg + least_wood_kg - slack_kg
}

// How much lighter the same logs may be when they're weighed again.
const max_drop_kg = 500

// Whether the same logs have been believed to weigh much more.
fn Load.has_dropped(self, measured: Weights) -> Bool {
  not @is_empty() and measured.total_kg < @tally.heaviest_kg - max_drop_kg
}

// Logs differ, and don't lie just where they should, so this much may be on the wrong group.
fn misplaced(wood: Int) -> Int { wood / 5 }

// Whether each group weighs roughly what it would with its woods at these densities.
fn Load.explains(self, measured: Weights, woods: [LoadWood]) -> Bool {
  // An empty truck is compared with its listed weights, so that errors can't build up.
  empty = if @is_empty() { listed_empty_weights(@truck) } else { @tally.empty_weights }
  var expected = copy empty
  for bundle in @bundles() {
    density = woods[@wood_index(bundle.pile)].latest.density
    @add_weight(edit expected, bundle, @weight_of(bundle, density))
  }

  tolerance_kg = slack_kg + misplaced(expected.total_kg - empty.total_kg)
  for i, kg in measured.axles_kg {
    if (kg - expected.axles_kg[i]).abs() > tolerance_kg { return false }
  }

  true
}

// ## A scale that's stuck

// `open_stays` are those that the scale was held to, and that its next mark is made from.
data Verdict { is_stuck: Bool, open_stays: List<Stay> }

data WoodDensities { least: Density, estimate: Density }

// How much of each wood has come onto a group since its scale last moved, as in a Weighing.
data Gain { sure_cm3: List<Int>, full_cm3: List<Int> }

// The two ways that a scale can move, as the sign of the difference.
const ways = [1, -1]

fn Load.judge_scales(self, next: [Weighing], saved: Woods) -> List<Verdict> {
  woods = @tally.woods.map(known => {
    WoodDensities { least: known.least_density(saved), estimate: known.latest.density }
  })

  List.filled_by(next.size, i => judge_scale(@mark_of(i), next[i], woods))
}

fn judge_scale(mark: ScaleMark, next: Weighing, woods: [WoodDensities]) -> Verdict {
  // A scale that has moved just as it was predicted to isn't stuck.
  claim if mark.full_cm3 is not none and mark.stays.all(stay => stay.predicts(next.kg)) {
    not result.is_stuck
  }

  full_cm3 = mark.full_cm3 else return judge_older_mark(mark, next, woods)
  gain = Gain {
    sure_cm3: gained_cm3(mark.sure_cm3, next.sure_cm3),
    full_cm3: gained_cm3(full_cm3, next.full_cm3),
  }

  open_stays = stays_to_leave(mark, next.kg, gain, woods)
  is_stuck = has_missed_a_tonne(open_stays, next.kg)
    or has_missed_sure_wood(open_stays, next.kg, gain, woods)
  Verdict { is_stuck, open_stays }
}

// Wherever the logs lie, a scale has to show a prediction of more than this.
const max_unshown_kg = 1_000

// Whether the scale has stayed still while it was predicted to move by over a tonne.
fn has_missed_a_tonne(stays: [Stay], kg: Int) -> Bool {
  stays.any(stay => stay.is_near(kg) and ways.any(way => stay.due_kg(way) > max_unshown_kg))
}

// Whether so much wood is sure to have come or gone that the scale had to move that way, and it
// hasn't. When some bundles come and others go, their sure volumes can point the wrong way. So the
// full shares and the prediction have to agree with them.
fn has_missed_sure_wood(stays: [Stay], kg: Int, gain: Gain, woods: [WoodDensities]) -> Bool {
  ways.any(way => {
    is_telling(along(gain.sure_cm3, way), woods)
      and lightest_kg(along(gain.full_cm3, way), woods) > wobble_kg
      and stays.any(stay => stay.due_kg(way) >= 2 * wobble_kg and way * (kg - stay.kg) <= wobble_kg)
  })
}

// The stays that the two rules above hold a scale to. It's let off if it showed the logs before
// they were reported, by moving far enough for them at their least densities. They may not lie just
// where they should, so four fifths of that will do.
fn stays_to_leave(mark: ScaleMark, kg: Int, gain: Gain, woods: [WoodDensities]) -> List<Stay> {
  way = List.filled_by(woods.size, i => gain.full_cm3[i] * woods[i].estimate).sum().sign()
  needed_kg = lightest_kg(along(gain.full_cm3, way), woods)
  moved_kg = mark.moved_kg(kg, way)
  is_far_enough = needed_kg <= wobble_kg or 5 * moved_kg >= 4 * needed_kg
  has_moved_early = mark.has_moved_unreported() and moved_kg > wobble_kg
  mark.stays.filter(stay => {
    if stay.is_believed {
      not (has_moved_early and is_far_enough)
    } else {
      stay.is_near(kg) and not is_far_enough
    }
  })
}

fn gained_cm3(before: [Int], after: [Int]) -> List<Int> {
  List.filled_by(after.size, i => after[i] - (before.get(i) else 0))
}

// The same volumes, with those that would move a scale this way counted as positive.
fn along(volumes_cm3: [Int], way: Int) -> List<Int> { volumes_cm3.map(cm3 => way * cm3) }

// The least that these volumes can move a scale. Wood that has moved the other way counts at its
// estimate.
fn lightest_mg(volumes_cm3: [Int], woods: [WoodDensities]) -> Int {
  var mg = 0
  for i, cm3 in volumes_cm3 {
    mg += cm3 * if cm3 > 0 { woods[i].least } else { woods[i].estimate }
  }

  mg
}

fn lightest_kg(volumes_cm3: [Int], woods: [WoodDensities]) -> Int {
  lightest_mg(volumes_cm3, woods) / cm3_per_m3
}

// With this much, even the lightest wood would move a scale by twice its wobble.
const telling_cm3 = 500_000

// Whether enough wood has moved one way, once any that moved the other way has canceled its weight
// of it.
fn is_telling(volumes_cm3: [Int], woods: [WoodDensities]) -> Bool {
  forward_cm3 = volumes_cm3.map(cm3 => max(cm3, 0))
  (left_mg, forward_mg) = (lightest_mg(volumes_cm3, woods), lightest_mg(forward_cm3, woods))
  i128(forward_cm3.sum()) * left_mg > i128(telling_cm3) * forward_mg
}
