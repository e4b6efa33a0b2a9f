// Notices a scale that has stopped following the logs. One reading alone can't show that, since the
// weight that it misses would pass for lighter wood.
import server/store
import ./weights { Weights }
import ./wood { Density, cm3_per_m3 }

// What a load remembers of one group's scale. The volumes are as in the Weighing at which it last
// moved, and have no entry for a wood that was named after that.
pub data ScaleMark {
  woods_cm3: List<Int>,
  least_kg: Int,  // Of the latest believable readings that had no report between them.
  most_kg: Int,
  shares_cm3: List<Int>? = none,  // None in a mark that was saved before there were stays.
  stays: List<Stay> = [],         // Each weight is listed once, so there are 202 at most.
}

// A weight that a scale has shown and stayed near, and how far the logs that have been reported
// since are predicted to move it. That's a range, as it may have shown this weight several times.
pub data Stay { kg: Int, is_believed: Bool, least_due_kg: Int = 0, most_due_kg: Int = 0 }

pub ScaleMark is store.Row {
  version = 2

  fn upgrade(take old: ScaleMarkV1) -> ScaleMark {
    ScaleMark { woods_cm3: [old.wood_cm3], least_kg: old.least_kg, most_kg: old.most_kg }
  }
}

data ScaleMarkV1 { wood_cm3: Int, least_kg: Int, most_kg: Int }
pub ScaleMarkV1 is store.Row

// What a group's scale shows, beside how much of each wood is sure to be resting on it, and its
// full share of each.
pub data Weighing { kg: Int, woods_cm3: List<Int>, shares_cm3: List<Int> }

pub data WoodDensities { least: Density, estimate: Density }

// A stuck scale may still wobble by this much.
const wobble_kg = 50

// Even the lightest wood would move a scale by twice its wobble.
const telling_cm3 = 500_000

// Wherever the logs lie, a scale has to show a prediction of more than this.
const max_unshown_kg = 1_000

// The two ways that a scale can move, as the sign of the difference.
const ways = [1, -1]

// The mark of a scale that hasn't been read, which is taken to start at the listed empty weight.
pub fn ScaleMark.new(empty_kg: Int) -> ScaleMark {
  ScaleMark { woods_cm3: [], least_kg: empty_kg, most_kg: empty_kg, shares_cm3: some([]) }
}

// ## Judging a reading

// Whether so much wood has come or gone that the scale had to move that way, and it hasn't.
pub fn ScaleMark.contradicts(self, next: Weighing, woods: [WoodDensities]) -> Bool {
  // A scale that has moved just as it was predicted to isn't stuck.
  claim if @shares_cm3 is not none and @stays.all(stay => stay.predicts(next.kg)) { not result }

  ways.any(way => @has_missed(next, woods, way))
}

fn ScaleMark.has_missed(self, next: Weighing, woods: [WoodDensities], way: Int) -> Bool {
  has_much_moved = is_telling(moved_cm3(@woods_cm3, next.woods_cm3, way), woods)
  shares_cm3 = @shares_cm3 else return has_much_moved and @moved_kg(next.kg, way) <= wobble_kg

  // When some bundles come and others go, their sure volumes can point the wrong way. So the full
  // shares and the prediction have to agree with them.
  had_to_move =
    has_much_moved and lightest_kg(moved_cm3(shares_cm3, next.shares_cm3, way), woods) > wobble_kg
  @open_stays(next, woods).any(stay => {
    (due_kg, moved_kg) = (stay.due_kg(way), way * (next.kg - stay.kg))
    (had_to_move and due_kg >= 2 * wobble_kg and moved_kg <= wobble_kg)
      or (due_kg > max_unshown_kg and stay.is_near(next.kg))
  })
}

// The stays that the scale has to have left. It needn't if it showed the logs before they were
// reported, by moving far enough for them at their least densities. They may not lie just where
// they should, so four fifths of that will do.
fn ScaleMark.open_stays(self, next: Weighing, woods: [WoodDensities]) -> List<Stay> {
  shares_cm3 = @shares_cm3 else return []
  gained_cm3 = moved_cm3(shares_cm3, next.shares_cm3, 1)
  way = List.filled_by(woods.size, i => gained_cm3[i] * woods[i].estimate).sum().sign()
  needed_kg = lightest_kg(moved_cm3(shares_cm3, next.shares_cm3, way), woods)
  moved_kg = @moved_kg(next.kg, way)
  is_far_enough = needed_kg <= wobble_kg or 5 * moved_kg >= 4 * needed_kg
  has_moved_early = @most_kg - @least_kg > wobble_kg and moved_kg > wobble_kg
  @stays.filter(stay => {
    if stay.is_believed {
      not (has_moved_early and is_far_enough)
    } else {
      stay.is_near(next.kg) and not is_far_enough
    }
  })
}

// How far a scale that shows `kg` has moved this way since the latest believable readings.
fn ScaleMark.moved_kg(self, kg: Int, way: Int) -> Int {
  max(way * (kg - @least_kg), way * (kg - @most_kg))
}

spec fn Stay.predicts(self, kg: Int) -> Bool {
  @kg + @least_due_kg == kg and @kg + @most_due_kg == kg
}

fn Stay.is_near(self, kg: Int) -> Bool { (kg - @kg).abs() <= wobble_kg }

fn Stay.due_kg(self, way: Int) -> Int { max(way * @least_due_kg, way * @most_due_kg) }

// How much of each wood has moved this way.
fn moved_cm3(before: [Int], after: [Int], way: Int) -> List<Int> {
  List.filled_by(after.size, i => way * (after[i] - (before.get(i) else 0)))
}

// The least that these volumes can move a scale. Wood that has moved the other way counts at its
// estimate.
fn lightest_kg(volumes_cm3: [Int], woods: [WoodDensities]) -> Int {
  var mg = 0
  for i, cm3 in volumes_cm3 {
    mg += cm3 * if cm3 > 0 { woods[i].least } else { woods[i].estimate }
  }

  mg / cm3_per_m3
}

// Whether enough wood has moved one way, once any that moved the other way has canceled its weight
// of it. The first counts at its least density, so that it's sure to be the heavier.
fn is_telling(volumes_cm3: [Int], woods: [WoodDensities]) -> Bool {
  var forward_cm3 = 0, forward_mg = 0, backward_mg = 0
  for i, cm3 in volumes_cm3 {
    if cm3 > 0 {
      forward_cm3 += cm3
      forward_mg += cm3 * woods[i].least
    } else {
      backward_mg -= cm3 * woods[i].estimate
    }
  }

  i128(forward_cm3) * (forward_mg - backward_mg) > i128(telling_cm3) * forward_mg
}

// ## Keeping a mark

// Each group's mark, after a report that takes the estimate from `before` to `after`.
pub fn expecting(marks: [ScaleMark], before: Weights, after: Weights) -> List<ScaleMark> {
  List.filled_by(marks.size, i => marks[i].with_due(after.axles_kg[i] - before.axles_kg[i]))
}

fn ScaleMark.with_due(self, kg: Int) -> ScaleMark {
  stays = @stays.map(stay => {
    Stay { ..stay, least_due_kg: stay.least_due_kg + kg, most_due_kg: stay.most_due_kg + kg }
  })

  ScaleMark { ..self, stays }
}

// The mark after a believable reading. Its volumes stay until the scale moves, so that logs which
// go on one at a time add up.
pub fn ScaleMark.followed_by(
  self,
  next: Weighing,
  woods: [WoodDensities],
  is_after_change: Bool,
) -> ScaleMark {
  kept = @open_stays(next, woods).filter(stay => stay.is_near(next.kg))
  believed = @stays.count(stay => stay.is_believed)
  has_moved = believed == 0 or kept.count(stay => stay.is_believed) < believed
  is_of_same_logs = believed > 0 and not is_after_change
  ScaleMark {
    woods_cm3: if has_moved { next.woods_cm3 } else { @woods_cm3 },
    least_kg: if is_of_same_logs { min(@least_kg, next.kg) } else { next.kg },
    most_kg: if is_of_same_logs { max(@most_kg, next.kg) } else { next.kg },
    shares_cm3: if has_moved { next.shares_cm3 } else { @shares_cm3 },
    stays: with_stay(kept.map(stay => Stay { ..stay, is_believed: true }), next.kg),
  }
}

fn with_stay(take stays: List<Stay>, kg: Int) -> List<Stay> {
  at = stays.find_where(stay => stay.kg == kg) else return stays + [Stay { kg, is_believed: true }]
  stays[at].least_due_kg = min(stays[at].least_due_kg, 0)
  stays[at].most_due_kg = max(stays[at].most_due_kg, 0)
  stays
}

// A doubtful reading doesn't show that a scale has moved, but the scale may stick at it.
pub fn ScaleMark.doubted_at(self, kg: Int) -> ScaleMark {
  var stays = @stays.filter(stay => stay.is_believed or stay.is_near(kg))
  if not stays.any(stay => stay.kg == kg) { stays.push(Stay { kg, is_believed: false }) }
  ScaleMark { ..self, stays }
}
