// Notices a scale that has stopped following the logs. One reading alone can't show that, since the
// weight that it misses would pass for lighter wood.
import server/store
import ./weights { Weights }
import ./wood { Density }

// How much of each of the load's woods was sure to be resting on a group when its scale last
// followed a change, and the least and the most that the scale has shown from then on.
pub data ScaleMark { woods_cm3: List<Int>, least_kg: Int, most_kg: Int, stays: List<Stay> = [] }

// A weight that a scale has shown and stayed near, and how far the logs that have been reported
// since are predicted to move it. That's a range, as it may have shown this weight several times.
pub data Stay { kg: Int, least_due_kg: Int = 0, most_due_kg: Int = 0 }

pub ScaleMark is store.Row {
  version = 2

  fn upgrade(take old: ScaleMarkV1) -> ScaleMark {
    ScaleMark { woods_cm3: [old.wood_cm3], least_kg: old.least_kg, most_kg: old.most_kg }
  }
}

data ScaleMarkV1 { wood_cm3: Int, least_kg: Int, most_kg: Int }
pub ScaleMarkV1 is store.Row

pub data WoodDensities { least: Density, estimate: Density }

// A stuck scale may still wobble by this much.
const wobble_kg = 50

// Even the lightest wood would move a scale by twice its wobble.
const telling_cm3 = 500_000

// Wherever the logs lie, a scale has to show a prediction of more than this.
const max_unshown_kg = 1_000

// The two ways that a scale can move, as the sign of the difference.
const ways = [1, -1]

// The mark of a single reading.
pub fn ScaleMark.new(take woods_cm3: List<Int>, kg: Int) -> ScaleMark {
  ScaleMark { woods_cm3, least_kg: kg, most_kg: kg, stays: [Stay { kg }] }
}

// Each group's mark, after a report that takes the estimate from `before` to `after`.
pub fn expecting(marks: [ScaleMark], before: Weights, after: Weights) -> List<ScaleMark> {
  List.filled_by(marks.size, i => marks[i].with_due(after.axles_kg[i] - before.axles_kg[i]))
}

fn ScaleMark.with_due(self, kg: Int) -> ScaleMark {
  stays = @stays.map(stay => {
    Stay { ..stay, least_due_kg: stay.least_due_kg + kg, most_due_kg: stay.most_due_kg + kg }
  })

  ScaleMark { ..self, stays }
}

fn Stay.is_near(self, kg: Int) -> Bool { (kg - @kg).abs() <= wobble_kg }

fn Stay.due_kg(self, way: Int) -> Int { max(way * @least_due_kg, way * @most_due_kg) }

// How far a scale that shows `kg` has moved this way.
fn ScaleMark.moved_kg(self, kg: Int, way: Int) -> Int {
  max(way * (kg - @least_kg), way * (kg - @most_kg))
}

// Whether so much wood has come or gone that the scale had to move that way, and it hasn't.
pub fn ScaleMark.contradicts(self, next: ScaleMark, woods: [WoodDensities]) -> Bool {
  // A mark has no entry for a wood that was named after it.
  gained_cm3 = List.filled_by(woods.size, i => next.woods_cm3[i] - (@woods_cm3.get(i) else 0))
  kg = next.least_kg
  ways.any(way => {
    @moved_kg(kg, way) <= wobble_kg
      and (is_telling(gained_cm3.map(cm3 => way * cm3), woods)
        or @stays.any(stay => stay.is_near(kg) and stay.due_kg(way) > max_unshown_kg))
  })
}

// Whether enough wood has moved one way, once any that moved the other way has canceled its weight
// of it. The first counts at its least density, so that it's sure to be the heavier.
fn is_telling(moved_cm3: [Int], woods: [WoodDensities]) -> Bool {
  var forward_cm3 = 0, forward_mg = 0, backward_mg = 0
  for i, cm3 in moved_cm3 {
    if cm3 > 0 {
      forward_cm3 += cm3
      forward_mg += cm3 * woods[i].least
    } else {
      backward_mg -= cm3 * woods[i].estimate
    }
  }

  i128(forward_cm3) * (forward_mg - backward_mg) > i128(telling_cm3) * forward_mg
}

// A mark stays until its scale moves, so that logs which go on one at a time add up. It also stays
// until there's a change, since the scales may show a bundle before the loader reports it.
pub fn ScaleMark.followed_by(self, next: ScaleMark, is_after_change: Bool) -> ScaleMark {
  (least_kg, most_kg) = (min(@least_kg, next.least_kg), max(@most_kg, next.most_kg))
  if is_after_change and most_kg - least_kg > wobble_kg { return next }
  kg = next.least_kg
  ScaleMark {
    ..self,
    least_kg,
    most_kg,
    stays: with_stay(@stays.filter(stay => stay.is_near(kg)), kg),
  }
}

// Each weight is listed once, so a scale has at most 101 stays.
fn with_stay(take stays: List<Stay>, kg: Int) -> List<Stay> {
  at = stays.find_where(stay => stay.kg == kg) else return stays + [Stay { kg }]
  stays[at].least_due_kg = min(stays[at].least_due_kg, 0)
  stays[at].most_due_kg = max(stays[at].most_due_kg, 0)
  stays
}
