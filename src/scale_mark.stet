// Notices a scale that has stopped following the logs. One reading alone can't show that, since the
// weight that it misses would pass for lighter wood.
import server/store
import ./wood { Density }

// How much of each of the load's woods was sure to be resting on a group when its scale last
// followed a change, and the least and the most that the scale has shown from then on.
pub data ScaleMark { woods_cm3: List<Int>, least_kg: Int, most_kg: Int }

pub ScaleMark is store.Row {
  version = 2

  fn upgrade(take old: ScaleMarkV1) -> ScaleMark {
    ScaleMark { woods_cm3: [old.wood_cm3], least_kg: old.least_kg, most_kg: old.most_kg }
  }
}

data ScaleMarkV1 { wood_cm3: Int, least_kg: Int, most_kg: Int }
pub ScaleMarkV1 is store.Row

pub data WoodDensities { least: Density, estimate: Density }

// A stuck scale may still wobble by this much.
const wobble_kg = 50

// Even the lightest wood would move a scale by twice its wobble.
const telling_cm3 = 500_000

// Whether so much wood has come or gone since this mark that the scale had to move that way, and it
// hasn't.
pub fn ScaleMark.contradicts(self, next: ScaleMark, woods: [WoodDensities]) -> Bool {
  // A mark has no entry for a wood that was named after it.
  gained_cm3 = List.filled_by(woods.size, i => next.woods_cm3[i] - (@woods_cm3.get(i) else 0))
  (is_telling(gained_cm3, woods) and next.most_kg <= @least_kg + wobble_kg)
    or (is_telling(gained_cm3.map(cm3 => -cm3), woods) and next.least_kg >= @most_kg - wobble_kg)
}

// Whether enough wood has moved one way, once any that moved the other way has canceled its weight
// of it. The first counts at its least density, so that it's sure to be the heavier.
fn is_telling(moved_cm3: [Int], woods: [WoodDensities]) -> Bool {
  var forward_cm3 = 0, forward_mg = 0, backward_mg = 0
  for i, cm3 in moved_cm3 {
    if cm3 > 0 {
      forward_cm3 += cm3
      forward_mg += cm3 * woods[i].least
    } else {
      backward_mg -= cm3 * woods[i].estimate
    }
  }

  i128(forward_cm3) * (forward_mg - backward_mg) > i128(telling_cm3) * forward_mg
}

// A mark stays until its scale moves, so that logs which go on one at a time add up. It also stays
// until there's a change, since the scales may show a bundle before the loader reports it.
pub fn ScaleMark.followed_by(self, next: ScaleMark, is_after_change: Bool) -> ScaleMark {
  (least_kg, most_kg) = (min(@least_kg, next.least_kg), max(@most_kg, next.most_kg))
  if is_after_change and most_kg - least_kg > wobble_kg { return next }
  ScaleMark { ..self, least_kg, most_kg }
}
