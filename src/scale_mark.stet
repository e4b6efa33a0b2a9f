// Notices a scale that has stopped following the logs. One reading alone can't show that, since the
// weight that it misses would pass for lighter wood.

// The wood that was sure to be resting on a group when its scale last followed a change, and the
// least and the most that the scale has shown from then on.
pub data ScaleMark { wood_cm3: Int, least_kg: Int, most_kg: Int }

// A stuck scale may still wobble by this much.
const wobble_kg = 50

// Even the lightest wood would move a scale by twice its wobble.
const telling_cm3 = 500_000

// Whether so much wood has come or gone since this mark that the scale had to move that way, and it
// hasn't.
pub fn ScaleMark.contradicts(self, next: ScaleMark) -> Bool {
  gained_cm3 = next.wood_cm3 - @wood_cm3
  (gained_cm3 > telling_cm3 and next.most_kg <= @least_kg + wobble_kg)
    or (gained_cm3 < -telling_cm3 and next.least_kg >= @most_kg - wobble_kg)
}

// A mark stays until its scale moves, so that logs which go on one at a time add up. It also stays
// until there's a change, since the scales may show a bundle before the loader reports it.
pub fn ScaleMark.followed_by(self, next: ScaleMark, is_after_change: Bool) -> ScaleMark {
  (least_kg, most_kg) = (min(@least_kg, next.least_kg), max(@most_kg, next.most_kg))
  if is_after_change and most_kg - least_kg > wobble_kg { return next }
  ScaleMark { ..self, least_kg, most_kg }
}
