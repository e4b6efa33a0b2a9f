// What a load remembers of a group's scale, so as to notice one that has stopped following the
// logs. One reading alone can't show that, since the weight that it misses would pass for lighter
// wood. load_doubt.stet has the rules that judge a scale by its mark.
import server/store

// What a group's scale shows, beside how much of each wood rests on the group.
pub data Weighing {
  kg: Int,
  sure_cm3: List<Int>,  // Its share, less what may lie elsewhere.
  full_cm3: List<Int>,  // Its whole share, if the logs lie just where they should.
}

// The volumes are those of the Weighing at which the scale last moved, and have no entry for a wood
// that was named after that.
pub data ScaleMark {
  sure_cm3: List<Int>,
  lowest_reading_kg: Int,  // Of the latest believable readings that had no report between them.
  highest_reading_kg: Int,
  full_cm3: List<Int>? = none,  // None in an older mark, which load_upgrade.stet deals with.

  // The believed ones are all within a wobble of the last believable reading, and the others within
  // a wobble of the last doubtful one. No weight is listed twice, so there are at most 101 of each.
  stays: List<Stay> = [],
}

// A weight that a scale has shown and stayed near, and how far the logs that have been reported
// since are predicted to move it. That's a range, as it may have shown this weight several times.
pub data Stay { kg: Int, is_believed: Bool, least_due_kg: Int = 0, most_due_kg: Int = 0 }

// A stuck scale may still wobble by this much.
pub const wobble_kg = 50

// The mark of a scale that hasn't been read, which is taken to start at the listed empty weight.
pub fn ScaleMark.new(empty_kg: Int) -> ScaleMark {
  ScaleMark {
    sure_cm3: [],
    lowest_reading_kg: empty_kg,
    highest_reading_kg: empty_kg,
    full_cm3: some([]),
  }
}

// How far a scale that shows `kg` has moved since the latest believable readings. A `way` is 1 for
// up, or -1 for down.
pub fn ScaleMark.moved_kg(self, kg: Int, way: Int) -> Int {
  max(way * (kg - @lowest_reading_kg), way * (kg - @highest_reading_kg))
}

// Whether the scale moved from one of those readings to another, with no report to account for it.
pub fn ScaleMark.has_moved_unreported(self) -> Bool {
  @highest_reading_kg - @lowest_reading_kg > wobble_kg
}

pub spec fn Stay.predicts(self, kg: Int) -> Bool {
  @kg + @least_due_kg == kg and @kg + @most_due_kg == kg
}

pub fn Stay.is_near(self, kg: Int) -> Bool { (kg - @kg).abs() <= wobble_kg }

pub fn Stay.due_kg(self, way: Int) -> Int { max(way * @least_due_kg, way * @most_due_kg) }

// ## Keeping a mark

// The mark after a report that's predicted to move the scale by `kg`.
pub fn ScaleMark.with_due(self, kg: Int) -> ScaleMark {
  stays = @stays.map(stay => {
    Stay { ..stay, least_due_kg: stay.least_due_kg + kg, most_due_kg: stay.most_due_kg + kg }
  })

  ScaleMark { ..self, stays }
}

// The mark after a believable reading, which was judged by `open_stays`. Its volumes stay until the
// scale moves, so that logs which go on one at a time add up.
pub fn ScaleMark.believed_at(
  self,
  next: Weighing,
  open_stays: [Stay],
  is_after_change: Bool,
) -> ScaleMark {
  kept = open_stays.filter(stay => stay.is_near(next.kg))
  believed = @stays.count(stay => stay.is_believed)
  has_moved = believed == 0 or kept.count(stay => stay.is_believed) < believed
  is_of_same_logs = believed > 0 and not is_after_change
  ScaleMark {
    sure_cm3: if has_moved { next.sure_cm3 } else { @sure_cm3 },
    lowest_reading_kg: if is_of_same_logs { min(@lowest_reading_kg, next.kg) } else { next.kg },
    highest_reading_kg: if is_of_same_logs { max(@highest_reading_kg, next.kg) } else { next.kg },
    full_cm3: if has_moved { next.full_cm3 } else { @full_cm3 },
    stays: with_stay(kept.map(stay => Stay { ..stay, is_believed: true }), next.kg),
  }
}

fn with_stay(take stays: List<Stay>, kg: Int) -> List<Stay> {
  at = stays.find_where(stay => stay.kg == kg) else return stays + [Stay { kg, is_believed: true }]
  stays[at].least_due_kg = min(stays[at].least_due_kg, 0)
  stays[at].most_due_kg = max(stays[at].most_due_kg, 0)
  stays
}

// A doubtful reading doesn't show that a scale has moved, but the scale may stick at it.
pub fn ScaleMark.doubted_at(self, kg: Int) -> ScaleMark {
  var stays = @stays.filter(stay => stay.is_believed or stay.is_near(kg))
  if not stays.any(stay => stay.kg == kg) { stays.push(Stay { kg, is_believed: false }) }
  ScaleMark { ..self, stays }
}

// ## How it's saved

pub ScaleMark is store.Row {
  version = 2
  sure_cm3 as "woods_cm3", full_cm3 as "shares_cm3"
  lowest_reading_kg as "least_kg", highest_reading_kg as "most_kg"

  fn upgrade(take old: ScaleMarkV1) -> ScaleMark {
    ScaleMark {
      sure_cm3: [old.wood_cm3],
      lowest_reading_kg: old.least_kg,
      highest_reading_kg: old.most_kg,
    }
  }
}

data ScaleMarkV1 { wood_cm3: Int, least_kg: Int, most_kg: Int }
pub ScaleMarkV1 is store.Row
