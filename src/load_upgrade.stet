// Reads the loads that earlier builds saved.
part of load

// ## From before there were stays

// An older mark has only its sure volumes and its readings. The next believable reading replaces
// it, unless a report completes it first. Only these two functions treat it differently.

// It's judged as the build that saved it would have done, by the sure wood alone.
fn judge_older_mark(mark: ScaleMark, next: Weighing, woods: [WoodDensities]) -> Verdict {
  sure_cm3 = gained_cm3(mark.sure_cm3, next.sure_cm3)
  is_stuck = ways.any(
    way => is_telling(along(sure_cm3, way), woods) and mark.moved_kg(next.kg, way) <= wobble_kg
  )
  Verdict { is_stuck, open_stays: [] }
}

// It's completed at a report, if all the earlier ones have been weighed. The estimate is then the
// last reading, which may have been a doubtful one.
fn Load.with_older_marks_completed(self) -> List<ScaleMark> {
  if @tally.has_changed or @tally.marks.all(mark => mark.full_cm3 is not none) {
    return @tally.marks
  }

  weighings = @weighings_of(@tally.weights)
  List.filled_by(@tally.marks.size, i => {
    (mark, last) = (@tally.marks[i], weighings[i])
    stay = Stay {
      kg: last.kg.clamp(mark.lowest_reading_kg, mark.highest_reading_kg),
      is_believed: true,
    }

    ScaleMark { ..mark, full_cm3: last.full_cm3, stays: [stay] }
  })
}

// ## From when a load had the fields of its tally

pub Load is store.Row {
  version = 3

  fn upgrade(take old: LoadV2) -> Load { with_tally(old) }
}

// Its `heaviest_past_kg` leaves out the current reading.
type LoadV2 {
  truck: Truck,
  piles: Piles,
  stacks: List<List<Bundle>>,
  woods: List<LoadWood>,
  weights: Weights,
  empty_weights: Weights,
  reading: Reading? = none,
  revision: Int = 0,
  may_lack_a_report: Bool = false,
  guessed_density: Density,
  corrections: Int = 0,
  marks: List<ScaleMark> = [],
  has_changed: Bool = false,
  heaviest_past_kg: Int = 0,
  checkpoint: Tally? = none,
}
  claim @stacks.size == @truck.bunks.size and @corrections >= 0
  claim @weights.axles_kg.size == @truck.axle_groups.size
  claim @empty_weights.axles_kg.size == @truck.axle_groups.size
  claim if @reading is some(reading) { reading.axles_kg == @weights.axles_kg }
  claim if @checkpoint is some(before) {
    before.stacks.size == @truck.bunks.size
      and before.corrections >= 0
      and before.weights.axles_kg.size == @truck.axle_groups.size
      and before.empty_weights.axles_kg.size == @truck.axle_groups.size
  }

fn with_tally(take saved: LoadV2) -> Load {
  claim never panics

  heaviest_kg = if saved.reading?.is_doubtful == false {
    max(saved.heaviest_past_kg, saved.weights.total_kg)
  } else {
    saved.heaviest_past_kg
  }

  Load {
    truck: saved.truck,
    piles: saved.piles,
    tally: Tally {
      stacks: saved.stacks,
      woods: saved.woods,
      weights: saved.weights,
      empty_weights: saved.empty_weights,
      corrections: saved.corrections,
      marks: saved.marks,
      has_changed: saved.has_changed,
      heaviest_kg,
    },
    reading: saved.reading,
    revision: saved.revision,
    may_lack_a_report: saved.may_lack_a_report,
    guessed_density: saved.guessed_density,
    checkpoint: saved.checkpoint,
  }
}

// ## From when all its piles had one density

pub LoadV2 is store.Row {
  version = 2

  fn upgrade(take old: LoadV1) -> LoadV2 { with_unnamed_wood(old) }
}

const max_saved_kg = 1_000_000_000_000

type LoadV1 {
  truck: Truck,
  piles: Piles,
  stacks: List<List<Bundle>>,
  density: Density,
  weights: Weights,
  empty_weights: Weights,
  reading: Reading? = none,
  revision: Int = 0,
  guessed_density: Density,
  corrections: Int = 0,
  marks: List<ScaleMark> = [],
  has_changed: Bool = false,
  heaviest_past_kg: Int = 0,
}
  // No load was saved past these bounds, as 500 bundles of the largest logs weigh under 10^10 kg.
  where stacks.all(stack => stack.size <= 500),
    -max_saved_kg <= weights.total_kg <= max_saved_kg,
    -max_saved_kg <= empty_weights.total_kg <= max_saved_kg
  claim @stacks.size == @truck.bunks.size and @corrections >= 0
  claim @weights.axles_kg.size == @truck.axle_groups.size
  claim @empty_weights.axles_kg.size == @truck.axle_groups.size
  claim if @reading is some(reading) { reading.axles_kg == @weights.axles_kg }

pub LoadV1 is store.Row

fn with_unnamed_wood(take saved: LoadV1) -> LoadV2 {
  claim never panics

  standing = saved.standing()
  LoadV2 {
    truck: saved.truck,
    piles: saved.piles,
    stacks: saved.stacks,
    woods: [
      LoadWood {
        id: none,
        first_density: saved.guessed_density,
        latest: standing,
        basis: standing,
      },
    ],
    weights: saved.weights,
    empty_weights: saved.empty_weights,
    reading: saved.reading,
    revision: saved.revision,
    guessed_density: saved.guessed_density,
    corrections: saved.corrections,
    marks: saved.marks,
    has_changed: saved.has_changed,
    heaviest_past_kg: saved.heaviest_past_kg,
  }
}

// What was on the truck at its last believable reading wasn't saved. So unless the scales have yet
// to show any wood, all the logs count as weighed.
fn LoadV1.standing(self) -> Standing {
  if @has_changed and @marks.all(mark => mark.sure_cm3.all(cm3 => cm3 == 0)) {
    return Standing { cm3: 0, kg: 0, density: @density }
  }

  cm3 = @volume_cm3()
  unnamed = LoadWood(none, @guessed_density)
  estimate_kg = @weights.total_kg - @empty_weights.total_kg

  // The estimate may come from a doubtful reading, but the density never does.
  is_believable = unnamed.density_at(cm3, estimate_kg, wood.lightest_density) == @density
  kg = if is_believable { estimate_kg } else { unnamed.weight_at(cm3, @density) }
  Standing { cm3, kg, density: @density }
}

const max_bundle_cm3 = 10_000_000_000

fn LoadV1.volume_cm3(self) -> Int {
  claim 0 <= result <= 8 * 500 * max_bundle_cm3

  var cm3 = 0
  for i, stack in @stacks {
    invariant 0 <= cm3 <= i * 500 * max_bundle_cm3

    for j, bundle in stack {
      invariant 0 <= cm3 <= (i * 500 + j) * max_bundle_cm3

      if @piles.first_where(pile => pile.name == bundle.pile) is some(pile) {
        cm3 += bundle.logs * pile.log_cm3()
      }
    }
  }

  cm3
}
