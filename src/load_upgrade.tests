import ./load_steps { add, load_of, make, read_scales, take_back }
import ./samples { cylinders, spruce_sized }

// ## Loads that were saved before there were stays

fn Load.forget_stays(edit self) {
  @tally.marks = @tally.marks.map(mark => ScaleMark { ..mark, full_cm3: none, stays: [] })
}

test "an old load counts what's predicted from its next report on" {
  var load = load_of(samples.flatbed(), [cylinders()], 1_000)
  read_scales(edit load, [6_000, 5_000])
  if each(false, true) { read_scales(edit load, [9_000, 5_000]) }
  load.forget_stays()
  make(edit load, add("cylinders", 6, "bed"))
  read_scales(edit load, [6_000, 9_900])
  expect load.reading?.is_doubtful == true
}

test "an old load still notices a scale that missed the logs which were reported before" {
  var load = empty_semi()
  expect load.believes(4_500)
  make(edit load, add("cylinders", 1, "rear"))
  if each(false, true) { expect not load.believes(4_500) }
  load.forget_stays()
  if each(false, true) { make(edit load, add("spruce", 1, "front")) }
  expect not load.believes(4_550) and load.believes(4_551)
}

// ## Loads that were saved before there was a tally

// The empty tractor weighs 9,500 kg. A trailer of 90,000 kg is doubted.
test "an old load's heaviest reading may be its current one, unless that's doubtful" {
  (past_kg, current_kg) = (each(6_600, 6_900), each(6_700, 90_000))
  var load = empty_semi()
  make(edit load, add("cylinders", 2, "rear"))
  expect load.believes(past_kg) and load.believes(current_kg) == (current_kg == 6_700)

  saved = LoadV2 {
    truck: load.truck,
    piles: load.piles,
    stacks: load.tally.stacks,
    woods: load.tally.woods,
    weights: load.tally.weights,
    empty_weights: load.tally.empty_weights,
    reading: load.reading,
    revision: load.revision,
    guessed_density: load.guessed_density,
    marks: load.tally.marks,
    heaviest_past_kg: 9_500 + past_kg,
    checkpoint: load.checkpoint,
  }

  expect with_tally(saved) == load
}

// ## Loads that were saved before there were woods

// `load` has had one believable reading at most since its last change.
fn upgraded(load: Load) -> Load {
  with_tally(with_unnamed_wood(LoadV1 {
    truck: load.truck,
    piles: load.piles,
    stacks: load.tally.stacks,
    density: load.tally.woods[0].latest.density,
    weights: load.tally.weights,
    empty_weights: load.tally.empty_weights,
    reading: load.reading,
    revision: load.revision,
    guessed_density: load.guessed_density,
    corrections: load.tally.corrections,
    marks: load.tally.marks,
    has_changed: load.tally.has_changed,
    heaviest_past_kg: if load.reading?.is_doubtful == false { 0 } else { load.tally.heaviest_kg },
  }))
}

type SavedWhen = empty | unweighed | weighed | doubted | misreported

test "an old load reads as it did, and goes on with a new wood as a new load would" {
  when = each(SavedWhen.all)
  var load = empty_semi()
  read_scales(edit load, [5_000, 4_500, 4_500])
  if when is not :empty { make(edit load, add("cylinders", 10, "middle")) }
  if when is :weighed | :doubted | :misreported { read_scales(edit load, [5_280, 7_020, 8_700]) }
  if when is :doubted { read_scales(edit load, [5_280, 7_020, 90_000]) }
  if when is :misreported {
    expect make(edit load, add("oak", 1, "middle")) fails :unknown_pile
  }

  var old_load = upgraded(load)
  tally = Tally { ..old_load.tally, woods: load.tally.woods }
  expect Load { ..old_load, tally, checkpoint: load.checkpoint }
    == Load { ..load, may_lack_a_report: false }
  expect take_back(edit old_load) fails :nothing_to_retract
  expect old_load.mean_density() == load.mean_density()

  load.go_on_with_birch()
  old_load.go_on_with_birch()

  // After a doubtful reading, the wood's weight is worked back from its rounded density.
  rounding_kg = if when is :doubted { 10 } else { 0 }
  for i, known in load.tally.woods {
    expect (old_load.tally.woods[i].latest.kg - known.latest.kg).abs() <= rounding_kg
  }
}

fn Load.go_on_with_birch(edit self) {
  axles_kg: List<Kg> = if @is_empty() { [5_000, 4_200, 11_000] } else { [5_280, 6_700, 15_300] }
  @add_pile(spruce_sized("birch"), samples.woods())
  make(edit self, add("birch", 20, "rear"))
  read_scales(edit self, axles_kg)
  expect @reading?.is_doubtful == false
}
