// Takes back a report that was wrong, along with all that the readings since have made of it.
part of load

// All that a report or a reading can change, apart from the reading itself and the revision.
data Checkpoint {
  stacks: List<List<Bundle>>,
  woods: List<LoadWood>,
  weights: Weights,
  empty_weights: Weights,
  corrections: Int,
  marks: List<ScaleMark>,
  has_changed: Bool,
  heaviest_kg: Int,
}

fn Load.as_checkpoint(self) -> Checkpoint {
  Checkpoint {
    stacks: @stacks,
    woods: @woods,
    weights: @weights,
    empty_weights: @empty_weights,
    corrections: @corrections,
    marks: @marks,
    has_changed: @has_changed,
    heaviest_kg: @heaviest_kg(),
  }
}

// Puts the load back as it was before its latest accepted report, but keeps the piles that have
// been entered since. No reading comes back, since logs may have moved.
pub fn Load.retract(edit self, revision: Int) {
  if revision != @revision { fail Refusal.stale_revision }
  before = @checkpoint else fail Refusal.nothing_to_retract

  named_since = @woods[before.woods.size..].map(known => LoadWood(known.id, known.first_density))
  self = Load {
    truck: @truck,
    piles: @piles,
    stacks: before.stacks,
    woods: before.woods + named_since,
    weights: before.weights,
    empty_weights: before.empty_weights,
    reading: none,
    revision: @revision + 1,
    guessed_density: @guessed_density,
    corrections: before.corrections,
    marks: before.marks,
    has_changed: before.has_changed,
    heaviest_past_kg: before.heaviest_kg,
    checkpoint: none,
  }
}
