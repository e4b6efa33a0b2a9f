// The reasons for doubting a reading.
part of load

// What fuel, mud, snow and the scale itself may add to a group, or take from it.
const slack_kg = 1_500

// Whether the whole truck is lighter than its woods could make it. With enough groups, a shortfall
// could be within the tolerance of each.
fn Load.is_lighter_than_its_woods(self, measured: Weights, saved: Woods) -> Bool {
  least_wood_kg = @milligrams_at(known => known.least_density(saved)) / cm3_per_m3
  not @is_empty() and measured.total_kg < @empty_weights.total_kg + least_wood_kg - slack_kg
}

// How much lighter the same logs may be when they're weighed again.
const max_drop_kg = 500

fn Load.has_dropped(self, measured: Weights) -> Bool {
  not @is_empty() and measured.total_kg < @heaviest_kg() - max_drop_kg
}

// Logs differ, and don't lie just where they should, so this much may be on the wrong group.
fn misplaced(wood: Int) -> Int { wood / 5 }

// Whether each group weighs roughly what it would with its woods at these densities.
fn Load.explains(self, measured: Weights, woods: [LoadWood]) -> Bool {
  // An empty truck is compared with its listed weights, so that errors can't build up.
  empty = if @is_empty() { listed_empty_weights(@truck) } else { @empty_weights }
  var expected = copy empty
  for bundle in @bundles() {
    density = woods[@wood_index(bundle.pile)].latest.density
    @add_weight(edit expected, bundle, @weight_of(bundle, density))
  }

  tolerance_kg = slack_kg + misplaced(expected.total_kg - empty.total_kg)
  for i, kg in measured.axles_kg {
    if (kg - expected.axles_kg[i]).abs() > tolerance_kg { return false }
  }

  true
}

// A group is sure of its share of each bundle's volume, less what may be misplaced.
fn Load.weighings_of(self, measured: Weights) -> List<Weighing> {
  no_wood = List.filled(@woods.size, 0)
  var weighings =
    measured.axles_kg.map(kg => Weighing { kg, woods_cm3: no_wood, shares_cm3: no_wood })
  for bundle in @bundles() {
    (cm3, wood_index) = (@volume_of(bundle), @wood_index(bundle.pile))
    for i, share in @shares_of(bundle, cm3) {
      weighings[i].woods_cm3[wood_index] += share.sign() * max(share.abs() - misplaced(cm3), 0)
      weighings[i].shares_cm3[wood_index] += share
    }
  }

  weighings
}

fn Load.densities(self, saved: Woods) -> List<WoodDensities> {
  @woods.map(known => {
    WoodDensities { least: known.least_density(saved), estimate: known.latest.density }
  })
}

fn Load.has_stuck_scale(self, next: [Weighing], saved: Woods) -> Bool {
  densities = @densities(saved)
  any i, mark in @marks { mark.contradicts(next[i], densities) }
}
