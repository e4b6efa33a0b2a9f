// What the truck would weigh after a change, and the margin for logs that turn out heavy.
part of load

// The estimated density of the logs that a change handles, which is that of their own wood.
pub fn Load.density_of(self, change: Change) -> Density {
  claim (@placed_by(change) else @lifted_by(change)) is some(bundle) and any known in @tally.woods {
    known.id == @pile(bundle.pile).wood_id and known.latest.density == result
  }

  index = match change {
    :add(bundle) => @wood_index(bundle.pile)
    :shift(Shift { from, .. }) | :remove(Removal { from, .. }) =>
      @wood_index(@top_bundle(from).pile)
  }

  @tally.woods[index].latest.density
}

// What the truck would weigh after a change, if the logs that are handled have this density.
pub fn Load.predict(self, change: Change, density: Int) -> Weights {
  claim result.axles_kg.size == @truck.axle_groups.size
  claim result.total_kg
    == @tally.weights.total_kg
      + (if @placed_by(change) is some(bundle) { @weight_of(bundle, density) } else { 0 })
      - (if @lifted_by(change) is some(bundle) { @weight_of(bundle, density) } else { 0 })

  var weights = copy @tally.weights
  if @lifted_by(change) is some(bundle) {
    @add_weight(edit weights, bundle, -@weight_of(bundle, density))
  }

  if @placed_by(change) is some(bundle) {
    @add_weight(edit weights, bundle, @weight_of(bundle, density))
  }

  weights
}

// A density that a change's logs are unlikely to exceed. The margin grows with each correction, or
// a log that's heavier than it looks could be put on and taken off for ever.
pub fn Load.cautious_density(self, change: Change) -> Int {
  claim result * 100 >= @density_of(change) * 110
  claim (result - 1) * 100
    < @density_of(change) * min(110 + 20 * @tally.corrections, 1_110)
    <= result * 100

  margin_percent = 10 + 20 * min(@tally.corrections, 50)
  (@density_of(change) * (100 + margin_percent)).ceil_div(100)
}

// The margin without its growth. A correction is tested for tipping at this density, since logs at
// the grown one could outweigh the group that they're taken off, and then none could be unloaded.
pub fn Load.heavy_density(self, change: Change) -> Int { (@density_of(change) * 110).ceil_div(100) }

pub fn Load.weight_of(self, bundle: Bundle, density: Int) -> Int {
  @pile(bundle.pile).weight_kg(bundle.logs, density)
}

// Adds `kg` at the bundle's center of mass.
fn Load.add_weight(self, edit weights: Weights, bundle: Bundle, kg: Int) {
  proved require weights.axles_kg.size == @truck.axle_groups.size
  claim weights.axles_kg.size == @truck.axle_groups.size
  claim weights.total_kg == old weights.total_kg + kg

  weights.add(kg, @shares_of(bundle, kg))
}

// How the axle groups share a bundle's weight, or its volume.
fn Load.shares_of(self, bundle: Bundle, amount: Int) -> List<Int> {
  claim result.size == @truck.axle_groups.size and result.sum() == amount

  @truck.shares(@bunk(bundle.bunk), @pile(bundle.pile).offset_mm(bundle.thick_ends), amount)
}
