// What a truck weighs, in whole kilograms.
import server/store

// `axles_kg` is in the order of the truck's groups.
pub type Weights { pub readonly axles_kg: List<Int>, pub readonly total_kg: Int }
  claim @axles_kg.sum() == @total_kg

pub Weights is store.Row
Weights is Equal

pub fn Weights.new(take axles_kg: List<Int>) -> Weights {
  claim result.axles_kg == axles_kg

  total_kg = axles_kg.sum()
  Weights { axles_kg, total_kg }
}

// Whether every group is still on the ground. Logs that overhang one support lighten the other.
pub fn Weights.is_grounded(self) -> Bool { @axles_kg.all(kg => kg > 0) }

// Adds `kg`, of which each group gets its share.
pub fn Weights.add(edit self, kg: Int, shares: [Int]) {
  proved require shares.size == @axles_kg.size and shares.sum() == kg
  claim @axles_kg.size == shares.size and @total_kg == old @total_kg + kg

  for i, share in shares {
    invariant @axles_kg.sum() == old @total_kg + shares[..i].sum()

    @axles_kg[i] += share
  }

  @total_kg += kg
}
