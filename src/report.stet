// A truck's weights beside their limits, as they're shown to people.
import json { Json }
import ./route { Limit, Limits }
import ./truck { Truck }
import ./weights { Weights }

pub data GroupReport is Json { name: Text, kg: Int, limit: Limit }
pub data WeightReport is Json { total_kg: Int, total_limit: Limit, axle_groups: List<GroupReport> }

pub spec fn WeightReport.adds_up(self) -> Bool {
  @axle_groups.map(group => group.kg).sum() == @total_kg
}

pub fn report_of(truck: Truck, weights: Weights, limits: Limits) -> WeightReport {
  require weights.axles_kg.size == truck.axle_groups.size
  require limits.axles.size == truck.axle_groups.size
  claim result.axle_groups.map(group => group.kg) == weights.axles_kg
  claim result.adds_up()
  claim result.axle_groups.map(group => group.limit) == limits.axles
  claim result.total_kg == weights.total_kg and result.total_limit == limits.total

  axle_groups = List.filled_by(truck.axle_groups.size, i => {
    GroupReport { name: truck.axle_groups[i].name, kg: weights.axles_kg[i], limit: limits.axles[i] }
  })

  WeightReport { total_kg: weights.total_kg, total_limit: limits.total, axle_groups }
}

// A volume to the liter.
pub type CubicMeters = Decimal(3)

pub fn cubic_meters(cm3: Int) -> CubicMeters { CubicMeters.units((cm3 + 500) / 1_000) }
