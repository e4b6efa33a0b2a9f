// A truck's weights beside their limits, as they're shown to people.
import json { Json }
import ./route { Limit, Limits, Route }
import ./truck { Truck }
import ./weights { Weights }

pub data GroupReport is Json { name: Text, kg: Int, limit: Limit }
pub data WeightReport is Json { total_kg: Int, total_limit: Limit, axle_groups: List<GroupReport> }

pub spec fn WeightReport.adds_up(self) -> Bool {
  @axle_groups.map(group => group.kg).sum() == @total_kg
}

// Whether this has these weights, each under its own group's name.
pub spec fn WeightReport.shows(self, truck: Truck, weights: Weights) -> Bool {
  @total_kg == weights.total_kg
    and @axle_groups.map(group => group.kg) == weights.axles_kg
    and @axle_groups.size == truck.axle_groups.size
    and every i, group in @axle_groups { group.name == truck.axle_groups[i].name }
}

// Whether the limit beside each weight is the most that this truck may have there on this route.
pub spec fn WeightReport.has_strictest_limits(self, truck: Truck, route: Route) -> Bool {
  route.caps_total_at(truck, @total_limit.kg)
    and @axle_groups.size == truck.axle_groups.size
    and every i, group in @axle_groups { route.caps_group_at(truck.axle_groups[i], group.limit.kg) }
}

// The next three read only what's shown, as a loader does.
pub spec fn WeightReport.is_within_limits(self) -> Bool {
  @total_kg <= @total_limit.kg and every group in @axle_groups { group.kg <= group.limit.kg }
}

// Each group's excess and the total's, added up.
pub spec fn WeightReport.overload_kg(self) -> Int {
  max(@total_kg - @total_limit.kg, 0) + @axle_groups.sum(group => max(group.kg - group.limit.kg, 0))
}

// Whether each weight that's over its limit was at least as high `before`.
pub spec fn WeightReport.adds_no_overload_to(self, before: WeightReport) -> Bool {
  @total_kg <= max(@total_limit.kg, before.total_kg)
    and @axle_groups.size == before.axle_groups.size
    and every i, group in @axle_groups { group.kg <= max(group.limit.kg, before.axle_groups[i].kg) }
}

pub fn report_of(truck: Truck, weights: Weights, limits: Limits) -> WeightReport {
  require weights.axles_kg.size == truck.axle_groups.size
  require limits.axles.size == truck.axle_groups.size
  claim result.shows(truck, weights) and result.adds_up()
  claim result.axle_groups.map(group => group.limit) == limits.axles
  claim result.total_limit == limits.total
  claim result.overload_kg() == limits.overload_kg(weights)

  axle_groups = List.filled_by(truck.axle_groups.size, i => {
    GroupReport { name: truck.axle_groups[i].name, kg: weights.axles_kg[i], limit: limits.axles[i] }
  })

  WeightReport { total_kg: weights.total_kg, total_limit: limits.total, axle_groups }
}

// A volume to the liter.
pub type CubicMeters = Decimal(3)

pub fn cubic_meters(cm3: Int) -> CubicMeters { CubicMeters.units((cm3 + 500) / 1_000) }
