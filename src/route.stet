// The limits that a truck has to meet on a trip.
import json { Json }
import time { Date }
import ./road { Gauge, Road }
import ./truck { AxleGroup, Truck }
import ./units { Kg }
import ./weights { Weights }

// The days on which the truck may be on the road, by the local calendar.
pub type Days = List<Date> where 1 <= it.size <= 14, "must have 1 to 14 days"

pub data Route { roads: List<Road>, days: Days }

pub data Limit is Json { kg: Kg, set_by: Text }

// `axles` is in the order of the truck's groups.
pub data Limits { axles: List<Limit>, total: Limit }

// Whether a truck with these weights is within its own ratings, and may use every road on every
// day. This is what the claims mean by a legal weight. It doesn't depend on finding a strictest
// limit.
pub spec fn Route.allows(self, truck: Truck, weights: Weights) -> Bool {
  weights.axles_kg.size == truck.axle_groups.size
    and @allows_total(truck, weights.total_kg)
    and every i in 0..weights.axles_kg.size {
      @allows_group(truck.axle_groups[i], weights.axles_kg[i])
    }
}

// Whether each weight that goes up from `before` to `after` ends as a legal one.
pub spec fn Route.allows_what_rises(self, truck: Truck, before: Weights, after: Weights) -> Bool {
  before.axles_kg.size == truck.axle_groups.size
    and after.axles_kg.size == truck.axle_groups.size
    and (after.total_kg <= before.total_kg or @allows_total(truck, after.total_kg))
    and every i in 0..truck.axle_groups.size {
      after.axles_kg[i] <= before.axles_kg[i]
        or @allows_group(truck.axle_groups[i], after.axles_kg[i])
    }
}

// Whether this is the most that the whole truck may weigh.
pub spec fn Route.caps_total_at(self, truck: Truck, kg: Int) -> Bool {
  @allows_total(truck, kg) and not @allows_total(truck, kg + 1)
}

// Whether this is the most that an axle group may weigh.
pub spec fn Route.caps_group_at(self, group: AxleGroup, kg: Int) -> Bool {
  @allows_group(group, kg) and not @allows_group(group, kg + 1)
}

spec fn Route.allows_total(self, truck: Truck, kg: Int) -> Bool {
  kg <= truck.max_total_kg and @admits(:total, kg)
}

spec fn Route.allows_group(self, group: AxleGroup, kg: Int) -> Bool {
  kg <= group.max_kg and @admits(:axles(group.kind), kg)
}

spec fn Route.admits(self, gauge: Gauge, kg: Int) -> Bool {
  every road in @roads {
    every day in @days { road.admits(day, gauge, kg) }
  }
}

pub fn Route.limits_for(self, truck: Truck) -> Limits {
  claim result.axles.size == truck.axle_groups.size
  claim @caps_total_at(truck, result.total.kg)
  claim every i, group in truck.axle_groups { @caps_group_at(group, result.axles[i].kg) }
  claim every weights: Weights { result.hold(weights) == @allows(truck, weights) }
  claim every before: Weights {
    every after: Weights {
      result.hold_what_rises(before, after) == @allows_what_rises(truck, before, after)
    }
  }

  Limits {
    axles: truck.axle_groups.map(group => @strictest(:axles(group.kind), group.max_kg)),
    total: @strictest(:total, truck.max_total_kg),
  }
}

pub fn Limits.hold(self, weights: Weights) -> Bool {
  weights.axles_kg.size == @axles.size
    and weights.total_kg <= @total.kg
    and every i in 0..@axles.size { weights.axles_kg[i] <= @axles[i].kg }
}

// How far these weights are over the limits, with each group's excess and the total's added up.
pub spec fn Limits.overload_kg(self, weights: Weights) -> Int {
  max(weights.total_kg - @total.kg, 0)
    + range_list(0, @axles.size).sum(i => max((weights.axles_kg.get(i) else 0) - @axles[i].kg, 0))
}

pub fn Limits.excess_kg(self, weights: Weights) -> Int {
  claim result == @overload_kg(weights)

  var excess_kg = max(weights.total_kg - @total.kg, 0)
  for i, limit in @axles { excess_kg += max(weights.axles_kg[i] - limit.kg, 0) }
  excess_kg
}

// Whether each weight that goes up from `before` to `after` ends within its limit.
pub fn Limits.hold_what_rises(self, before: Weights, after: Weights) -> Bool {
  before.axles_kg.size == @axles.size
    and after.axles_kg.size == @axles.size
    and after.total_kg <= max(before.total_kg, @total.kg)
    and every i in 0..@axles.size { after.axles_kg[i] <= max(before.axles_kg[i], @axles[i].kg) }
}

fn Route.strictest(self, gauge: Gauge, rated_kg: Kg) -> Limit {
  claim every kg: Int { (kg <= result.kg) == (kg <= rated_kg and @admits(gauge, kg)) }

  posted = @roads.map(road => limit_during(road, @days, gauge)).min_by(limit => limit.kg)
  if posted is some(limit) and limit.kg < rated_kg { return limit }
  Limit { kg: rated_kg, set_by: "the truck's rating" }
}

fn limit_during(road: Road, days: Days, gauge: Gauge) -> Limit {
  claim every kg: Int {
    (kg <= result.kg) == every day in days { road.admits(day, gauge, kg) }
  }

  days.map(day => limit_on(road, day, gauge)).min_by(limit => limit.kg)
    else panic("a trip has a day")
}

fn limit_on(road: Road, day: Date, gauge: Gauge) -> Limit {
  claim every kg: Int { (kg <= result.kg) == road.admits(day, gauge, kg) }

  in_force = road.seasons.filter(season => season.covers(day))
  season = in_force.min_by(season => season.limits.kg_for(gauge))
    else return Limit { kg: road.limits.kg_for(gauge), set_by: road.name }

  Limit { kg: season.limits.kg_for(gauge), set_by: "{road.name} ({season.name})" }
}

// The service doesn't know the fleet's time zone, so a day is over once it has ended everywhere.
pub fn Route.is_over(self, now: Moment) -> Bool {
  // That's at noon UTC on the next day. The calendar stops with the year 9999.
  claim if time.date(now - 12h).year < 9999 {
    result == every day in @days { now >= day.start_of_day() + 36h }
  }

  @days.all(day => day < time.date(now - 12h))
}
