// The load sheet, which records that a truck was cleared to leave.
import json { Json }
import time { Date }
import server/store
import ./load { Bundle, Load }
import ./report { CubicMeters, WeightReport, cubic_meters, report_of }
import ./route { Route }
import ./truck { Truck }
import ./wood { Pile, Wood, Woods }
import ./wood_report { SheetWood }

// Other modules can't build or edit one, so each comes from `issue`.
pub type Sheet {
  pub readonly truck: Text,
  pub readonly roads: List<Text>,
  pub readonly days: List<Date>,
  pub readonly weights: WeightReport,
  pub readonly payload_kg: Int,
  pub readonly volume_m3: CubicMeters,
  pub readonly density_kg_m3: Int,
  pub readonly bundles: List<Bundle>,
  pub readonly piles: List<Pile>,
  pub readonly woods: List<SheetWood>? = none,  // None if no pile of the load named a wood.
  pub readonly weighed_at: Moment,
  pub readonly cleared_at: Moment,
  pub readonly cleared_by: Text,
}
  // No sheet shows a weight that's over the limit beside it.
  claim @weights.total_kg <= @weights.total_limit.kg
  claim every group in @weights.axle_groups { group.kg <= group.limit.kg }

  // The woods' weights add up to the payload, and none is under 0.
  claim if @woods is some(woods) {
    woods.sum(shown => shown.kg) == @payload_kg and every shown in woods { shown.kg >= 0 }
  }

pub Sheet is Json
pub Sheet is store.Row
Sheet is Equal

pub type NotCleared =
  | trip_over
  | empty
  | not_weighed
  | doubtful_reading
  | overloaded
  | too_light
  | no_payload

pub fn issue(load: Load, route: Route, now: Moment, cleared_by: Str, saved: Woods) -> Sheet {
  claim succeeds
    == (not route.is_over(now)
      and not load.is_empty()
      and load.reading is some(reading)
      and not reading.is_doubtful
      and route.allows(load.truck, load.tally.weights)
      and load.truck.has_no_light_group(load.tally.weights)
      and load.tally.weights.total_kg > load.tally.empty_weights.total_kg)
  claim if succeeds { result.is_from_reading_of(load) and result.weights.adds_up() }
  claim if succeeds { result.weights.shows(load.truck, load.tally.weights) }

  // This isn't claimed of the type, because sheets with no payload were once issued, and are kept.
  claim if succeeds {
    result.payload_kg > 0
      and result.payload_kg == result.weights.total_kg - load.tally.empty_weights.total_kg
  }

  // No sheet shows a group that's under its least weight.
  claim if succeeds {
    every i, group in load.truck.axle_groups {
      not group.is_light_at(result.weights.axle_groups[i].kg)
    }
  }

  // The roads, days and limits on the sheet are those that the load was held to.
  claim if succeeds { result.is_for(load.truck, route) }
  claim if succeeds { result.weights.has_strictest_limits(load.truck, route) }
  claim if succeeds { result.cleared_at == now and result.cleared_by == cleared_by }

  if route.is_over(now) { fail NotCleared.trip_over }
  if load.is_empty() { fail NotCleared.empty }
  reading = load.reading else fail NotCleared.not_weighed
  if reading.is_doubtful { fail NotCleared.doubtful_reading }

  limits = route.limits_for(load.truck)
  if not limits.hold(load.tally.weights) { fail NotCleared.overloaded }
  if load.truck.find_light_group(load.tally.weights) is not none { fail NotCleared.too_light }

  payload_kg = load.tally.weights.total_kg - load.tally.empty_weights.total_kg
  if payload_kg <= 0 { fail NotCleared.no_payload }

  bundles = load.bundles()
  Sheet {
    truck: load.truck.name,
    roads: route.roads.map(road => Text(road.name)),
    days: route.days,
    weights: report_of(load.truck, load.tally.weights, limits),
    payload_kg,
    volume_m3: cubic_meters(load.volume_cm3()),
    density_kg_m3: load.mean_density(),
    bundles,
    piles: load.piles.filter(pile => bundles.any(bundle => bundle.pile == pile.name)),
    woods: wood_report.for_sheet(load, saved, payload_kg),
    weighed_at: reading.at,
    cleared_at: now,
    cleared_by,
  }
}

// Whether this shows the load's bundles, and what the scales read after the last change to them.
pub fn Sheet.is_from_reading_of(self, load: Load) -> Bool {
  load.reading is some(reading)
    and not reading.is_doubtful
    and @weighed_at == reading.at
    and @weights.axle_groups.map(group => group.kg) == reading.axles_kg
    and @bundles == load.bundles()
}

// Whether this names the truck and the route's roads and days, and shows their limits.
pub fn Sheet.is_for(self, truck: Truck, route: Route) -> Bool {
  limits = route.limits_for(truck)
  @truck == truck.name
    and @roads == route.roads.map(road => Text(road.name))
    and @days == route.days
    and @weights.total_limit == limits.total
    and @weights.axle_groups.map(group => group.limit) == limits.axles
}

// Whether issuing this turns the saved wood with this id from `before` into `after`.
pub fn Sheet.changes_wood(self, id: Str, before: Wood, after: Wood) -> Bool {
  @woods is some(woods) and woods.any(shown => {
    report = shown.report.value
    report.wood_id == id and report.remembered_in(before) == after
  })
}
