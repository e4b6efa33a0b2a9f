// What the loader should do next.
import ./load { Change, Load }
import ./planner
import ./proposal { is_full, is_largest, may_add, may_correct }
import ./route { Route }
import ./truck { AxleGroup }

pub type Advice =
  | weigh              // Nothing has been read since the last change.
  | report_then_weigh  // Nor since a refused report or a retraction, whose logs may have moved.
  | check_scales       // The last reading is doubtful.
  | make(Change)
  | stop                  // The load is legal, and nothing more fits.
  | stuck                 // It's overloaded, and no one change helps.
  | too_light(AxleGroup)  // It isn't overloaded, but this group is under its least weight.
  | change_trip           // The trip's days have passed, so other seasons may apply.

pub fn advise(load: Load, route: Route, now: Moment) -> Advice {
  // Any other advice rests on a believable reading since the last change.
  claim (result is :change_trip) == route.is_over(now)
  claim (result is :weigh | :report_then_weigh) == (not route.is_over(now) and load.reading is none)
  claim if result is :weigh | :report_then_weigh {
    (result is :report_then_weigh) == load.may_lack_a_report
  }

  claim (result is :check_scales) == (not route.is_over(now) and load.reading?.is_doubtful == true)

  // A legal truck is told to add, and to stop only when not one more log may go on.
  claim if result is :make(:add(_)) | :stop { route.allows(load.truck, load.tally.weights) }
  claim if result is :stop { is_full(load, route.limits_for(load.truck)) }
  claim if result is :make(:add(bundle)) {
    may_add(load, route.limits_for(load.truck), bundle)
      and is_largest(load, route.limits_for(load.truck), bundle)
  }

  // An overloaded one is told to correct that, and is stuck only when no move may be made.
  claim if result is :make(:shift(_) | :remove(_)) | :stuck {
    not route.allows(load.truck, load.tally.weights)
  }

  claim if result is :stuck {
    every change: Change { not may_correct(load, route.limits_for(load.truck), change) }
  }

  claim if result is :make(change) and change is not :add(_) {
    may_correct(load, route.limits_for(load.truck), change)
  }

  // Whatever may be proposed, it can be reported, and isn't predicted to tip or overload the truck.
  claim if result is :make(change) { load.refusal(change) is none }
  claim if result is :make(change) { load.predict(change, load.density_of(change)).is_grounded() }
  claim if result is :make(:add(bundle)) {
    route.allows(load.truck, load.predict(:add(bundle), load.density_of(:add(bundle))))
      and route.allows(load.truck, load.predict(:add(bundle), load.cautious_density(:add(bundle))))
  }

  claim if result is :make(change) {
    route.allows_what_rises(
      load.truck,
      load.tally.weights,
      load.predict(change, load.density_of(change)),
    )
  }

  claim if result is :make(change) and change is not :add(_) {
    planner.eases(
      route.limits_for(load.truck),
      load.tally.weights,
      load.predict(change, load.density_of(change)),
    )
  }

  // Nor would it tip the truck if its logs turned out heavy.
  claim if result is :make(:add(bundle)) {
    load.predict(:add(bundle), load.cautious_density(:add(bundle))).is_grounded()
  }

  claim if result is :make(change) and change is not :add(_) {
    load.predict(change, (load.density_of(change) * 110).ceil_div(100)).is_grounded()
  }

  // No advice lowers a group to below its least weight, with the same allowance for heavy logs, and
  // a truck that has such a group isn't told to add or that it's ready.
  claim if result is :make(change) {
    load.truck.allows_what_falls(load.tally.weights, load.predict(change, load.density_of(change)))
  }

  claim if result is :make(:add(bundle)) {
    load.truck.has_no_light_group(load.predict(:add(bundle), load.cautious_density(:add(bundle))))
  }

  claim if result is :make(change) and change is not :add(_) {
    load.truck.allows_what_falls(
      load.tally.weights,
      load.predict(change, (load.density_of(change) * 110).ceil_div(100)),
    )
  }

  claim if result is :make(:add(_)) | :stop { load.truck.has_no_light_group(load.tally.weights) }

  // It's told of the frontmost one, unless it's also overloaded.
  claim if result is :too_light(group) {
    route.allows(load.truck, load.tally.weights) and any at, light in load.truck.axle_groups {
      light == group and load.truck.is_first_light_group(load.tally.weights, at)
    }
  }

  if route.is_over(now) { return :change_trip }
  reading = load.reading
    else return if load.may_lack_a_report { :report_then_weigh } else { :weigh }
  if reading.is_doubtful { return :check_scales }

  limits = route.limits_for(load.truck)
  if not limits.hold(load.tally.weights) {
    return :make(planner.best_correction(load, limits) else return :stuck)
  }

  if load.truck.find_light_group(load.tally.weights) is some(at) {
    return :too_light(load.truck.axle_groups[at])
  }

  bundle = planner.next_addition(load, limits) else return :stop
  :make(:add(bundle))
}
