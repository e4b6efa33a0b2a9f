// What the loader should do next.
import ./load { Change, Load }
import ./planner
import ./proposal { may_add, may_correct }
import ./route { Route }

pub type Advice =
  | weigh         // Nothing has been read since the last change.
  | check_scales  // The last reading is doubtful.
  | make(Change)
  | stop         // The load is legal, and nothing more fits.
  | stuck        // It's overloaded, and no one change helps.
  | change_trip  // The trip's days have passed, so other seasons may apply.

pub fn advise(load: Load, route: Route, now: Moment) -> Advice {
  claim if result is :make(change) { load.reading is not none and load.can_make(change) }
  claim if result is :make(:add(bundle)) { may_add(load, route.limits_for(load.truck), bundle) }
  claim if result is :make(change) and change is not :add(_) {
    may_correct(load, route.limits_for(load.truck), change)
  }

  claim if result is :make(:add(bundle)) {
    route.allows(load.truck, load.predict(:add(bundle), load.density))
  }

  claim if result is :make(change) {
    route.allows_what_rises(load.truck, load.weights, load.predict(change, load.density))
  }

  claim if result is :make(change) and change is not :add(_) {
    planner.eases(route.limits_for(load.truck), load.weights, load.predict(change, load.density))
  }

  claim if result is :stop {
    load.reading is not none and route.allows(load.truck, load.weights)
  }

  if route.is_over(now) { return :change_trip }
  reading = load.reading else return :weigh
  if reading.is_doubtful { return :check_scales }

  limits = route.limits_for(load.truck)
  if not limits.hold(load.weights) {
    return :make(planner.best_correction(load, limits) else return :stuck)
  }

  bundle = planner.next_addition(load, limits) else return :stop
  :make(:add(bundle))
}
