// Which changes may be proposed. The claims on the advice are stated in these terms. None of this
// is built, and it calls nothing in the planner, so that a slip there can't change it too.
import ./load { Bundle, Change, Load }
import ./route { Limits }
import ./weights { Weights }
import ./wood { Facing }

// The pile's count has these logs, one grab holds them, and they suit their bunk. The truck stays
// within its limits, and no group is lifted or made too light, even if they turn out heavy.
pub spec fn may_add(load: Load, limits: Limits, bundle: Bundle) -> Bool {
  opaque

  load.can_make(:add(bundle))
    and drawn_from(load, bundle.pile) + bundle.logs <= load.pile(bundle.pile).logs
    and bundle.logs <= load.pile(bundle.pile).logs_per_grab
    and suits_its_bunks(load, :add(bundle))
    and limits.hold(load.predict(:add(bundle), load.density_of(:add(bundle))))
    and spares_each_group(load, load.predict(:add(bundle), load.density_of(:add(bundle))))
    and limits.hold(load.predict(:add(bundle), load.cautious_density(:add(bundle))))
    and spares_each_group(load, load.predict(:add(bundle), load.cautious_density(:add(bundle))))
}

pub spec fn drawn_from(load: Load, pile: Str) -> Int {
  load.tally.stacks.sum(stack => stack.sum(bundle => if bundle.pile == pile {
    Int(bundle.logs)
  } else {
    0
  }))
}

// Not one more log may be added, from any pile, in any bunk, either way round.
pub spec fn is_full(load: Load, limits: Limits) -> Bool {
  every bundle: Bundle {
    if bundle.logs == 1 { not may_add(load, limits, bundle) }
  }
}

// The same bundle with one more log may not be added.
pub spec fn is_largest(load: Load, limits: Limits, bundle: Bundle) -> Bool {
  bundle.logs == 100 or not may_add(load, limits, Bundle { ..bundle, logs: bundle.logs + 1 })
}

// The logs are there, and suit any bunk that they go to. Moving them lessens the overload. It
// lifts no group, makes none too light and causes no other overload, even if they turn out heavy.
pub spec fn may_correct(load: Load, limits: Limits, change: Change) -> Bool {
  opaque

  change is not :add(_)
    and load.can_make(change)
    and suits_its_bunks(load, change)
    and limits.overload_kg(load.predict(change, load.density_of(change)))
      < limits.overload_kg(load.tally.weights)
    and limits.hold_what_rises(load.tally.weights, load.predict(change, load.density_of(change)))
    and spares_each_group(load, load.predict(change, load.density_of(change)))
    and limits.hold_what_rises(
      load.tally.weights,
      load.predict(change, load.cautious_density(change)),
    )
    and spares_each_group(load, load.predict(change, load.heavy_density(change)))
}

// No group is off the ground, or has been lowered to below its least weight.
spec fn spares_each_group(load: Load, after: Weights) -> Bool {
  load.truck.allows_what_falls(load.tally.weights, after) and every kg in after.axles_kg { kg > 0 }
}

// Any logs that are put down have a length that their bunk takes, and fit it at both ends.
pub spec fn suits_its_bunks(load: Load, change: Change) -> Bool {
  bundle = load.placed_by(change) else return true
  bunk = load.bunk(bundle.bunk)
  bunk.min_log_mm <= load.pile(bundle.pile).length_mm <= bunk.max_log_mm
    and taken_after_mm2(load, change, bundle, :front) <= bunk.width_mm * bunk.height_mm
    and taken_after_mm2(load, change, bundle, :rear) <= bunk.width_mm * bunk.height_mm
}

// How much of one end of a bunk is taken once a change has put `placed` in it.
spec fn taken_after_mm2(load: Load, change: Change, placed: Bundle, end: Facing) -> Int {
  freed_mm2 = if load.lifted_by(change) is some(lifted) and lifted.bunk == placed.bunk {
    bundle_mm2(load, lifted, end)
  } else {
    0
  }

  stack = load.tally.stacks[load.bunk_index(placed.bunk)]
  stack_mm2(load, stack, end) - freed_mm2 + bundle_mm2(load, placed, end)
}

pub spec fn stack_mm2(load: Load, stack: [Bundle], end: Facing) -> Int {
  stack.sum(bundle => bundle_mm2(load, bundle, end))
}

// At each end, a log takes a square as wide as it is there.
pub spec fn bundle_mm2(load: Load, bundle: Bundle, end: Facing) -> Int {
  pile = load.piles.first_where(pile => pile.name == bundle.pile) else return 0
  width_mm = if bundle.thick_ends == end { pile.thick_end_mm } else { pile.thin_end_mm }
  bundle.logs * width_mm * width_mm
}
