// What a loader is sent about an open load: its estimated weights, and what to do next.
import format { Flat }
import json { Json }
import ./advice { Advice }
import ./load { Bundle, Change, Load }
import ./report { CubicMeters, WeightReport, cubic_meters, report_of }
import ./route { Route }
import ./wood { Pile, Woods }
import ./wood_report { WoodReport }

pub type Action =
  | weigh
  | check_scales
  | add
  | shift
  | remove
  | stop
  | stuck
  | too_light
  | change_trip

// `change` can be sent back as it is once it has been made, and `predicted` is its expected result.
pub data NextStep is Json {
  action: Action,
  say: Text,
  change: Change? = none,
  predicted: WeightReport? = none,
}

pub spec fn NextStep.gives(self, next: Advice) -> Bool {
  is_same_step = match next {
    :make(change) => @change == change and match change {
      :add(_) => @action is :add
      :shift(_) => @action is :shift
      :remove(_) => @action is :remove
    }
    :weigh | :report_then_weigh => @change is none and @action is :weigh
    :check_scales => @change is none and @action is :check_scales
    :stop => @change is none and @action is :stop
    :stuck => @change is none and @action is :stuck
    :too_light(_) => @change is none and @action is :too_light
    :change_trip => @change is none and @action is :change_trip
  }

  is_same_step and @say == sentence_for(next)
}

pub data PileReport is Json { pile: Flat<Pile>, logs_left: Int }

pub data Guidance is Json {
  revision: Int,
  next: NextStep,
  estimate: WeightReport,
  density_kg_m3: Int,
  volume_m3: CubicMeters,
  bundles: List<Bundle>,
  piles: List<PileReport>,
  woods: List<WoodReport>?,
}

pub fn guidance_for(load: Load, route: Route, now: Moment, saved: Woods) -> Guidance {
  // The estimate is the load's, beside the route's limits.
  claim result.revision == load.revision
  claim result.estimate.shows(load.truck, load.tally.weights) and result.estimate.adds_up()
  claim result.estimate.has_strictest_limits(load.truck, route)

  // The action, the words and the change all give the same advice.
  claim result.next.gives(advice.advise(load, route, now))

  // A change comes with its own prediction, beside the same limits.
  claim (result.next.predicted is none) == (result.next.change is none)
  claim if result.next.change is some(change) and result.next.predicted is some(predicted) {
    predicted.shows(load.truck, load.predict(change, load.density_of(change)))
      and predicted.adds_up()
      and predicted.has_strictest_limits(load.truck, route)
  }

  claim if result.next.change is some(:add(bundle)) {
    route.allows(load.truck, load.predict(:add(bundle), load.density_of(:add(bundle))))
  }

  // So going by the reply alone, an addition or a stop leaves no overload, and a shift or a removal
  // lessens one without causing another.
  claim if result.next.action is :add {
    result.next.predicted is some(predicted) and predicted.is_within_limits()
  }

  claim if result.next.action is :stop { result.estimate.is_within_limits() }
  claim if result.next.action is :shift | :remove {
    result.next.predicted is some(predicted)
      and predicted.overload_kg() < result.estimate.overload_kg()
      and predicted.adds_no_overload_to(result.estimate)
  }

  // No change is predicted to lift an axle group off the ground.
  claim if result.next.predicted is some(predicted) {
    every group in predicted.axle_groups { group.kg > 0 }
  }

  limits = route.limits_for(load.truck)
  next = advice.advise(load, route, now)
  change: Change? = if next is :make(change) { change } else { none }
  predicted =
    change.map(made => report_of(load.truck, load.predict(made, load.density_of(made)), limits))
  Guidance {
    revision: load.revision,
    next: NextStep { action: action_of(next), say: sentence_for(next), change, predicted },
    estimate: report_of(load.truck, load.tally.weights, limits),
    density_kg_m3: load.mean_density(),
    volume_m3: cubic_meters(load.volume_cm3()),
    bundles: load.bundles(),
    piles: load.piles.map(pile => PileReport { pile: Flat(pile), logs_left: load.logs_left(pile) }),
    woods: wood_report.reports_of(load, saved),
  }
}

table action_of(next: Advice) -> Action {
  :weigh             => :weigh
  :report_then_weigh => :weigh
  :check_scales      => :check_scales
  :make(:add(_))     => :add
  :make(:shift(_))   => :shift
  :make(:remove(_))  => :remove
  :stop              => :stop
  :stuck             => :stuck
  :too_light(_)      => :too_light
  :change_trip       => :change_trip
}

fn sentence_for(next: Advice) -> Text {
  match next {
    :weigh => "Read the scales."
    :report_then_weigh =>
      "If any logs have moved and aren't on record, report them first. Then read the scales."
    :check_scales => "That reading doesn't match the logs on record. Check the scales and the list of bundles, and read again. If both are right, first find the logs of the last change, move those logs back and report that."
    :make(:add(bundle)) => "Put {count(bundle.logs)} from pile {bundle.pile} in bunk {bundle.bunk}, thick ends to the {bundle.thick_ends}."
    :make(:shift(shift)) if shift.from == shift.to =>
      "Turn the top {count(shift.logs)} in bunk {shift.from}, thick ends to the {shift.thick_ends}."
    :make(:shift(shift)) => "Move the top {count(shift.logs)} from bunk {shift.from} to bunk {shift.to}, thick ends to the {shift.thick_ends}."
    :make(:remove(removal)) => "Take the top {count(removal.logs)} off bunk {removal.from}."
    :stop => "Stop. No more logs from these piles will fit."
    :stuck =>
      "The truck is over a limit, and no one move helps. Unload it, or choose another route."
    :too_light(group) => "Axle group {group.name} is under its least weight of {group.least_kg()} kg. Move logs toward it, or take off those that lighten it."
    :change_trip => "The trip's days have passed. Enter the days on which the truck will travel."
  }
}

fn count(logs: Int) -> Text { logs.with_noun("log", "logs") }
