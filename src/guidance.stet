// What a loader is sent about an open load: its estimated weights, and what to do next.
import format { Flat }
import json { Json }
import ./advice { Advice }
import ./load { Bundle, Change, Load }
import ./report { CubicMeters, WeightReport, cubic_meters, report_of }
import ./route { Route }
import ./wood { Pile }

pub type Action = weigh | check_scales | add | shift | remove | stop | stuck | change_trip

// `change` can be sent back as it is once it has been made, and `predicted` is its expected result.
pub data NextStep is Json {
  action: Action,
  say: Text,
  change: Change? = none,
  predicted: WeightReport? = none,
}

pub data PileReport is Json { pile: Flat<Pile>, logs_left: Int }

pub data Guidance is Json {
  revision: Int,
  next: NextStep,
  estimate: WeightReport,
  density_kg_m3: Int,
  volume_m3: CubicMeters,
  bundles: List<Bundle>,
  piles: List<PileReport>,
}

pub fn guidance_for(load: Load, route: Route, now: Moment) -> Guidance {
  claim result.estimate.adds_up()
  claim if result.next.predicted is some(predicted) { predicted.adds_up() }
  claim if result.next.change is some(:add(bundle)) {
    route.allows(load.truck, load.predict(:add(bundle), load.density))
  }

  limits = route.limits_for(load.truck)
  next = advice.advise(load, route, now)
  change: Change? = if next is :make(change) { change } else { none }
  predicted = change.map(made => report_of(load.truck, load.predict(made, load.density), limits))
  Guidance {
    revision: load.revision,
    next: NextStep { action: action_of(next), say: sentence_for(next), change, predicted },
    estimate: report_of(load.truck, load.weights, limits),
    density_kg_m3: load.density,
    volume_m3: cubic_meters(load.volume_cm3()),
    bundles: load.bundles(),
    piles: load.piles.map(pile => PileReport { pile: Flat(pile), logs_left: load.logs_left(pile) }),
  }
}

table action_of(next: Advice) -> Action {
  :weigh            => :weigh
  :check_scales     => :check_scales
  :make(:add(_))    => :add
  :make(:shift(_))  => :shift
  :make(:remove(_)) => :remove
  :stop             => :stop
  :stuck            => :stuck
  :change_trip      => :change_trip
}

fn sentence_for(next: Advice) -> Text {
  match next {
    :weigh => "Read the scales."
    :check_scales => "That reading doesn't match the logs on record. Check the scales and the list of bundles, and read again."
    :make(:add(bundle)) => "Put {count(bundle.logs)} from pile {bundle.pile} in bunk {bundle.bunk}, thick ends to the {bundle.thick_ends}."
    :make(:shift(shift)) if shift.from == shift.to =>
      "Turn the top {count(shift.logs)} in bunk {shift.from}, thick ends to the {shift.thick_ends}."
    :make(:shift(shift)) => "Move the top {count(shift.logs)} from bunk {shift.from} to bunk {shift.to}, thick ends to the {shift.thick_ends}."
    :make(:remove(removal)) => "Take the top {count(removal.logs)} off bunk {removal.from}."
    :stop => "Stop. No more logs from these piles will fit."
    :stuck =>
      "The truck is over a limit, and no one move helps. Unload it, or choose another route."
    :change_trip => "The trip's days have passed. Enter the days on which the truck will travel."
  }
}

fn count(logs: Int) -> Text { logs.with_noun("log", "logs") }
