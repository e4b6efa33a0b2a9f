// Short ways for any module's tests to work on a load. Each step names the current revision.
import ./load { Bundle, Change, Load }
import ./route { Route }
import ./samples { highway_route }
import ./truck { Truck }
import ./units { Kg, Name }
import ./wood { Density, Facing, LogCount, Piles, Woods }

pub fn load_of(truck: Truck, piles: Piles, guessed_density: Density) -> Load {
  Load(truck, piles, guessed_density, samples.woods())
}

pub fn add(pile: Name, logs: LogCount, bunk: Name, thick_ends: Facing = :front) -> Change {
  :add(Bundle { pile, logs, bunk, thick_ends })
}

pub fn make(edit load: Load, change: Change, route: Route = highway_route()) {
  load.apply(load.revision, change, route)
}

pub fn read_scales(
  edit load: Load,
  axles_kg: [Kg],
  saved: Woods = samples.woods(),
  now: Moment = Moment.epoch(),
) {
  load.weigh(load.revision, axles_kg, now, saved)
}

pub fn take_back(edit load: Load) { load.retract(load.revision) }
