import ./load { Bundle, Removal, Shift }
import ./road { Road, RoadLimits }
import ./samples { b_train, cylinders, date, drawbar, forest_road, highway_route, semi, spruce }
import ./truck { Truck }
import ./units { Kg }
import ./wood { LogCount, Pile, Piles }

const morning = date("2027-03-01").start_of_day()

// A loader at work on a truck whose real weights the service doesn't know.
type Yard { load: Load, route: Route, real_density: fn(Str) -> Int, changes: List<Change> = [] }

fn evenly(density: Int, _pile: Str) -> Int { density }

fn Yard.new(truck: Truck, piles: Piles, route: Route, density: Int) -> Yard {
  Yard { load: Load(truck, piles, 900), route, real_density: evenly(density, _) }
}

fn Yard.scales(self) -> List<Kg> {
  truck = @load.truck
  var axles_kg = truck.axle_groups.map(group => Int(group.empty_kg))
  for bundle in @load.bundles() {
    pile = @load.pile(bundle.pile)
    kg = pile.weight_kg(bundle.logs, @real_density(pile.name))
    for i, share in truck.shares(@load.bunk(bundle.bunk), pile.offset_mm(bundle.thick_ends), kg) {
      axles_kg[i] += share
    }
  }

  axles_kg.map(kg => Kg.of(kg) else panic("the truck has tipped over"))
}

fn Yard.make(edit self, change: Change) {
  @load.apply(@load.revision, change)
  @changes.push(change)
}

fn Yard.weigh(edit self) { @load.weigh(@load.revision, @scales(), morning) }

// Does as it's told for as long as there's something to do, and returns the last advice.
fn Yard.follow_advice(edit self) -> Advice {
  for _ in 0..400 {
    match advise(@load, @route, morning) {
      :weigh => @weigh()
      :make(change) => @make(change)
      other => return other
    }
  }

  panic("the advice goes round in circles")
}

test "a semi is filled to within a log of the road's total, whatever the wood weighs" {
  density = each(800, 900, 1_150)
  var yard = Yard(semi(), [spruce()], highway_route(), density)
  expect yard.follow_advice() == :stop
  expect 45_600 <= yard.load.weights.total_kg <= 46_000
  expect (yard.load.density - density).abs() <= 5
  expect yard.changes.size <= 20 and yard.changes.all(change => change is :add(_))
}

// In the thaw the semi's drive axles may carry 9 t of wood and its trailer's 13.5 t. With the tenth
// of the hitch's weight that goes to the steering axle, that's 23.5 t, if the balance is perfect.
test "where the axles are what limits a load, it's balanced so that they fill together" {
  thaw = Route { roads: [forest_road()], days: [date("2027-04-01")] }
  var yard = Yard(semi(), [spruce()], thaw, each(700, 900, 1_100))
  expect yard.follow_advice() == :stop
  expect 23_000 <= yard.load.weights.total_kg - 14_000 <= 23_500
}

test "trucks of other shapes are filled too" {
  long_logs = Pile { ..spruce(), length_mm: 5_500 }
  var yard = Yard(each(drawbar(), b_train()), [long_logs], highway_route(), 950)
  expect yard.follow_advice() == :stop
  expect 45_500 <= yard.load.weights.total_kg <= 46_000
}

// A bunk's 5.98 m² holds 51 of these logs one way round, and 65 if they alternate.
test "light wood fills the bunks, with its thick ends both ways" {
  var yard = Yard(semi(), [spruce()], highway_route(), 400)
  expect yard.follow_advice() == :stop
  for bunk in semi().bunks {
    logs =
      yard.load.bundles().sum(bundle => if bundle.bunk == bunk.name { Int(bundle.logs) } else { 0 })
    expect 63 <= logs <= 65
  }
}

test "only logs that are there, and that suit a bunk, are proposed" {
  poles = Pile { ..spruce(), name: "poles", length_mm: each(2_999, 4_501) }
  var yard = Yard(semi(), [poles, Pile { ..cylinders(), logs: 6 }], highway_route(), 900)
  expect yard.follow_advice() == :stop
  expect yard.load.bundles().map(bundle => "{bundle.logs} {bundle.pile}")
    == ["4 cylinders", "2 cylinders"]
}

test "nothing is proposed without a believable reading, or once the trip's days have passed" {
  var load = Load(semi(), [spruce()], 900)
  expect advise(load, highway_route(), morning) == :weigh

  load.weigh(0, [5_000, 4_500, 1], morning)
  expect advise(load, highway_route(), morning) == :check_scales

  load.weigh(1, [5_000, 4_500, 4_500], morning)
  expect advise(load, highway_route(), morning) is :make(:add(Bundle { logs: 8, .. }))
  expect advise(load, highway_route(), date("2027-07-03").start_of_day()) == :change_trip
}

// ## Corrections

// A semi that was loaded without advice, with this many tonnes in each bunk.
fn loaded_by_eye(tonnes: [Int]) -> Yard {
  var yard = Yard(semi(), [cylinders()], highway_route(), 1_000)
  for i, bunk in semi().bunks {
    logs = LogCount.of(tonnes[i]) else continue
    yard.make(:add(Bundle { pile: "cylinders", logs, bunk: bunk.name, thick_ends: :front }))
  }

  yard.weigh()
  yard
}

fn Yard.advice(self) -> Advice { advise(@load, @route, morning) }

test "a truck that's under its total but over on one group is told to shift the fewest logs" {
  // The drive axles have 19,170 kg. A log that goes from front to rear takes 810 kg off them.
  yard = loaded_by_eye([15, 9, 1])
  expect yard.load.weights.total_kg < 46_000 and yard.load.weights.axles_kg[1] > 17_000
  expect yard.advice()
    == :make(:shift(Shift { from: "front", logs: 3, to: "rear", thick_ends: :front }))
}

test "a truck that's over its total is told to take off the fewest logs" {
  expect loaded_by_eye([11, 12, 11]).advice() is :make(:remove(Removal { logs: 2, .. }))
}

test "a bundle is turned round if that's enough" {
  var truck = semi()
  truck.bunks = [truck.bunks[1]]
  var yard = Yard(truck, [spruce()], highway_route(), 900)
  yard.make(:add(Bundle { pile: "spruce", logs: 40, bunk: "middle", thick_ends: :front }))
  yard.weigh()
  yard.route.roads[0].limits.tandem_kg = yard.scales()[1] - 50
  expect yard.advice()
    == :make(:shift(Shift { from: "middle", logs: 6, to: "middle", thick_ends: :rear }))
}

test "a truck that's too heavy for the road when it's empty is stuck" {
  var yard = Yard(semi(), [spruce()], highway_route(), 900)
  yard.route.roads[0].limits.steer_kg = 4_999
  expect yard.follow_advice() == :stuck
}

type Shape = semi | drawbar | b_train
type RealDensity = Int where 600 <= it <= 1_200
type Percent = Int where 60 <= it <= 140

fn by_pile(spruce: Int, other: Int, pile: Str) -> Int {
  if pile == "spruce" { spruce } else { other }
}

fn road_of(tandem: Percent, tridem: Percent, total: Percent) -> Road {
  usual = samples.highway().limits
  limits = RoadLimits {
    ..usual,
    total_kg: usual.total_kg * total / 100,
    tandem_kg: usual.tandem_kg * tandem / 100,
    tridem_kg: usual.tridem_kg * tridem / 100,
  }

  Road { name: "road", limits }
}

// The two piles differ in density, which the service doesn't expect. Once the truck is full it's
// sent down another road, whose limits may be far lower.
test "following the advice always ends with a truck that's really legal" (
  shape: Shape,
  density: RealDensity,
  roads: [(Percent, Percent, Percent); 2],
) {
  truck = match shape {
    :semi => semi()
    :drawbar => drawbar()
    :b_train => b_train()
  }

  var yard = Yard(truck, [Pile { ..spruce(), logs: 60 }, cylinders()], highway_route(), density)
  yard.real_density = by_pile(density, density * each(80, 125) / 100, _)

  for (tandem, tridem, total) in roads {
    road = road_of(tandem, tridem, total)
    yard.route.roads = [road]
    expect yard.follow_advice() == :stop

    real_kg = yard.scales()
    expect real_kg.sum(kg => Int(kg)) <= min(road.limits.total_kg, truck.max_total_kg)
    for i, group in truck.axle_groups {
      expect real_kg[i] <= min(road.limits.kg_for(:axles(group.kind)), group.max_kg)
    }
  }
}

// An empty truck has taught nothing yet, so four logs are thought to weigh 3,600 kg.
test "a bundle leaves a tenth of its weight to spare, and more after each correction" {
  var yard = loaded_by_eye([0, 0, 0])
  yard.route.roads[0].limits.total_kg = 14_000 + 3_960
  expect yard.advice() is :make(:add(Bundle { logs: 4, .. }))

  yard.route.roads[0].limits.total_kg = 14_000 + 3_959
  expect yard.advice() is :make(:add(Bundle { logs: 3, .. }))

  yard.make(:add(Bundle { pile: "cylinders", logs: 1, bunk: "front", thick_ends: :front }))
  yard.make(:remove(Removal { from: "front", logs: 1 }))
  yard.weigh()
  yard.route.roads[0].limits.total_kg = 14_000 + 4_678
  expect yard.advice() is :make(:add(Bundle { logs: 3, .. }))
}
