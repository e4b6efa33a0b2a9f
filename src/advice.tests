import ./guidance
import ./load { Bundle, Removal, Shift }
import ./load_steps { add, load_of, make, read_scales, take_back }
import ./real_truck { RealTruck, Scatter }
import ./road { Road, RoadLimits }
import ./samples { b_train, cylinders, date, drawbar, forest_road, highway_route, semi, spruce }
import ./sheet
import ./truck { Bunk, Truck }
import ./wood { LogCount, Pile, Piles }

const morning = date("2027-03-01").start_of_day()

// A loader at work on a truck whose real weights the service doesn't know.
type Yard { load: Load, route: Route, real: RealTruck, changes: List<Change> = [] }

fn Yard.new(truck: Truck, piles: Piles, route: Route, density: Int) -> Yard {
  Yard {
    load: load_of(truck, piles, 900),
    route,
    real: RealTruck(truck, piles, piles.map(_ => density)),
  }
}

fn Yard.make(edit self, change: Change) {
  @real.make(change)
  make(edit @load, change, @route)
  @changes.push(change)
}

fn Yard.weigh(edit self) { read_scales(edit @load, @real.read_scales(), now: morning) }

fn Yard.clear(self) -> sheet.Sheet { sheet.issue(@load, @route, morning, "ann", samples.woods()) }

// Does as it's told for as long as there's something to do, and returns the last advice.
fn Yard.follow_advice(edit self) -> Advice {
  for _ in 0..400 {
    match advise(@load, @route, morning) {
      :weigh => @weigh()
      :make(change) => @make(change)
      other => return other
    }
  }

  panic("the advice goes round in circles")
}

test "a semi is filled to within a log of the road's total, whatever the wood weighs" {
  density = each(800, 900, 1_150)
  var yard = Yard(semi(), [spruce()], highway_route(), density)
  expect yard.follow_advice() == :stop
  expect 45_600 <= yard.load.tally.weights.total_kg <= 46_000
  expect (yard.load.mean_density() - density).abs() <= 5
  expect yard.changes.size <= 20 and yard.changes.all(change => change is :add(_))
}

// In the thaw the semi's drive axles may carry 9 t of wood and its trailer's 13.5 t. With the tenth
// of the hitch's weight that goes to the steering axle, that's 23.5 t, if the balance is perfect.
test "where the axles are what limits a load, it's balanced so that they fill together" {
  thaw = Route { roads: [forest_road()], days: [date("2027-04-01")] }
  var yard = Yard(semi(), [spruce()], thaw, each(700, 900, 1_100))
  expect yard.follow_advice() == :stop
  expect 23_000 <= yard.load.tally.weights.total_kg - 14_000 <= 23_500
}

test "trucks of other shapes are filled too" {
  long_logs = Pile { ..spruce(), length_mm: 5_500 }
  var yard = Yard(each(drawbar(), b_train()), [long_logs], highway_route(), 950)
  expect yard.follow_advice() == :stop
  expect 45_500 <= yard.load.tally.weights.total_kg <= 46_000
}

// A bunk's 5.98 m² holds 51 of these logs one way round, and 65 if they alternate.
test "light wood fills the bunks, with its thick ends both ways" {
  var yard = Yard(semi(), [spruce()], highway_route(), 400)
  expect yard.follow_advice() == :stop
  for bunk in semi().bunks {
    logs =
      yard.load.bundles().sum(bundle => if bundle.bunk == bunk.name { Int(bundle.logs) } else { 0 })
    expect 63 <= logs <= 65
  }
}

// A rigid truck whose one bunk overhangs its drive axles by as much as it may. Each tonne there
// takes half a tonne off the steering axle, which would leave the ground before the drive axles
// were full. It's allowed to get as light as a group can be.
fn tail_heavy() -> Truck {
  var axle_groups = drawbar().axle_groups
  axle_groups.truncate(2)
  axle_groups[0].empty_kg = 3_000
  axle_groups[0].min_kg = 1
  bunks = [Bunk { ..drawbar().bunks[0], center_mm: 7_500 }]
  Truck { name: "Tail-heavy", max_total_kg: 30_000, axle_groups, bunks }
}

test "no proposal lifts an axle group off the ground" {
  var yard = Yard(tail_heavy(), [cylinders()], highway_route(), 900)
  expect yard.follow_advice() == :stop
  expect yard.real.count_logs() == 6  // Each takes 450 kg off the steering axle.
}

test "only logs that are there, and that suit a bunk, are proposed" {
  poles = Pile { ..spruce(), name: "poles", length_mm: each(2_999, 4_501) }
  var yard = Yard(semi(), [poles, Pile { ..cylinders(), logs: 6 }], highway_route(), 900)
  expect yard.follow_advice() == :stop
  expect yard.load.bundles().map(bundle => "{bundle.logs} {bundle.pile}")
    == ["4 cylinders", "2 cylinders"]
}

test "a pile that has given more logs than its count isn't drawn on again" {
  var yard = Yard(semi(), [Pile { ..cylinders(), logs: 6 }], highway_route(), 900)
  yard.make(add("cylinders", 7, "middle"))
  expect yard.follow_advice() == :stop and yard.real.count_logs() == 7
}

test "nothing is proposed without a believable reading, or once the trip's days have passed" {
  var load = load_of(semi(), [spruce()], 900)
  expect advise(load, highway_route(), morning) == :weigh

  read_scales(edit load, [5_000, 4_500, 1], now: morning)
  expect advise(load, highway_route(), morning) == :check_scales

  read_scales(edit load, [5_000, 4_500, 4_500], now: morning)
  expect advise(load, highway_route(), morning) is :make(:add(Bundle { logs: 8, .. }))
  expect advise(load, highway_route(), date("2027-07-03").start_of_day()) == :change_trip
}

// ## Corrections

// A semi that was loaded without advice, with this many tonnes in each bunk.
fn loaded_by_eye(tonnes: [Int]) -> Yard {
  var yard = Yard(semi(), [cylinders()], highway_route(), 1_000)
  for i, bunk in semi().bunks {
    logs = LogCount.of(tonnes[i]) else continue
    yard.make(add("cylinders", logs, bunk.name))
  }

  yard.weigh()
  yard
}

fn Yard.advice(self) -> Advice { advise(@load, @route, morning) }

test "a truck that's under its total but over on one group is told to shift the fewest logs" {
  // The drive axles have 19,170 kg. A log that goes from front to rear takes 810 kg off them.
  yard = loaded_by_eye([15, 9, 1])
  expect yard.load.tally.weights.total_kg < 46_000 and yard.load.tally.weights.axles_kg[1] > 17_000
  expect yard.advice()
    == :make(:shift(Shift { from: "front", logs: 3, to: "rear", thick_ends: :front }))
}

test "a truck that's over its total is told to take off the fewest logs" {
  expect loaded_by_eye([11, 12, 11]).advice() is :make(:remove(Removal { logs: 2, .. }))
}

test "a bundle is turned round if that's enough" {
  var truck = semi()
  truck.bunks = [truck.bunks[1]]
  var yard = Yard(truck, [spruce()], highway_route(), 900)
  yard.make(add("spruce", 40, "middle"))
  yard.weigh()
  yard.route.roads[0].limits.tandem_kg = yard.real.read_scales()[1] - 50
  expect yard.advice()
    == :make(:shift(Shift { from: "middle", logs: 6, to: "middle", thick_ends: :rear }))
}

test "no shift lifts an axle group off the ground" {
  // The steering axle has 400 kg, and is over its limit. Any log that's moved would take 810 kg
  // off.
  var truck = tail_heavy()
  truck.axle_groups[0].empty_kg = 40
  truck.bunks.push(Bunk { ..truck.bunks[0], name: "front", center_mm: 3_000 })
  var yard = Yard(truck, [cylinders()], highway_route(), 900)
  yard.make(add("cylinders", 1, "front"))
  yard.weigh()
  yard.route.roads[0].limits.steer_kg = 399
  expect yard.advice() == :make(:remove(Removal { from: "front", logs: 1 }))
}

test "no shift lifts an axle group off the ground if its logs turn out heavy" {
  // The trailer's dolly is over its limit. A log that went from there to the truck would take 500
  // of the steering axle's 520 kg.
  var truck = drawbar()
  truck.axle_groups[0].empty_kg = 3_020
  truck.axle_groups[0].min_kg = 1
  truck.bunks = [Bunk { ..truck.bunks[0], center_mm: 7_500 }, truck.bunks[1]]
  var yard = Yard(truck, [cylinders()], highway_route(), 1_000)
  yard.make(add("cylinders", 5, "truck"))
  yard.make(add("cylinders", 17, "a"))
  yard.weigh()
  expect yard.advice() == :make(:remove(Removal { from: "a", logs: 1 }))
}

test "a truck that's too heavy for the road when it's empty is stuck" {
  var yard = Yard(semi(), [spruce()], highway_route(), 900)
  yard.route.roads[0].limits.steer_kg = 4_999
  expect yard.follow_advice() == :stuck
}

type Shape = semi | drawbar | b_train
type RealDensity = Int where 600 <= it <= 1_200
type Percent = Int where 60 <= it <= 140

fn truck_of(shape: Shape) -> Truck {
  match shape {
    :semi => semi()
    :drawbar => drawbar()
    :b_train => b_train()
  }
}

fn road_of(tandem: Percent, tridem: Percent, total: Percent) -> Road {
  usual = samples.highway().limits
  limits = RoadLimits {
    ..usual,
    total_kg: usual.total_kg * total / 100,
    tandem_kg: usual.tandem_kg * tandem / 100,
    tridem_kg: usual.tridem_kg * tridem / 100,
  }

  Road { name: "road", limits }
}

// The two piles differ in density, which the service doesn't expect. Once the truck is full it's
// sent down another road, whose limits may be far lower.
test "following the advice always ends with a truck that's really legal" (
  shape: Shape,
  density: RealDensity,
  roads: [(Percent, Percent, Percent); 2],
) {
  truck = truck_of(shape)
  var yard = Yard(truck, [Pile { ..spruce(), logs: 60 }, cylinders()], highway_route(), density)
  yard.real = RealTruck(truck, yard.load.piles, [density, density * each(80, 125) / 100])

  for (tandem, tridem, total) in roads {
    road = road_of(tandem, tridem, total)
    yard.route.roads = [road]
    expect yard.follow_advice() == :stop

    real_kg = yard.real.read_scales()
    expect real_kg.sum(kg => Int(kg)) <= min(road.limits.total_kg, truck.max_total_kg)
    for i, group in truck.axle_groups {
      expect real_kg[i] <= min(road.limits.kg_for(:axles(group.kind)), group.max_kg)
    }
  }
}

// Logs weigh up to 46% more than average, land up to 30 cm off center, and are weighed on scales
// that show steps of 20 kg, and so are out by up to 60 kg.
const rough = Scatter {
  size: 0.1,
  density: 0.1,
  place_mm: 300.0,
  scale_kg: 50.0,
  scale_step_kg: 20,
}

test "with uneven logs and rough scales, a truck is filled and is as legal as its scales can tell" (
  shape: Shape,
  density: RealDensity,
  roads: [(Percent, Percent, Percent); 2],
  seed: u32,
) {
  truck = truck_of(shape)
  var yard = Yard(truck, [spruce()], highway_route(), density)
  yard.real = RealTruck(truck, [spruce()], [density], rough, seed)

  for (tandem, tridem, total) in roads {
    road = road_of(tandem, tridem, total)
    yard.route.roads = [road]
    expect yard.follow_advice() == :stop
    expect yard.load.bundles().sum(bundle => Int(bundle.logs)) == yard.real.count_logs()

    // A truck that's told to stop can be cleared.
    weights = yard.clear().weights
    for i, kg in yard.real.axles_kg() { expect kg <= F64(weights.axle_groups[i].limit.kg + 60) }
    expect yard.real.axles_kg().sum() <= F64(weights.total_limit.kg + 60 * truck.axle_groups.size)
  }
}

test "with uneven logs and rough scales, the density is learned and little room is wasted" (
  seed: u32,
) {
  (truck, density) = (truck_of(each(Shape.all)), each(850, 1_150))
  piles = [Pile { ..spruce(), length_mm: if truck.name == "Semi" { 4_200 } else { 5_500 } }]
  var yard = Yard(truck, piles, highway_route(), density)
  yard.real = RealTruck(truck, piles, [density], rough, seed)
  expect yard.follow_advice() == :stop
  expect yard.real.axles_kg().sum() >= 45_000.0
  expect (yard.load.mean_density() - density).abs() * 100 <= density * 8
}

// An empty truck has taught nothing yet, so four logs are thought to weigh 3,600 kg.
test "a bundle leaves a tenth of its weight to spare, and more after each correction" {
  var yard = loaded_by_eye([0, 0, 0])
  yard.route.roads[0].limits.total_kg = 14_000 + 3_960
  expect yard.advice() is :make(:add(Bundle { logs: 4, .. }))

  yard.route.roads[0].limits.total_kg = 14_000 + 3_959
  expect yard.advice() is :make(:add(Bundle { logs: 3, .. }))

  yard.route.roads[0].limits.total_kg = 14_000
  yard.make(add("cylinders", 1, "front"))
  yard.make(:remove(Removal { from: "front", logs: 1 }))
  yard.weigh()
  yard.route.roads[0].limits.total_kg = 14_000 + 4_678
  expect yard.advice() is :make(:add(Bundle { logs: 3, .. }))
}

type Chore = add | shift | remove | misreport | weigh

// Before each chore, the road's total and tandem limits become this percentage of the estimate.
type Closeness = Int where 98 <= it <= 105
type Chores = List<(Chore, Closeness, Closeness)> where it.size <= 12

test "the margin grows just when logs are moved on a truck that's thought to be overloaded" (
  chores: Chores,
) {
  var yard = loaded_by_eye([5, 13, 1]), margin_percent = 10
  for (chore, total, tandem) in chores {
    estimate = copy yard.load.tally.weights
    yard.route.roads[0].limits.total_kg = estimate.total_kg * total / 100
    yard.route.roads[0].limits.tandem_kg = estimate.axles_kg[1] * tandem / 100
    match chore {
      :add => yard.make(add("cylinders", 1, "rear"))
      :shift => yard.make(:shift(Shift { from: "middle", logs: 1, to: "rear", thick_ends: :front }))
      :remove => yard.make(:remove(Removal { from: "middle", logs: 1 }))
      :misreport => expect yard.load.apply(
        0,
        :remove(Removal { from: "middle", logs: 1 }),
        yard.route,
      ) fails :stale_revision
      :weigh => yard.weigh()
    }

    was_over = min(total, tandem) < 100 or estimate.axles_kg[2] > samples.highway().limits.tridem_kg
    if chore is :shift | :remove and was_over { margin_percent += 20 }
    one_log = add("cylinders", 1, "rear")
    expect yard.load.cautious_density(one_log)
      == (yard.load.mean_density() * (100 + margin_percent)).ceil_div(100)
  }
}

// ## Several woods

// A log of pine is thought to weigh 165 kg with the margin, and one of birch 329 kg.
test "a bundle has to fit at its own wood's density" {
  (wood_id, spare_kg, logs) = each(("pine", 700, 4), ("birch", 700, 2))
  unused = Pile { ..spruce(), length_mm: 9_000 }
  var yard = Yard(semi(), [unused, samples.spruce_sized(wood_id)], highway_route(), 900)
  yard.weigh()
  yard.route.roads[0].limits.total_kg = 14_000 + spare_kg
  expect yard.advice() is :make(:add(bundle)) and bundle.logs == logs
}

type Off = Int where 95 <= it <= 105

test "with pine and birch that are near their saved densities, no proposal overloads the truck" (
  shape: Shape,
  pine: Off,
  birch: Off,
  road: (Percent, Percent, Percent),
) {
  truck = truck_of(shape)
  piles = ["pine", "birch"].map(id => Pile { ..samples.spruce_sized(id), logs: each(30, 400) })
  route = Route { ..highway_route(), roads: [road_of(road.0, road.1, road.2)] }
  var yard = Yard(truck, piles, route, 900)
  yard.real = RealTruck(truck, piles, [5 * pine, 10 * birch])
  expect yard.follow_advice() == :stop and yard.changes.all(change => change is :add(_))
}

type Slip = none_at_all | unknown_pile | wrong_wood

// The loader weighs whenever that's the first thing that the words ask for, and then reports the
// grab.
test "whatever slips are made in reports, doing as told gives each wood its real weight" (
  grabs: [(Bool, Slip); 6],
) {
  piles = ["pine", "birch"].map(id => samples.spruce_sized(id))
  var yard = Yard(semi(), piles, highway_route(), 900), logs = [0, 0]
  yard.real = RealTruck(semi(), piles, [560, 1_080])
  yard.weigh()
  for (is_birch, slip) in grabs {
    at = if is_birch { 1 } else { 0 }
    grab = add(piles[at].name, 6, "middle")
    yard.real.make(grab)
    logs[at] += 6
    match slip {
      :none_at_all => {}
      :unknown_pile => expect make(edit yard.load, add("oak", 6, "middle")) fails :unknown_pile
      :wrong_wood => {
        make(edit yard.load, add(piles[1 - at].name, 6, "middle"))
        yard.weigh()
        take_back(edit yard.load)
      }
    }

    say = guidance.guidance_for(yard.load, yard.route, morning, samples.woods()).next.say
    if say.starts_with("Read the scales") { yard.weigh() }
    make(edit yard.load, grab)
    yard.weigh()
  }

  // The scales round each group to a kilogram.
  for at, density in [560, 1_080] {
    expect (
      yard.load.tally.woods[at].latest.kg - logs[at] * piles[at].weight_kg(100, density) / 100
    ).abs() <= 20
  }
}

// ## Least weights

// Each log takes 450 kg off the steering axle's 3,000, or 495 kg if it's heavy.
test "an addition leaves a group its least weight, even if its logs turn out heavy" {
  (min_kg, logs) = each((2_010, 2), (2_011, 1))
  var truck = tail_heavy()
  truck.axle_groups[0].min_kg = min_kg
  var yard = Yard(truck, [cylinders()], highway_route(), 900)
  yard.weigh()
  expect yard.advice() is :make(:add(bundle)) and bundle.logs == logs
}

// The trailer's dolly is over its limit. A log that went from there to the truck would take 500 of
// the steering axle's 5,200 kg, or 550 if it's heavy.
test "a shift leaves a group its least weight, even if its logs turn out heavy" {
  (min_kg, is_shifted) = each((4_650, true), (4_651, false))
  var truck = drawbar()
  truck.axle_groups[0].min_kg = min_kg
  truck.bunks = [Bunk { ..truck.bunks[0], center_mm: 7_500 }, truck.bunks[1]]
  var yard = Yard(truck, [cylinders()], highway_route(), 1_000)
  yard.load = load_of(truck, [cylinders()], 1_000)
  yard.make(add("cylinders", 17, "a"))
  yard.weigh()
  expect yard.advice()
    == if is_shifted {
      :make(:shift(Shift { from: "a", logs: 1, to: "truck", thick_ends: :front }))
    } else {
      :make(:remove(Removal { from: "a", logs: 1 }))
    }
}

test "an overload comes first, and its cure may leave a light group under its least weight" {
  var truck = tail_heavy()
  truck.axle_groups[0].min_kg = none
  var yard = Yard(truck, [cylinders()], highway_route(), 900)
  yard.make(add("cylinders", 6, "truck"))
  yard.weigh()
  yard.route.roads[0].limits.tandem_kg = 14_000
  expect yard.advice() == :make(:remove(Removal { from: "truck", logs: 1 }))
  expect yard.clear() fails :overloaded

  expect yard.follow_advice() == :too_light(truck.axle_groups[0])
  expect yard.clear() fails :too_light
}

test "the frontmost group that's too light is the one that's named" {
  var truck = semi()
  for edit group in truck.axle_groups { group.min_kg = 4_400 }
  var load = load_of(truck, [spruce()], 900)
  read_scales(edit load, [5_000, 4_399, 4_000], now: morning)
  expect advise(load, highway_route(), morning) == :too_light(truck.axle_groups[1])
}

test "a light group and an overload each come before a lack of payload" {
  var truck = semi()
  truck.axle_groups[0].min_kg = 5_000
  var load = load_of(truck, [spruce()], 900), route = highway_route()
  make(edit load, add("spruce", 1, "rear"), route)
  read_scales(edit load, [4_999, 4_500, 4_500], now: morning)
  expect sheet.issue(load, route, morning, "ann", samples.woods()) fails :too_light

  route.roads[0].limits.tandem_kg = 4_499
  expect sheet.issue(load, route, morning, "ann", samples.woods()) fails :overloaded
}

// ## Scales that stick

type Grabs = Int where 0 <= it <= 20

// Does as it's told until it has made this many changes and weighed the last.
fn Yard.follow_advice_for(edit self, changes: Int) {
  @weigh()
  while @changes.size < changes and @advice() is :make(change) {
    @make(change)
    @weigh()
  }
}

test "following the advice with a stuck steering scale ends in doubt by the fifth grab" {
  var yard = Yard(samples.flatbed(), [samples.long_spruce()], highway_route(), 900)
  yard.load = load_of(yard.load.truck, yard.load.piles, 1_000)
  yard.real.stick_scale(0)
  yard.follow_advice_for(5)
  expect yard.advice() == :check_scales
  expect yard.clear() fails :doubtful_reading
}

test "whichever scales stick, and whenever, no group is cleared at 1,500 kg over its limit" (
  shape: Shape,
  density: RealDensity,
  road: (Percent, Percent, Percent),
  grabs: Grabs,
  are_stuck: [Bool; 4],
  seed: u32,
) {
  truck = truck_of(shape)
  route = Route { ..highway_route(), roads: [road_of(road.0, road.1, road.2)] }
  var yard = Yard(truck, [spruce()], route, density)
  yard.real = RealTruck(truck, [spruce()], [density], Scatter { scale_kg: 20.0 }, seed)
  yard.follow_advice_for(grabs)
  for group in 0..truck.axle_groups.size {
    if are_stuck[group] { yard.real.stick_scale(group) }
  }

  if yard.follow_advice() == :check_scales {
    expect are_stuck.has(true)
    expect yard.clear() fails :doubtful_reading
    return
  }

  weights = yard.clear().weights
  for i, kg in yard.real.axles_kg() { expect kg < F64(weights.axle_groups[i].limit.kg + 1_500) }
}
