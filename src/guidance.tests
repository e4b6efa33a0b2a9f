import ./load { Removal, Shift }
import ./load_steps { add, load_of, make, read_scales }
import ./samples { b_train, cylinders, highway_route, semi }
import ./units { Kg, LogLengthMm }
import ./wood { Density, DiameterMm, Facing, LogCount, PileSize }

test "a proposal comes with the weights that it should lead to" {
  var load = load_of(semi(), [cylinders()], 1_000)
  read_scales(edit load, [5_000, 4_500, 4_500])
  guidance = guidance_for(load, highway_route(), Moment.epoch(), samples.woods())
  expect guidance.next.action == :add
  expect guidance.next.say
    == "Put 4 logs from pile cylinders in bunk middle, thick ends to the front."
  expect guidance.estimate.total_kg == 14_000

  predicted = guidance.next.predicted else panic("a proposal has a prediction")
  expect predicted.axle_groups.map(group => "{group.name} {group.kg} of {group.limit.kg}")
    == ["steer 5160 of 6500", "drive 5940 of 17000", "trailer 6900 of 24000"]
}

test sentence_for {
  :make(add("fir", 1, "b", :rear)) => "Put 1 log from pile fir in bunk b, thick ends to the rear."
  :weigh                           => "Read the scales."
  :check_scales                    => "That reading doesn't match the logs on record. Check the scales and the list of bundles, and read again. If both are right, first find the logs of the last change, move those logs back and report that."
  :stop                            => "Stop. No more logs from these piles will fit."
  :stuck                           => "The truck is over a limit, and no one move helps. Unload it, or choose another route."
  :make(:shift(Shift { from: "a", logs: 2, to: "b", thick_ends: :rear })) => "Move the top 2 logs from bunk a to bunk b, thick ends to the rear."
  :make(:shift(Shift { from: "a", logs: 2, to: "a", thick_ends: :front })) => "Turn the top 2 logs in bunk a, thick ends to the front."
  :make(:remove(Removal { from: "a", logs: 1 })) => "Take the top 1 log off bunk a."
}

type Side = a | b

type Step =
  | add(LogCount, Side, Facing)
  | shift(LogCount, Side, Side, Facing)
  | remove(LogCount, Side)
  | weigh([Kg; 4])

type Steps = List<Step> where it.size <= 30

// The logs and the readings go to the ends of their ranges, however absurd that makes the load.
test "whatever is reported, the estimate adds up and no log goes missing" (
  length_mm: LogLengthMm,
  ends: [DiameterMm; 2],
  density: Density,
  counted: PileSize,
  steps: Steps,
) {
  pile = Pile {
    name: "logs",
    logs: counted,
    logs_per_grab: 100,
    length_mm,
    thick_end_mm: max(ends[0], ends[1]),
    thin_end_mm: min(ends[0], ends[1]),
  }

  var load = load_of(b_train(), [pile], density), on_truck = [0, 0]
  for step in steps {
    _ = take_step(edit load, edit on_truck, step) catch :not_enough_logs {
      expect step is :shift(..) | :remove(..)
    }

    guidance = guidance_for(load, highway_route(), Moment.epoch(), samples.woods())
    expect guidance.estimate.axle_groups.sum(group => group.kg) == guidance.estimate.total_kg
    expect load.tally.stacks.map(stack => stack.sum(bundle => Int(bundle.logs))) == on_truck
    expect guidance.piles[0].logs_left == max(counted - on_truck.sum(), 0)
  }
}

fn take_step(edit load: Load, edit on_truck: [Int; 2], step: Step) {
  match step {
    :add(logs, to, thick_ends) => {
      make(edit load, add("logs", logs, to.name, thick_ends))
      on_truck[Int(to)] += logs
    }
    :shift(logs, from, to, thick_ends) => {
      make(edit load, :shift(Shift { from: from.name, logs, to: to.name, thick_ends }))
      on_truck[Int(from)] -= logs
      on_truck[Int(to)] += logs
    }
    :remove(logs, from) => {
      make(edit load, :remove(Removal { from: from.name, logs }))
      on_truck[Int(from)] -= logs
    }
    :weigh(axles_kg) => read_scales(edit load, axles_kg)
  }
}
