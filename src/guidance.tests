import ./load { Removal, Shift }
import ./samples { cylinders, highway_route, semi }

test "a proposal comes with the weights that it should lead to" {
  var load = Load(semi(), [cylinders()], 1_000)
  load.weigh(0, [5_000, 4_500, 4_500], Moment.epoch())
  guidance = guidance_for(load, highway_route(), Moment.epoch())
  expect guidance.next.action == :add
  expect guidance.next.say
    == "Put 4 logs from pile cylinders in bunk middle, thick ends to the front."
  expect guidance.estimate.total_kg == 14_000

  predicted = guidance.next.predicted else panic("a proposal has a prediction")
  expect predicted.axle_groups.map(group => "{group.name} {group.kg} of {group.limit.kg}")
    == ["steer 5160 of 6500", "drive 5940 of 17000", "trailer 6900 of 24000"]
}

test sentence_for {
  :make(:shift(Shift { from: "a", logs: 2, to: "b", thick_ends: :rear }))  => "Move the top 2 logs from bunk a to bunk b, thick ends to the rear."
  :make(:shift(Shift { from: "a", logs: 2, to: "a", thick_ends: :front })) => "Turn the top 2 logs in bunk a, thick ends to the front."
  :make(:remove(Removal { from: "a", logs: 1 }))                           => "Take the top 1 log off bunk a."
}
