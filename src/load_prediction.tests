import random
import ./load_steps { add, load_of, make }
import ./real_truck { RealTruck }
import ./samples { cylinders, semi, spruce }

test "thick ends to the rear put more weight on the trailer" {
  load = empty_semi()
  forward = load.predict(add("spruce", 8, "middle", :front), 1_000)
  rearward = load.predict(add("spruce", 8, "middle", :rear), 1_000)
  expect forward.total_kg == rearward.total_kg

  // 2,390 kg moves by 370 mm, between supports that are 10 m apart.
  expect rearward.axles_kg[2] - forward.axles_kg[2] == 88
}

test "the margin on a proposal is rounded up" {
  expect load_of(semi(), [spruce()], 273).cautious_density(add("spruce", 1, "rear")) == 301
}

test "on a truck of any shape, each change is predicted to do what it really does" (
  seed: u32,
  density: Density,
) {
  var rng = random.new(seed)
  truck = any_truck(edit rng)
  var load = load_of(truck, [cylinders(), spruce()], density)
  var real = RealTruck(truck, load.piles, [density, density])
  for _ in 0..20 {
    change = any_change(edit rng, load)
    predicted = load.predict(change, density)
    real_before = real.axles_kg()
    real.make(change)

    // A bundle is rounded to a kilogram at each vehicle, and a chain of overhangs can triple that.
    for i, real_kg in real.axles_kg() {
      predicted_kg = predicted.axles_kg[i] - load.tally.weights.axles_kg[i]
      expect (F64(predicted_kg) - (real_kg - real_before[i])).abs() <= 8.0
    }

    make(edit load, change)
  }
}
