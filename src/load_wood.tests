import ./samples

// 10 m³ each of pine and birch have been weighed, and none of the unnamed wood.
fn weighed_woods() -> List<LoadWood> {
  pine = Standing { cm3: 10 * cm3_per_m3, kg: 6_050, density: 600 }
  birch = Standing { cm3: 10 * cm3_per_m3, kg: 11_050, density: 1_100 }
  [
    LoadWood { id: "pine", first_density: 500, latest: pine, basis: pine },
    LoadWood { id: "birch", first_density: 1_000, latest: birch, basis: birch },
    LoadWood(none, 800),
  ]
}

// Each wood's weight and density.
fn lesson(volumes_m3: [Int], payload_kg: Int) -> List<(Int, Int)> {
  volumes_cm3 = volumes_m3.map(m3 => m3 * cm3_per_m3)
  learned = learn(weighed_woods(), volumes_cm3, payload_kg, samples.woods())
  learned.map(wood => (wood.latest.kg, Int(wood.latest.density)))
}

test "a surprise goes to the woods that changed, by the size of the change" {
  expect lesson([12, 10, 0], 18_700) == [(7_650, 632), (11_050, 1_100), (0, 800)]
  expect lesson([13, 9, 0], 18_200) == [(8_150, 622), (10_050, 1_110), (0, 800)]
}

test "if no wood on the truck changed, they share it by volume" {
  expect lesson([10, 10, 0], 17_500) == [(6_250, 619), (11_250, 1_119), (0, 800)]
  expect lesson([10, 0, 0], 6_450) == [(6_450, 638), (0, 1_000), (0, 800)]
}

test "an empty truck has no wood, whatever it reads" {
  expect lesson([0, 0, 0], 700) == [(0, 500), (0, 1_000), (0, 800)]
}

test "a density stays between its wood's least and 1,500, though the weight doesn't" {
  expect lesson([0, 10, 0], 5_000)[1] == (5_000, 900)
  expect lesson([10, 10, 1], 16_600)[2] == (-500, 200)
  expect lesson([10, 10, 1], 20_100)[2] == (3_000, 1_500)
}
