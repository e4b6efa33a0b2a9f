import ./samples

// Birch is saved at 1,000 kg/m³, and its least is 900.
fn birch_after(volume_m3: CubicMeters, density_kg_m3: Int) -> Int {
  shown = SheetWood { wood_id: "birch", name: "birch", volume_m3, density_kg_m3, kg: 1 }
  shown.remembered_in(samples.birch()).density_kg_m3
}

test birch_after {
  4.999, 1_200 => 1_000
  5.000, 1_200 => 1_100
  5.000, 1_001 => 1_000
  5.000, 999   => 999
  5.000, 700   => 900  // Its least was raised after the last reading.
}
