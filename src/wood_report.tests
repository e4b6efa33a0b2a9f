import ./load { Bundle, Removal }
import ./load_steps { add, make, read_scales }
import ./samples
import ./units { Kg, LogLengthMm }
import ./wood { DiameterMm, LogCount, Pile }

// Birch is saved at 1,000 kg/m³, and its least is 900.
fn birch_after(volume_m3: CubicMeters, density_kg_m3: Int) -> Int {
  shown = WoodReport { wood_id: "birch", name: "birch", volume_m3, density_kg_m3 }
  shown.remembered_in(samples.birch()).density_kg_m3
}

test birch_after {
  4.999, 1_200 => 1_000
  5.000, 1_200 => 1_100
  5.000, 1_001 => 1_000
  5.000, 999   => 999
  5.000, 700   => 900  // Its least was raised after the last reading.
}

type Source = pine | birch | spruce
type Percent = Int where 50 <= it <= 150
type Step = add(Source, LogCount) | remove_top | weigh(Percent)
type Steps = List<Step> where it.size <= 20

// The logs go to the ends of their ranges, and the scales show a percentage of the estimate.
test "after any believable reading, a sheet's woods are those aboard, in their proportions" (
  sizes: [(LogLengthMm, DiameterMm); 3],
  steps: Steps,
) {
  piles = Source.all.map(source => {
    (length_mm, width_mm) = sizes[Int(source)]
    wood_id: Text? = if source is :spruce { none } else { source.name }
    Pile {
      ..samples.spruce(),
      name: source.name,
      length_mm,
      thick_end_mm: width_mm,
      thin_end_mm: width_mm,
      wood_id,
    }
  })

  saved = samples.woods()
  var load = Load(samples.semi(), piles, 1_000, saved)
  for step in steps {
    match step {
      :add(source, logs) => make(edit load, add(source.name, logs, "middle"))
      :remove_top => {
        logs = load.top_of("middle")?.logs else continue
        make(edit load, :remove(Removal { from: "middle", logs }))
      }
      :weigh(percent) => {
        axles_kg = load.tally.weights.axles_kg.map(kg => Kg((kg * percent / 100).clamp(1, 500_000)))
        read_scales(edit load, axles_kg, saved)
      }
    }

    payload_kg = load.tally.weights.total_kg - load.tally.empty_weights.total_kg
    if load.reading?.is_doubtful != false or payload_kg <= 0 { continue }

    shown = for_sheet(load, saved, payload_kg) else panic("a pile names a wood")
    aboard = load.tally.woods.filter(
      known => load.bundles().any(bundle => bundle.pile == (known.id else "spruce"))
    )
    expect shown.map(wood => wood.report.value.wood_id) == aboard.map(known => known.id)

    weights_kg = aboard.map(known => F64(max(known.latest.kg, 0)))
    for i, kg in weights_kg {
      expect (F64(shown[i].kg) - kg * F64(payload_kg) / weights_kg.sum()).abs() < 1.0
    }
  }
}

test "a wood on a sheet that an earlier build saved is shown as it was" {
  saved = SheetWoodV1 {
    wood_id: "a",
    name: "pine",
    volume_m3: 15.643,
    density_kg_m3: 573,
    kg: 9_000,
  }

  expect json.encode(with_report(saved))
    == `{"wood_id":"a","name":"pine","volume_m3":15.643,"density_kg_m3":573,"kg":9000}`
}
