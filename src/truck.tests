import ./samples { b_train, drawbar, semi, semi_json }

fn shares_of(truck: Truck, bunk: Int, offset_mm: Int, kg: Int) -> List<Int> {
  truck.shares(truck.bunks[bunk], offset_mm, kg)
}

// These were worked out by hand.
test shares_of {
  semi(), 1, 0, 10_000      => [400, 3_600, 6_000]
  semi(), 1, -1_000, 10_000 => [500, 4_500, 5_000]
  semi(), 2, 0, 10_000      => [-50, -450, 10_500]
  semi(), 1, 0, 1           => [0, 0, 1]
  drawbar(), 0, 0, 10_000   => [1_000, 9_000, 0, 0]
  drawbar(), 1, 0, 8_000    => [0, 0, 7_000, 1_000]
  b_train(), 1, 0, 10_000   => [40, 360, 3_600, 6_000]
}

fn least_kg_of(kind: AxleKind, empty_kg: Kg, min_kg: Kg?) -> Int {
  AxleGroup { ..semi().axle_groups[0], kind, empty_kg, min_kg }.least_kg()
}

test least_kg_of {
  :steer, 4_000, none   => 2_000
  :steer, 4_001, none   => 2_001
  :steer, 4_000, 1      => 1
  :single, 4_000, none  => 1
  :tandem, 4_000, 4_000 => 4_000
}

type Offset = Int where -7_500 <= it <= 7_500

test "the shares balance the weight about the steering axle" (offset_mm: Offset, kg: Kg) {
  truck = each(semi(), drawbar(), b_train())
  for bunk in truck.bunks {
    shares = truck.shares(bunk, offset_mm, kg)
    var moment = 0
    for i, group in truck.axle_groups { moment += shares[i] * group.at_mm }

    // Each vehicle rounds by at most half a kilogram, and their spans come to 21 m at most.
    expect (moment - kg * (bunk.center_mm + offset_mm)).abs() <= 10_500
  }
}

fn fault_in_semi(good: Str, bad: Str) -> Text {
  _ = json.decode<Truck>(semi_json.replace(good, bad)) catch e { return "{e}" }
  "none"
}

test "geometry that makes no sense is refused" {
  for (good, bad, fault) in [
    (`"name":"drive"`, `"name":"steer"`, "different names"),
    (`"name":"middle"`, `"name":"front"`, "different names"),
    (`"at_mm":5000`, `"at_mm":0`, "from front to rear"),
    (`"hitch_mm":4500,`, "", "must make vehicles"),
    (`"at_mm":5000`, `"at_mm":5000,"hitch_mm":0`, "must make vehicles"),
    (`"hitch_mm":4500`, `"hitch_mm":7501`, "hitch on the vehicle ahead"),
    (`"at_mm":14500,"hitch_mm":4500`, `"at_mm":7000,"hitch_mm":7000`, "hitch on the vehicle ahead"),
    (`"rear_axles":"trailer"`, `"rear_axles":"steer"`, "each bunk must"),
    (`"rear_axles":"trailer"`, `"rear_axles":"dolly"`, "each bunk must"),
    (`"center_mm":15000`, `"center_mm":19501`, "each bunk must"),
    (`"max_kg":6500`, `"max_kg":5000`, "under max_kg"),
    (`"min_log_mm":3000`, `"min_log_mm":5000`, "over max_log_mm"),
  ] {
    expect fault_in_semi(good, bad).contains(fault)
  }
}
