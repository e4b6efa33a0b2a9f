// Trucks, roads and wood that the tests share.
import json
import time { Date }
import ./road { Road }
import ./route { Route }
import ./truck { AxleGroup, AxleKind, Bunk, Truck }
import ./units { Kg, Name, PositionMm }
import ./wood { Pile, Wood, Woods }

pub const highway_json = `{"name":"Highway 16","limits":{"total_kg":46000,"steer_kg":7000,"single_kg":9100,"tandem_kg":17000,"tridem_kg":24000},"seasons":[]}`

pub const forest_road_json = `{"name":"Forest road","limits":{"total_kg":50000,"steer_kg":7000,"single_kg":9100,"tandem_kg":18000,"tridem_kg":23000},"seasons":[{"name":"thaw","from":"03-15","through":"05-15","limits":{"total_kg":40000,"steer_kg":7000,"single_kg":6800,"tandem_kg":13500,"tridem_kg":18000}},{"name":"frost","from":"12-01","through":"02-15","limits":{"total_kg":55000,"steer_kg":7500,"single_kg":10000,"tandem_kg":20000,"tridem_kg":27000}}]}`

pub fn highway() -> Road { json.decode<Road>(highway_json) }
pub fn forest_road() -> Road { json.decode<Road>(forest_road_json) }

// A tractor and a semi-trailer with three bunks.
pub const semi_json = `{"name":"Semi","max_total_kg":52000,"axle_groups":[{"name":"steer","kind":"steer","at_mm":0,"empty_kg":5000,"max_kg":6500},{"name":"drive","kind":"tandem","at_mm":5000,"empty_kg":4500,"max_kg":21000},{"name":"trailer","kind":"tridem","at_mm":14500,"hitch_mm":4500,"empty_kg":4500,"max_kg":27000}],"bunks":[{"name":"front","rear_axles":"trailer","center_mm":6000,"width_mm":2300,"height_mm":2600,"min_log_mm":3000,"max_log_mm":4500},{"name":"middle","rear_axles":"trailer","center_mm":10500,"width_mm":2300,"height_mm":2600,"min_log_mm":3000,"max_log_mm":4500},{"name":"rear","rear_axles":"trailer","center_mm":15000,"width_mm":2300,"height_mm":2600,"min_log_mm":3000,"max_log_mm":4500}]}`

pub fn semi() -> Truck { json.decode<Truck>(semi_json) }

// The truck in README.md.
pub const two_bunk_semi_json = `{"name":"Semi 7","max_total_kg":52000,"axle_groups":[{"name":"steer","kind":"steer","at_mm":0,"empty_kg":5000,"max_kg":6500},{"name":"drive","kind":"tandem","at_mm":5000,"empty_kg":4500,"max_kg":21000},{"name":"trailer","kind":"tridem","at_mm":14500,"hitch_mm":4500,"empty_kg":4500,"max_kg":27000}],"bunks":[{"name":"front","rear_axles":"trailer","center_mm":7500,"width_mm":2300,"height_mm":2800,"min_log_mm":3000,"max_log_mm":6000},{"name":"rear","rear_axles":"trailer","center_mm":13500,"width_mm":2300,"height_mm":2800,"min_log_mm":3000,"max_log_mm":6000}]}`

// A rigid truck whose bunk is behind its drive axles, so that each log lightens the steering axle.
pub const rigid_json = `{"name":"Rigid","max_total_kg":28000,"axle_groups":[{"name":"steer","kind":"steer","at_mm":0,"empty_kg":4000,"max_kg":8000},{"name":"drive","kind":"tandem","at_mm":5300,"empty_kg":5300,"max_kg":21000}],"bunks":[{"name":"rear","rear_axles":"drive","center_mm":7100,"width_mm":2300,"height_mm":2800,"min_log_mm":3000,"max_log_mm":6000}]}`

// A rigid truck whose steering axle takes about a fifth of each bundle, or less.
pub const flatbed_json = `{"name":"Flatbed","max_total_kg":32000,"axle_groups":[{"name":"steer","kind":"steer","at_mm":0,"empty_kg":6000,"max_kg":7000},{"name":"drive","kind":"tridem","at_mm":6000,"empty_kg":5000,"max_kg":24000}],"bunks":[{"name":"bed","rear_axles":"drive","center_mm":4900,"width_mm":2300,"height_mm":2800,"min_log_mm":3000,"max_log_mm":6000}]}`

pub fn flatbed() -> Truck { json.decode<Truck>(flatbed_json) }

fn axles(name: Name, kind: AxleKind, at_mm: PositionMm, empty_kg: Kg) -> AxleGroup {
  AxleGroup { name, kind, at_mm, empty_kg, max_kg: 27_000 }
}

fn bunk(name: Name, rear_axles: Name, center_mm: PositionMm) -> Bunk {
  Bunk {
    name,
    rear_axles,
    center_mm,
    width_mm: 2_300,
    height_mm: 2_600,
    min_log_mm: 3_000,
    max_log_mm: 6_000,
  }
}

// A rigid truck that pulls a full trailer, which puts no weight on it.
pub fn drawbar() -> Truck {
  Truck {
    name: "Drawbar",
    max_total_kg: 64_000,
    axle_groups: [
      axles("steer", :steer, 0, 5_200),
      axles("drive", :tandem, 5_000, 6_000),
      axles("dolly", :tandem, 10_000, 2_500),
      axles("tail", :tandem, 18_000, 2_500),
    ],
    bunks: [bunk("truck", "drive", 4_500), bunk("a", "tail", 11_000), bunk("b", "tail", 17_000)],
  }
}

// A tractor and two semi-trailers, the second of which rests on the first.
pub fn b_train() -> Truck {
  Truck {
    name: "B-train",
    max_total_kg: 63_500,
    axle_groups: [
      axles("steer", :steer, 0, 5_000),
      axles("drive", :tandem, 5_000, 4_500),
      AxleGroup { ..axles("lead", :tridem, 12_500, 4_500), hitch_mm: 4_500 },
      AxleGroup { ..axles("pup", :tandem, 19_700, 3_000), hitch_mm: 11_700 },
    ],
    bunks: [bunk("a", "lead", 8_000), bunk("b", "pup", 16_500)],
  }
}

pub fn date(text: Str) -> Date { Date.parse(text) else panic("a test's dates are valid") }

// The highway on a summer's day.
pub fn highway_route() -> Route { Route { roads: [highway()], days: [date("2027-07-01")] } }

pub const pine_json = `{"name":"pine","density_kg_m3":500,"least_kg_m3":400}`
pub const birch_json = `{"name":"birch","density_kg_m3":1000,"least_kg_m3":900}`

pub fn pine() -> Wood { json.decode<Wood>(pine_json) }
pub fn birch() -> Wood { json.decode<Wood>(birch_json) }

// Each has its name for an id.
pub fn woods() -> Woods { Map.of([pine(), birch()], wood => (Text(wood.name), wood)) }

pub const spruce_json = `{"name":"spruce","logs":400,"logs_per_grab":8,"length_mm":4200,"thick_end_mm":340,"thin_end_mm":260}`

pub fn spruce() -> Pile { json.decode<Pile>(spruce_json) }

// A pile of `spruce()`'s size, with the name of its wood.
pub fn spruce_sized(wood_id: Name) -> Pile { Pile { ..spruce(), name: wood_id, wood_id } }

// The pile in README.md.
pub const long_spruce_json = `{"name":"spruce","logs":300,"logs_per_grab":6,"length_mm":5500,"thick_end_mm":340,"thin_end_mm":260}`

pub fn long_spruce() -> Pile { json.decode<Pile>(long_spruce_json) }

// These have no taper and are a shade under a cubic meter, so their weights are easy to work out.
pub fn cylinders() -> Pile {
  Pile {
    name: "cylinders",
    logs: 60,
    logs_per_grab: 4,
    length_mm: 3_536,
    thick_end_mm: 600,
    thin_end_mm: 600,
  }
}
