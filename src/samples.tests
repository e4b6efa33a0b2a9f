// Trucks, roads and wood that the tests share.
import json
import ./road { Road }

pub const highway_json = `{"name":"Highway 16","limits":{"total_kg":46000,"steer_kg":7000,"single_kg":9100,"tandem_kg":17000,"tridem_kg":24000},"seasons":[]}`

pub const forest_road_json = `{"name":"Forest road","limits":{"total_kg":50000,"steer_kg":7000,"single_kg":9100,"tandem_kg":18000,"tridem_kg":23000},"seasons":[{"name":"thaw","from":"03-15","through":"05-15","limits":{"total_kg":40000,"steer_kg":7000,"single_kg":6800,"tandem_kg":13500,"tridem_kg":18000}},{"name":"frost","from":"12-01","through":"02-15","limits":{"total_kg":55000,"steer_kg":7500,"single_kg":10000,"tandem_kg":20000,"tridem_kg":27000}}]}`

pub fn highway() -> Road { json.decode<Road>(highway_json) }
pub fn forest_road() -> Road { json.decode<Road>(forest_road_json) }
