// Woods, and the piles at the landing. A log is taken to be a cone with its tip cut off.
import json { Json }
import ./units { LogLengthMm, Name, are_distinct }

// In kg for each cubic meter of solid wood, with its bark.
pub type Density = Int where lightest_density <= it <= heaviest_density

pub const lightest_density = 200
pub const heaviest_density = 1_500

// A kind of wood that a fleet hauls. `least_kg_m3` is the lightest that it can be.
pub data Wood is Json { name: Name, density_kg_m3: Density, least_kg_m3: Density }
  where least_kg_m3 <= density_kg_m3, "least_kg_m3 can't be over density_kg_m3"

// The woods that a load's piles name, by id, as they're saved now.
pub type Woods = Map<Text, Wood>

pub fn named(saved: Woods, id: Str) -> read Wood {
  saved.get(id) else panic("a load's woods have been looked up")
}

pub type DiameterMm = Int where 20 <= it <= 2_000
pub type LogCount = Int where 1 <= it <= 100
pub type PileSize = Int where 1 <= it <= 100_000

// Logs that are about alike. The measures are those of an average one.
pub data Pile is Json {
  name: Name,
  logs: PileSize,
  logs_per_grab: LogCount,
  length_mm: LogLengthMm,
  thick_end_mm: DiameterMm,
  thin_end_mm: DiameterMm,
  wood_id: Text? = none,
} where thin_end_mm <= thick_end_mm, "thin_end_mm can't be over thick_end_mm"

pub const max_piles = 20

pub type Piles = List<Pile>
  where 1 <= it.size <= max_piles, "must have 1 to 20 piles",
    are_distinct(it.map(pile => pile.name)), "must have different names"

// The end of the truck that a bundle's thick ends face.
pub type Facing = front | rear

pub const cm3_per_m3 = 1_000_000

// This is πL(D² + Dd + d²) / 12, with 355/113 for π.
pub fn Pile.log_cm3(self) -> Int {
  (thick, thin) = (@thick_end_mm, @thin_end_mm)
  355 * @length_mm * (thick * thick + thick * thin + thin * thin) / (113 * 12 * 1_000)
}

// Rounded up, so that no log is weightless.
pub fn Pile.weight_kg(self, logs: LogCount, density: Int) -> Int {
  (logs * @log_cm3() * density).ceil_div(cm3_per_m3)
}

// How far a log's center of mass is behind its middle.
pub fn Pile.offset_mm(self, thick_ends: Facing) -> Int {
  (thick, thin) = (@thick_end_mm, @thin_end_mm)
  toward_thick_end =
    @length_mm * (thick * thick - thin * thin) / (4 * (thick * thick + thick * thin + thin * thin))

  match thick_ends {
    :front => -toward_thick_end
    :rear => toward_thick_end
  }
}
