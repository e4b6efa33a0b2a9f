// A load's woods, as they're shown to people.
import json { Json }
import ./load { Load }
import ./report { CubicMeters, cubic_meters }
import ./wood { Woods }

// The unnamed wood has no id or name.
pub data WoodReport is Json {
  wood_id: Text?,
  name: Text?,
  volume_m3: CubicMeters,
  density_kg_m3: Int,
}

// One for each of the load's woods, or none if no pile names a wood.
pub fn reports_of(load: Load, saved: Woods) -> List<WoodReport>? {
  if load.woods.all(known => known.id is none) { return none }

  volumes_cm3 = load.volumes_cm3()
  List.filled_by(load.woods.size, i => {
    known = load.woods[i]
    WoodReport {
      wood_id: known.id,
      name: known.id.map(id => Text(wood.named(saved, id).name)),
      volume_m3: cubic_meters(volumes_cm3[i]),
      density_kg_m3: known.latest.density,
    }
  })
}
