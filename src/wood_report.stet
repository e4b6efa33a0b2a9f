// A load's woods, as they're shown to people, and what the fleet remembers of them.
import format { Flat }
import json { Json }
import server/store
import ./apportion { apportion }
import ./load { Load }
import ./report { CubicMeters, cubic_meters }
import ./wood { Wood, Woods }

// The unnamed wood has no id or name.
pub data WoodReport is Json {
  wood_id: Text?,
  name: Text?,
  volume_m3: CubicMeters,
  density_kg_m3: Int,
}

// On a sheet, a wood also has its share of the payload.
pub data SheetWood is Json { report: Flat<WoodReport>, kg: Int }

// One for each of the load's woods, or none if no pile names a wood.
pub fn reports_of(load: Load, saved: Woods) -> List<WoodReport>? {
  if load.tally.woods.all(known => known.id is none) { return none }

  volumes_cm3 = load.volumes_cm3()
  List.filled_by(load.tally.woods.size, i => {
    known = load.tally.woods[i]
    WoodReport {
      wood_id: known.id,
      name: known.id.map(id => Text(wood.named(saved, id).name)),
      volume_m3: cubic_meters(volumes_cm3[i]),
      density_kg_m3: known.latest.density,
    }
  })
}

// The same, of the woods on a truck that has a believable reading. A weight under 0 shows as 0, and
// the others shrink in proportion.
pub fn for_sheet(load: Load, saved: Woods, payload_kg: Int) -> List<SheetWood>? {
  require payload_kg > 0
  claim (result is none) == load.tally.woods.all(known => known.id is none)
  claim if result is some(woods) {
    woods.sum(shown => shown.kg) == payload_kg and every shown in woods { shown.kg >= 0 }
  }

  reports = try reports_of(load, saved)
  aboard = List.filled_by(reports.size, i => i).filter(i => load.tally.woods[i].latest.cm3 > 0)
  shares_kg = apportion(payload_kg, aboard.map(i => max(load.tally.woods[i].latest.kg, 0)))
  List.filled_by(aboard.size, at => SheetWood {
    report: Flat(reports[aboard[at]]),
    kg: shares_kg[at],
  })
}

// With less of a wood aboard, its density says too little to be remembered.
const telling_m3: CubicMeters = 5

// The saved wood, once a load with this on its sheet has been cleared.
pub fn WoodReport.remembered_in(self, saved: Wood) -> Wood {
  claim result.name == saved.name and result.least_kg_m3 == saved.least_kg_m3

  // However wrong a load's scales were, its sheet moves a density by at most half of the gap.
  claim 2 * (result.density_kg_m3 - saved.density_kg_m3).abs()
    <= (@density_kg_m3 - saved.density_kg_m3).abs() + 1

  if @volume_m3 < telling_m3 { return saved }
  halfway = (saved.density_kg_m3 + @density_kg_m3) / 2
  Wood { ..saved, density_kg_m3: max(halfway, saved.least_kg_m3) }
}

// A retraction leaves a load like one that never had the report, so their sheets' woods are the
// same.
pub proof fn ignores_retractions(a: Load, b: Load, saved: Woods, payload_kg: Int) {
  require a.is_like(b) and payload_kg > 0
  claim for_sheet(a, saved, payload_kg) == for_sheet(b, saved, payload_kg)
}

// ## Sheets that earlier builds saved

pub SheetWood is store.Row {
  version = 2

  fn upgrade(take old: SheetWoodV1) -> SheetWood { with_report(old) }
}

data SheetWoodV1 {
  wood_id: Text?,
  name: Text?,
  volume_m3: CubicMeters,
  density_kg_m3: Int,
  kg: Int,
}

pub SheetWoodV1 is store.Row

fn with_report(take saved: SheetWoodV1) -> SheetWood {
  SheetWoodV1 { wood_id, name, volume_m3, density_kg_m3, kg } = take saved
  SheetWood { report: Flat(WoodReport { wood_id, name, volume_m3, density_kg_m3 }), kg }
}
