// What a load has learned of each of its woods. The scales weigh them together, so whatever wasn't
// expected is put down to the woods that have come or gone.
import ./apportion { apportion }
import ./wood { Density, Woods, cm3_per_m3 }

// How a wood stood at a believable reading. A scale's error can leave `kg` under 0.
pub data Standing { cm3: Int, kg: Int, density: Density }

pub data LoadWood {
  id: Text?,  // The piles that name no wood count as one more.
  first_density: Density,
  latest: Standing,
  basis: Standing,  // At the last believable reading before the latest accepted change.
}

pub fn LoadWood.new(take id: Text?, first_density: Density) -> LoadWood {
  unweighed = Standing { cm3: 0, kg: 0, density: first_density }
  LoadWood { id, first_density, latest: unweighed, basis: unweighed }
}

pub fn LoadWood.least_density(self, saved: Woods) -> Density {
  id = @id else return wood.lightest_density
  wood.named(saved, id).least_kg_m3
}

// What a payload says of each wood. `volumes_cm3` has how much of each is on the truck.
pub fn learn(
  woods: [LoadWood],
  volumes_cm3: [Int],
  payload_kg: Int,
  saved: Woods,
) -> List<LoadWood> {
  weights_kg = share_payload(woods, volumes_cm3, payload_kg)
  List.filled_by(woods.size, i => {
    (cm3, kg) = (volumes_cm3[i], weights_kg[i])
    density = woods[i].density_at(cm3, kg, woods[i].least_density(saved))
    LoadWood { ..woods[i], latest: Standing { cm3, kg, density } }
  })
}

fn share_payload(woods: [LoadWood], volumes_cm3: [Int], payload_kg: Int) -> List<Int> {
  expected_kg = List.filled_by(woods.size, i => woods[i].expected_kg(volumes_cm3[i]))
  if volumes_cm3.all(cm3 => cm3 == 0) { return expected_kg }

  changes_cm3 = List.filled_by(woods.size, i => woods[i].change_cm3(volumes_cm3[i]))
  parts = if changes_cm3.any(cm3 => cm3 > 0) { changes_cm3[..] } else { volumes_cm3 }
  shares_kg = apportion(payload_kg - expected_kg.sum(), parts)
  List.filled_by(woods.size, i => expected_kg[i] + shares_kg[i])
}

fn LoadWood.expected_kg(self, cm3: Int) -> Int {
  if cm3 == 0 { return 0 }
  @basis.kg + (cm3 - @basis.cm3) * @basis.density / cm3_per_m3
}

// A wood that's off the truck takes no share, however much of it has gone.
fn LoadWood.change_cm3(self, cm3: Int) -> Int {
  if cm3 == 0 { 0 } else { (cm3 - @basis.cm3).abs() }
}

// The starting density counts for this much weighed wood. That keeps a scale's error from swamping
// the estimate when there are only a few logs, and hardly matters once there are more.
const guess_cm3 = 500_000

// The density that comes nearest to explaining this weight, out of those that the wood can have.
pub fn LoadWood.density_at(self, cm3: Int, kg: Int, least: Density) -> Density {
  density = (kg * cm3_per_m3 + @first_density * guess_cm3) / (cm3 + guess_cm3)
  density.clamp(least, wood.heaviest_density)
}

// The weight that would give this density.
pub fn LoadWood.weight_at(self, cm3: Int, density: Density) -> Int {
  (density * (cm3 + guess_cm3) - @first_density * guess_cm3).ceil_div(cm3_per_m3)
}
