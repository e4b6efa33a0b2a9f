// The tests of each part are beside it, and share these helpers.
import random
import ./load_steps { add, load_of, read_scales }
import ./samples { cylinders, semi, spruce, spruce_sized }
import ./truck { AxleGroup }
import ./units { PositionMm }

fn empty_semi() -> Load { load_of(semi(), [cylinders(), spruce()], 1_000) }

// Reads the scales with only the trailer's changed, and says whether that's believed.
fn Load.believes(edit self, trailer_kg: Kg) -> Bool {
  read_scales(edit self, [5_000, 4_500, trailer_kg])
  @reading?.is_doubtful == false
}

// One to four vehicles, each a semi-trailer or on its own two groups, with a bunk on each. Bunks
// and hitches go to the ends of their overhangs.
fn any_truck(edit rng: random.Rng) -> Truck {
  var groups = List<AxleGroup>(), bunks = List<Bunk>(), front_mm = 0, rear_mm = 3_000
  for vehicle in 0..rng.between(1, 4) {
    is_semi = vehicle > 0 and rng.chance(0.6)
    if is_semi {
      front_mm = somewhere_on(edit rng, front_mm, rear_mm)
    } else {
      front_mm = rear_mm + 1_000
      groups.push(group_at("front {vehicle}", front_mm, none))
    }

    rear_mm = max(front_mm, rear_mm) + rng.between(3_000, 7_000)
    name: Name = "rear {vehicle}"
    groups.push(group_at(name, rear_mm, if is_semi { front_mm } else { none }))
    center_mm = somewhere_on(edit rng, front_mm, rear_mm)
    bunks.push(Bunk { ..semi().bunks[0], name, rear_axles: name, center_mm })
  }

  Truck { name: "any", max_total_kg: 500_000, axle_groups: groups, bunks }
}

fn somewhere_on(edit rng: random.Rng, front_mm: Int, rear_mm: Int) -> PositionMm {
  overhang_mm = (rear_mm - front_mm) / 2
  rng.between(max(front_mm - overhang_mm, 0), rear_mm + overhang_mm)
}

fn group_at(name: Name, at_mm: PositionMm, hitch_mm: PositionMm?) -> AxleGroup {
  AxleGroup { name, kind: :tandem, at_mm, hitch_mm, empty_kg: 5_000, max_kg: 500_000 }
}

fn any_change(edit rng: random.Rng, load: Load) -> Change {
  bunks = load.truck.bunks
  (from, to) = (bunks[rng.below(bunks.size)].name, bunks[rng.below(bunks.size)].name)
  thick_ends = Facing.all[rng.below(2)]
  if load.top_of(from) is some(top) and rng.chance(0.5) {
    logs = rng.between(1, top.logs)
    if rng.chance(0.3) { return :remove(Removal { from, logs }) }
    return :shift(Shift { from, logs, to, thick_ends })
  }

  add(load.piles[rng.below(2)].name, rng.between(1, 3), to, thick_ends)
}

test "a wood starts at the density that was saved when the load first named it" {
  var saved = samples.woods(), load = Load(semi(), [spruce_sized("pine")], 800, saved)
  for id in ["pine", "birch"] {
    saved[id] = wood.Wood { ..wood.named(saved, id), density_kg_m3: 1_200 }
  }

  load.add_pile(Pile { ..spruce_sized("pine"), name: "more pine" }, saved)
  load.add_pile(spruce_sized("birch"), saved)
  load.add_pile(spruce(), saved)
  expect ["pine", "more pine", "birch", "spruce"].map(
    pile => Int(load.density_of(add(pile, 1, "rear")))
  ) == [500, 500, 1_200, 800]
}
