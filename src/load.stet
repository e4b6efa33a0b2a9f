// A truck as it's being filled: what's on it, and what it's thought to weigh.
part load_bundles, load_change, load_prediction, load_reading, load_doubt
part load_retraction, load_upgrade

import json { Json }
import server/store
import ./load_wood { LoadWood, Standing }
import ./route { Route }
import ./scale_mark { ScaleMark, Stay, Weighing, wobble_kg }
import ./truck { Bunk, Truck }
import ./units { Kg, Name }
import ./weights { Weights }
import ./wood { Density, Facing, LogCount, Pile, Piles, Woods, cm3_per_m3 }

pub type Refusal =
  | unknown_pile
  | unknown_bunk
  | not_enough_logs
  | too_many_bundles
  | too_many_piles
  | pile_exists
  | stale_revision
  | wrong_axles
  | nothing_to_retract

pub Refusal is Json

// All that reports and readings have made of a load, and so all that a retraction brings back.
pub type Tally {
  pub readonly stacks: List<List<Bundle>>,  // One for each bunk, from the bottom up.
  pub readonly woods: List<LoadWood>,       // In the order that the piles first name them.
  pub readonly weights: Weights,
  pub readonly empty_weights: Weights,
  corrections: Int,        // The number of shifts and removals from an overloaded truck.
  marks: List<ScaleMark>,  // One for each group, once there has been a reading.
  has_changed: Bool,       // Since the last believable reading.
  heaviest_kg: Int,        // Of the believable totals since the last accepted change, or else 0.
}

pub Tally is store.Row
Tally is Equal

fn Tally.fits(self, truck: Truck) -> Bool {
  @stacks.size == truck.bunks.size
    and @corrections >= 0
    and @weights.axles_kg.size == truck.axle_groups.size
    and @empty_weights.axles_kg.size == truck.axle_groups.size
}

pub type Load {
  pub readonly truck: Truck,
  pub readonly piles: Piles,
  pub readonly tally: Tally,
  pub readonly reading: Reading? = none,  // The latest one, until a report or a retraction.
  pub readonly revision: Int = 0,         // The number of reports, readings and retractions.

  // Whether the last thing to raise the revision was a refused report or a retraction.
  pub readonly may_lack_a_report: Bool = false,
  guessed_density: Density,
  checkpoint: Tally? = none,  // From just before the report that can be retracted.
}
  claim @tally.fits(@truck)
  claim if @checkpoint is some(before) { before.fits(@truck) }
  claim if @reading is some(reading) { reading.axles_kg == @tally.weights.axles_kg }

  // No reading outlasts a change to what's on the truck, and the revision that it had never comes
  // back.
  claim every method {
    if @tally.stacks != old @tally.stacks { @reading is none and @revision > old @revision }
  }
  claim every method { @revision >= old @revision and @truck == old @truck }

Load is Equal

pub fn Load.new(
  take truck: Truck,
  take piles: Piles,
  guessed_density: Density,
  saved: Woods,
) -> Load {
  claim result.reading is none and result.revision == 0 and result.truck == truck
  claim result.tally.corrections == 0 and result.checkpoint is none and not result.may_lack_a_report

  weights = listed_empty_weights(truck)
  stacks = truck.bunks.map(_ => List<Bundle>())
  var woods = List<LoadWood>()
  for pile in piles { start_wood(edit woods, pile, guessed_density, saved) }
  tally = Tally {
    stacks,
    woods,
    weights,
    empty_weights: weights,
    corrections: 0,
    marks: [],
    has_changed: false,
    heaviest_kg: 0,
  }

  Load { truck, piles, tally, guessed_density }
}

// Adds a pile's wood, unless an earlier pile is of the same.
fn start_wood(edit woods: List<LoadWood>, pile: Pile, guessed_density: Density, saved: Woods) {
  if woods.any(known => known.id == pile.wood_id) { return }
  density = if pile.wood_id is some(id) {
    wood.named(saved, id).density_kg_m3
  } else {
    guessed_density
  }

  woods.push(LoadWood(pile.wood_id, density))
}

fn listed_empty_weights(truck: Truck) -> Weights {
  Weights(truck.axle_groups.map(group => Int(group.empty_kg)))
}

// Whether this may replace `earlier` at the time `now`. A new revision has no reading, or one that
// has just been made of the same logs. So an old copy of a load can't bring its reading back.
pub fn Load.can_follow(self, earlier: Load, now: Moment) -> Bool {
  if @revision == earlier.revision {
    @tally.stacks == earlier.tally.stacks
      and @reading == earlier.reading
      and @tally.weights == earlier.tally.weights
  } else {
    @revision > earlier.revision
      and (@reading is none or (@reading?.at == now and @tally.stacks == earlier.tally.stacks))
  }
}

// ## Piles

spec fn Load.first_density_of(self, pile: Pile, saved: Woods) -> Density {
  if pile.wood_id is some(id) and saved.get(id) is some(named) {
    named.density_kg_m3
  } else {
    @guessed_density
  }
}

// This changes nothing on the truck, so a reading stays good.
pub fn Load.add_pile(edit self, take pile: Pile, saved: Woods) {
  claim identical(self, Load {
    ..old self,
    piles: @piles,
    tally: Tally { ..old @tally, woods: @tally.woods },
  })

  claim @tally.woods.size >= old @tally.woods.size
    and @tally.woods[..old @tally.woods.size] == old @tally.woods
  claim if succeeds { @piles == old @piles + [pile] }
  claim fails == ((old @piles).any(other => other.name == pile.name) or old @piles.size == 20)
  claim if fails { identical(self, old self) }

  claim if succeeds {
    if (old @tally.woods).any(known => known.id == pile.wood_id) {
      @tally.woods == old @tally.woods
    } else {
      @tally.woods == old @tally.woods + [LoadWood(pile.wood_id, @first_density_of(pile, saved))]
    }
  }

  if @piles.any(other => other.name == pile.name) { fail Refusal.pile_exists }
  if @piles.size == wood.max_piles { fail Refusal.too_many_piles }

  start_wood(edit @tally.woods, pile, @guessed_density, saved)

  // allow(slow-guard): it compares 20 names at most.
  @piles.push(pile)
}
