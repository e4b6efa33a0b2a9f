// A load that hasn't been cleared yet, and where it's going.
import json { Json }
import ./load { Load, Refusal }
import ./route { Days }
import ./units { Kg }
import ./wood { Pile, Woods }

pub type RoadIds = List<Text> where 1 <= it.size <= 50, "must have 1 to 50 roads"

// Only the roads' ids are kept, so a limit that the manager changes applies at once.
pub data Trip is Json { road_ids: RoadIds, days: Days }

pub data OpenLoad { truck_id: Text, trip: Trip, load: Load }

// Whether this may be saved in place of `earlier` at the time `now`.
pub fn OpenLoad.can_follow(self, earlier: OpenLoad, now: Moment) -> Bool {
  @truck_id == earlier.truck_id
    and @load.truck == earlier.load.truck
    and @load.can_follow(earlier.load, now)
}

pub data Retraction is Json { revision: Int }

// `axles_kg` has a weight for each of the truck's groups, by name.
pub data ScaleReading is Json { revision: Int, axles_kg: Map<Text, Kg> }

// What a loader can send about an open load, apart from a report of a change.
pub type Entry = retraction(Retraction) | reading(ScaleReading) | trip(Trip) | pile(Pile)

// `saved` has the woods that the load or the entry names.
pub fn OpenLoad.record(edit self, entry: Entry, saved: Woods, now: Moment) {
  claim @can_follow(old self, now)

  // A reading counts only at the revision that it names, and each weight goes to its own group.
  claim if succeeds and entry is :reading(sent) {
    sent.revision == old @load.revision and every i, group in @load.truck.axle_groups {
      sent.axles_kg.get(group.name) is some(kg) and kg == @load.tally.weights.axles_kg[i]
    }
  }

  claim if entry is not :reading(_) { @load.reading is none or @load.reading == old @load.reading }

  // A retraction never takes back a pile or a trip, and no earlier reading counts after it.
  claim if entry is :retraction(sent) {
    @trip == old @trip
      and @load.piles == old @load.piles
      and if succeeds {
        sent.revision == old @load.revision and @load.reading is none
      }
  }

  claim if fails { identical(self, old self) }

  match entry {
    :retraction(sent) => @load.retract(sent.revision)
    :reading(sent) => {
      groups = @load.truck.axle_groups
      if sent.axles_kg.size != groups.size { fail Refusal.wrong_axles }
      axles_kg = groups.map(group => sent.axles_kg.get(group.name) else fail Refusal.wrong_axles)
      @load.weigh(sent.revision, axles_kg, now, saved)
    }
    :trip(trip) => @trip = trip
    :pile(pile) => @load.add_pile(pile, saved)
  }
}
