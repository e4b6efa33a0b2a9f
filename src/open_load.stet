// A load that hasn't been cleared yet, and where it's going.
import json { Json }
import ./load { Load }
import ./route { Days }

pub type RoadIds = List<Text> where 1 <= it.size <= 50, "must have 1 to 50 roads"

// Only the roads' ids are kept, so a limit that the manager changes applies at once.
pub data Trip is Json { road_ids: RoadIds, days: Days }

pub data OpenLoad { truck_id: Text, trip: Trip, load: Load }
