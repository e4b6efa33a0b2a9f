// A road, and the weights that it allows through the year.
import json { Json }
import time { Date }
import ./truck { AxleKind }
import ./units { Kg, Name }

// What a road allows for the whole truck, and for each kind of axle group.
pub data RoadLimits is Json {
  total_kg: Kg,
  steer_kg: Kg,
  single_kg: Kg,
  tandem_kg: Kg,
  tridem_kg: Kg,
}

// What a limit applies to.
pub type Gauge = total | axles(AxleKind)

// Whether a weight is within the number that's posted for it.
pub spec fn RoadLimits.admit(self, gauge: Gauge, kg: Int) -> Bool {
  (gauge is :total and kg <= @total_kg)
    or (gauge is :axles(:steer) and kg <= @steer_kg)
    or (gauge is :axles(:single) and kg <= @single_kg)
    or (gauge is :axles(:tandem) and kg <= @tandem_kg)
    or (gauge is :axles(:tridem) and kg <= @tridem_kg)
}

pub fn RoadLimits.kg_for(self, gauge: Gauge) -> Kg {
  claim every kg: Int { (kg <= result) == @admit(gauge, kg) }

  match gauge {
    :total => @total_kg
    :axles(:steer) => @steer_kg
    :axles(:single) => @single_kg
    :axles(:tandem) => @tandem_kg
    :axles(:tridem) => @tridem_kg
  }
}

// A day that comes every year, written as 03-15.
pub data DayOfYear { month: Int, day: Int }

pub DayOfYear is Shown {
  fn text(self) -> Text { "{@month.zero_pad(2)}-{@day.zero_pad(2)}" }
}

pub DayOfYear is FromText {
  misfit = "must be a month and a day, such as 03-15"

  fn read(text: Str) -> DayOfYear? {
    date = try Date.parse("2000-{text}")  // That was a leap year, so 02-29 is accepted.
    DayOfYear { month: date.month, day: date.day }
  }
}

// Both ends are included. If `through` comes before `from`, the season runs over the new year.
pub data Season is Json { name: Name, from: DayOfYear, through: DayOfYear, limits: RoadLimits }

// A season starts once a year, so a date can be in this year's or in last year's.
pub spec fn Season.includes(self, date: Date) -> Bool {
  @run_includes(date.year, date) or @run_includes(date.year - 1, date)
}

// Whether a date is in the run of a season that starts in this year.
spec fn Season.run_includes(self, year: Int, date: Date) -> Bool {
  start = (year, @from.month, @from.day)
  end_year = if is_in_order(start, (year, @through.month, @through.day)) { year } else { year + 1 }
  day = (Int(date.year), Int(date.month), Int(date.day))
  is_in_order(start, day) and is_in_order(day, (end_year, @through.month, @through.day))
}

// Whether one year, month and day is no later than another.
spec fn is_in_order(a: (Int, Int, Int), b: (Int, Int, Int)) -> Bool {
  if a.0 != b.0 { a.0 < b.0 } else if a.1 != b.1 { a.1 < b.1 } else { a.2 <= b.2 }
}

pub fn Season.covers(self, date: Date) -> Bool {
  claim result == @includes(date)

  day = (Int(date.month), Int(date.day))
  first = (@from.month, @from.day)
  last = (@through.month, @through.day)
  if first <= last { first <= day and day <= last } else { first <= day or day <= last }
}

pub type Seasons = List<Season> where it.size <= 24, "must have at most 24 seasons"

// `limits` applies on the days that no season covers.
pub data Road is Json { name: Name, limits: RoadLimits, seasons: Seasons = [] }

// A weight has to be within every season that covers the day, or if none does, the usual limits.
// This calls none of the code that finds a limit, so that a slip there can't change it too.
pub spec fn Road.admits(self, day: Date, gauge: Gauge, kg: Int) -> Bool {
  if any season in @seasons { season.includes(day) } {
    every season in @seasons {
      if season.includes(day) { season.limits.admit(gauge, kg) }
    }
  } else {
    @limits.admit(gauge, kg)
  }
}

expect DayOfYear.read("03-15") == DayOfYear { month: 3, day: 15 }
expect DayOfYear.read("02-29") == DayOfYear { month: 2, day: 29 }
expect DayOfYear.read(each("02-30", "13-01", "3-15", "")) is none
