import ./road { DayOfYear, RoadLimits, Season }
import ./samples { date, forest_road, highway, semi }

fn semis_limits(roads: List<Road>, days: [Str]) -> Limits {
  Route { roads, days: days.map(day => date(day)) }.limits_for(semi())
}

fn forest_tandem_kg(days: [Str]) -> Int { semis_limits([forest_road()], days).axles[1].kg }

// The thaw is from 03-15 through 05-15, and the frost, which allows more, from 12-01 through 02-15.
test forest_tandem_kg {
  ["2027-03-14"]               => 18_000
  ["2027-03-15"]               => 13_500
  ["2027-05-15"]               => 13_500
  ["2027-05-16"]               => 18_000
  ["2027-11-30"]               => 18_000
  ["2027-12-01"]               => 20_000
  ["2027-12-31", "2028-01-01"] => 20_000
  ["2028-02-15"]               => 20_000
  ["2028-02-29"]               => 18_000
  ["9999-04-01"]               => 13_500
  ["2027-02-15", "2027-02-16"] => 18_000
  ["2027-03-15", "2027-03-14"] => 13_500
}

test "each limit can come from a different place" {
  limits = semis_limits([highway(), forest_road()], ["2027-07-01"])
  expect limits.total == Limit { kg: 46_000, set_by: "Highway 16" }
  expect limits.axles == [
    Limit { kg: 6_500, set_by: "the truck's rating" },
    Limit { kg: 17_000, set_by: "Highway 16" },
    Limit { kg: 23_000, set_by: "Forest road" },
  ]
}

test "where seasons overlap, the stricter of each limit applies" {
  var road = forest_road()
  day = DayOfYear { month: 4, day: 1 }
  limits = RoadLimits { ..road.limits, total_kg: 30_000 }
  road.seasons.push(Season { name: "bridge work", from: day, through: day, limits })

  on_the_day = semis_limits([road], ["2027-04-01"])
  expect on_the_day.total == Limit { kg: 30_000, set_by: "Forest road (bridge work)" }
  expect on_the_day.axles[1] == Limit { kg: 13_500, set_by: "Forest road (thaw)" }
  expect semis_limits([road], ["2027-04-02"]).total.kg == 40_000
}

test "each kind of axle group has its own limit" {
  kinds = truck.AxleKind.all
  expect kinds.map(kind => Int(highway().limits.kg_for(:axles(kind))))
    == [7_000, 9_100, 17_000, 24_000]
}

test "a trip is over when its last day has ended in every time zone" {
  route = Route { roads: [], days: [date("2027-03-02"), date("2027-03-01")] }
  end = date("2027-03-03").start_of_day() + 12h
  expect not route.is_over(end - 1s) and route.is_over(end)
}
