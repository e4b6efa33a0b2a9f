import ./samples { date, highway }

fn season_of(from: Str, through: Str) -> Season {
  Season { name: "season", from: day_of(from), through: day_of(through), limits: highway().limits }
}

fn day_of(text: Str) -> DayOfYear { DayOfYear.read(text) else panic("a test's days are valid") }

fn every_day_of(year: Str) -> List<Date> { date("{year}-01-01").through(date("{year}-12-31")) }

// How many of a year's days a season covers, and the first and last of them.
fn days_covered(from: Str, through: Str, year: Str) -> Text {
  season = season_of(from, through)
  days = every_day_of(year).filter(day => season.covers(day))
  first = days.first() else return "none"
  "{days.size}, {first} to {days[days.size - 1]}"
}

// 2028 and 2400 are leap years, and 2027 and 2100 aren't.
test days_covered {
  "04-01", "04-01", "2027" => "1, 2027-04-01 to 2027-04-01"
  "01-01", "01-01", "2027" => "1, 2027-01-01 to 2027-01-01"
  "12-31", "12-31", "9999" => "1, 9999-12-31 to 9999-12-31"
  "02-29", "02-29", "2028" => "1, 2028-02-29 to 2028-02-29"
  "02-29", "02-29", "2400" => "1, 2400-02-29 to 2400-02-29"
  "02-29", "02-29", "2027" => "none"
  "02-29", "02-29", "2100" => "none"
  "02-29", "03-10", "2028" => "11, 2028-02-29 to 2028-03-10"
  "02-29", "03-10", "2027" => "10, 2027-03-01 to 2027-03-10"
  "02-20", "02-29", "2028" => "10, 2028-02-20 to 2028-02-29"
  "02-20", "02-29", "2027" => "9, 2027-02-20 to 2027-02-28"
  "02-20", "02-28", "2028" => "9, 2028-02-20 to 2028-02-28"
  "12-31", "01-01", "2027" => "2, 2027-01-01 to 2027-12-31"
  "04-02", "04-01", "2027" => "365, 2027-01-01 to 2027-12-31"
  "03-01", "02-29", "2028" => "366, 2028-01-01 to 2028-12-31"
  "03-01", "02-28", "2028" => "365, 2028-01-01 to 2028-12-31"
}

test "a season covers the days that are met by turning a calendar from its first to its last" {
  ends = ["01-01", "01-31", "02-01", "02-28", "02-29", "03-01", "07-15", "12-30", "12-31"]
  (from, through) = (each(ends), each(ends))

  // The walk starts in a leap year, and goes back to its start after New Year's Eve.
  pages = every_day_of("2028").map(day => Text("{day}"[5..]))
  var at = pages.find(from) else panic("a leap year has every day")
  var met = Set.of([pages[at]])
  while pages[at] != through {
    at = (at + 1) % pages.size
    met.add(pages[at])
  }

  season = season_of(from, through)
  for day in every_day_of("2027") + every_day_of("2028") {
    expect season.covers(day) == met.has("{day}"[5..])
  }
}

test "every day of a leap year reads back as it's written" {
  for day in every_day_of("2028") {
    text = Text("{day}"[5..])
    expect day_of(text) == DayOfYear { month: day.month, day: day.day }
    expect "{day_of(text)}" == text
  }
}
