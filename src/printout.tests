import ./load { Bundle, Load }
import ./load_steps { add, load_of, make, read_scales }
import ./samples { date, highway_route, semi, spruce, spruce_sized }
import ./wood { Pile }

test "a sheet is printed in columns" {
  morning = date("2027-07-01").start_of_day() + 8h
  var load = load_of(semi(), [spruce()], 900)
  make(edit load, add("spruce", 8, "middle"))
  read_scales(edit load, [5_100, 5_300, 5_800], now: morning)

  expect text_of("a1", sheet.issue(load, highway_route(), morning + 1m, "ann", samples.woods()))
    == """
      LOAD SHEET a1

      Truck     Semi
      Roads     Highway 16
      Valid on  2027-07-01
      Weighed   2027-07-01 08:00:00 UTC
      Cleared   2027-07-01 08:01:00 UTC by ann
      Wood      2200 kg, 2.389 m³, about 917 kg/m³

      Axles    Weight kg  Limit kg  Set by
      steer         5100      6500  the truck's rating
      drive         5300     17000  Highway 16
      trailer       5800     24000  Highway 16
      Total        16200     46000  Highway 16

      Bunk    Pile    Logs  Thick ends
      middle  spruce     8  front

      """
}

test "each wood on the truck has a line, with those of its piles that were drawn on" {
  (pine, saved) = (spruce_sized("pine"), samples.woods())
  piles = [
    Pile { ..pine, name: "a" },
    spruce_sized("birch"),
    spruce(),
    Pile { ..pine, name: "b" },
    pine,
  ]
  var load = Load(semi(), piles, 900, saved)
  for pile in ["spruce", "b", "a"] { make(edit load, add(pile, 8, "middle")) }

  read_scales(edit load, [5_200, 6_200, 7_400], saved)
  expect text_of("a1", sheet.issue(load, highway_route(), Moment.epoch(), "ann", saved))
    .contains("""
      Highway 16

      Wood       Weight kg     m³  kg/m³  Piles
      pine            2563  4.778    532  a, b
      (unnamed)       2237  2.389    930  spruce

      Bunk
      """)
}
