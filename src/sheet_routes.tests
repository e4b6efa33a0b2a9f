import server/scenarios { day, kill, start, wait }
import ./samples {
  forest_road_json, highway_json, long_spruce_json, pine_json, rigid_json, two_bunk_semi_json,
}
import ./scenes {
  Landing, add_row, mixed_landing, nearly_full_landing, of_each_wood, two_woods_landing,
  saved_densities, one_grab, open_landing, rigid_landing, sign_up, trip_json, weighed_landing,
  report_first, with_server,
}

with scenarios

test "a sheet shows the reading, closes the load and frees the truck" {
  with_server(() => {
    ann = sign_up("ann")
    landing = weighed_landing(ann)
    issued = landing.clear()
    expect issued.status() == 201 and issued.text_at("cleared_by") == "ann"
    expect issued.int_at("weights.total_kg") == 16_200 and issued.int_at("payload_kg") == 2_200
    expect issued.int_at("weights.axle_groups.2.kg") == 5_800
    expect issued.json_at("volume_m3") == "2.389"

    for reply in [landing.clear(), landing.report(one_grab, revision: 2), landing.look()] {
      expect reply.text_at("error") == "cleared"
    }

    expect ann.delete("/trucks/{landing.truck_id}").status() == 204
    expect ann.delete("/roads/{landing.road_id}").status() == 204
    expect ann.get("/sheets/{landing.id}").body == issued.body
    expect ann.get("/sheets/{landing.id}/text").body.starts_with("LOAD SHEET {landing.id}\n")
    expect ann.get("/sheets").text_at("items.0.id") == landing.id
  })
}

test "any change needs a new reading before the load is cleared" {
  change = each(
    one_grab,
    `{"type":"shift","from":"middle","logs":1,"to":"middle","thick_ends":"front"}`,
    `{"type":"remove","from":"middle","logs":1}`,
  )

  with_server(() => {
    landing = weighed_landing(sign_up("ann"))
    expect landing.report(change, revision: 2).status() == 200
    expect landing.clear().text_at("error") == "not_weighed"

    // This was taken before the change, and arrives after it.
    expect landing.weigh(5_100, 5_300, 5_800, revision: 2).status() == 409
    expect landing.clear().text_at("error") == "not_weighed"

    expect landing.weigh(5_100, 5_400, 6_000, revision: 3).status() == 200
    expect landing.clear().status() == 201
  })
}

test "a clearance that was refused is tried again under the same key, and then replayed" {
  with_server(() => {
    landing = scenes.seventy_logs_landing(sign_up("ann"))
    _ = landing.add(1, "spruce", "rear")
    refused = landing.with_key("b").clear()
    expect refused.status() == 409 and refused.text_at("error") == "not_weighed"

    _ = landing.weigh(6_165, 14_995, 20_600)
    issued = landing.with_key("b").clear()
    expect issued.status() == 201 and issued.int_at("weights.total_kg") == 41_760
    repeat = landing.with_key("b").clear()
    expect repeat.status() == 201 and repeat.body == issued.body
  })
}

test "an empty truck isn't cleared, and nor is one whose latest reading is doubtful" {
  with_server(() => {
    ann = sign_up("ann")
    unloaded = open_landing(ann)
    _ = unloaded.weigh(5_000, 4_500, 4_500, revision: 0)
    expect unloaded.clear().text_at("error") == "empty"

    landing = weighed_landing(ann)
    expect landing.weigh(5_100, 5_300, 1, revision: 2).text_at("next.action") == "check_scales"
    expect landing.clear().text_at("error") == "doubtful_reading"
  })
}

test "a load whose wood weighs nothing, or less, isn't cleared" {
  with_server(() => {
    landing = open_landing(sign_up("ann"), two_bunk_semi_json, long_spruce_json)
    expect landing.weigh(5_000, 4_500, 4_500, revision: 0).status() == 200
    expect landing.add(1, "spruce", "rear", revision: 1).status() == 200
    for i, trailer_kg in [4_460, 4_500] {
      expect landing.weigh(5_000, 4_500, trailer_kg, revision: 2 + i).status() == 200
      expect landing.clear().status() == 409 and landing.clear().text_at("error") == "no_payload"
    }

    expect landing.weigh(5_000, 4_520, 4_800, revision: 4).status() == 200
    expect landing.clear().int_at("payload_kg") == 320
  })
}

test "the numbers from before a bundle went on can't clear the load, or ask for more" {
  with_server(() => {
    landing = weighed_landing(sign_up("ann"))
    expect landing.report(one_grab, revision: 2).status() == 200
    expect landing.weigh(5_100, 5_300, 5_800, revision: 3).text_at("next.action") == "check_scales"
    expect landing.clear().text_at("error") == "doubtful_reading"

    // The scales come unstuck.
    expect landing.weigh(5_200, 6_100, 7_100, revision: 4).text_at("next.action") == "add"
    expect landing.clear().status() == 201
  })
}

test "a far lighter reading doesn't replace an overloaded one" {
  with_server(() => {
    landing = nearly_full_landing(sign_up("ann"))
    expect landing.add(6, "spruce", "rear", revision: 4).status() == 200
    expect landing.weigh(6_330, 16_670, 24_500, revision: 5).text_at("next.action") == "remove"
    expect landing.weigh(6_330, 16_670, 24_100, revision: 6).text_at("next.action") == "remove"
    expect landing.weigh(6_330, 16_670, 23_999, revision: 7).text_at("next.action")
      == "check_scales"
    expect landing.weigh(6_330, 16_670, 24_000, revision: 8).text_at("next.action") == "remove"
    expect landing.weigh(5_500, 10_000, 12_000, revision: 9).text_at("next.action")
      == "check_scales"
    expect landing.clear().text_at("error") == "doubtful_reading"

    expect landing.add(6, "spruce", "back", revision: 10).status() == 422
    expect landing.weigh(5_500, 10_000, 12_000, revision: 11).text_at("next.action")
      == "check_scales"
  })
}

test "a lighter reading is believed once logs have come off" {
  with_server(() => {
    landing = nearly_full_landing(sign_up("ann"))
    expect landing.add(6, "spruce", "rear", revision: 4).status() == 200
    expect landing.weigh(6_330, 16_670, 24_500, revision: 5).status() == 200
    expect landing.report(`{"type":"remove","from":"rear","logs":4}`, revision: 6).status() == 200

    // 480 kg are spare, a log weighs 384 kg, and the margin is now 30%.
    expect landing.weigh(6_300, 16_420, 22_800, revision: 7).text_at("next.action") == "stop"
    expect landing.clear().status() == 201
  })
}

test "a load is cleared at today's limit, and not a kilogram over it" {
  (listed, exact) = each(("17000", 5_300), ("46000", 16_200))
  with_server(() => {
    landing = weighed_landing(sign_up("ann"))
    road = "/roads/{landing.road_id}"
    _ = landing.client.put(road, highway_json.replace(listed, "{exact - 1}"))
    expect landing.clear().text_at("error") == "overloaded"

    _ = landing.client.put(road, highway_json.replace(listed, "{exact}"))
    expect landing.clear().status() == 201
  })
}

test "a load is cleared at its steering axle's least weight, and not a kilogram under it" {
  (field, least_kg) = each(("", 2_000), (`"min_kg":2500,`, 2_500))
  with_server(() => {
    landing = rigid_landing(sign_up("ann"), rigid_json.replace(`"at_mm":0,`, `"at_mm":0,` + field))
    expect landing.add(16, "spruce", "rear", revision: 1).status() == 200
    light_kg = [1_999, 2_000, 2_499].filter(kg => kg < least_kg)
    for i, steer_kg in light_kg {
      reply = landing.weigh(steer_kg, 13_500, revision: 2 + i)
      expect reply.text_at("next.action") == "too_light" and not reply.contains(`"change"`)
      expect reply.text_at("next.say").contains("steer")
        and reply.text_at("next.say").contains("{least_kg}")
      expect landing.clear().status() == 409 and landing.clear().text_at("error") == "too_light"
    }

    expect landing.weigh(least_kg, 13_500, revision: 2 + light_kg.size).text_at("next.action")
      == "stop"
    expect landing.clear().status() == 201
  })
}

test "a load that has missed its days needs new ones" {
  with_server(() => {
    landing = weighed_landing(sign_up("ann"))
    wait(day * 2)
    expect landing.look().text_at("next.action") == "change_trip"
    expect landing.clear().text_at("error") == "trip_over"

    _ = landing.client.put("/loads/{landing.id}/trip", trip_json(landing.road_id, "2027-03-03"))
    expect landing.clear().text_at("days.0") == "2027-03-03"
  })
}

test "a reply and a sheet have the strictest limits of all the trip's roads and days" {
  with_server(() => {
    ann = sign_up("ann")
    landing = weighed_landing(ann)
    forest_id = add_row(ann, "/roads", forest_road_json.replace("40000", "47000"))
    trip = `{"road_ids":["A","B"],"days":["2027-03-14","2027-03-15"]}`
      .replace("A", landing.road_id)
      .replace("B", forest_id)

    guidance = ann.put("/loads/{landing.id}/trip", trip)
    issued = landing.clear()
    expect issued.json_at("roads") == `["Highway 16","Forest road"]`
    expect issued.json_at("days") == `["2027-03-14","2027-03-15"]`
    for (reply, at) in [(guidance, "estimate"), (guidance, "next.predicted"), (issued, "weights")] {
      expect reply.json_at("{at}.total_limit") == `{"kg":46000,"set_by":"Highway 16"}`
      expect reply.json_at("{at}.axle_groups.0.limit")
        == `{"kg":6500,"set_by":"the truck's rating"}`
      expect reply.json_at("{at}.axle_groups.1.limit")
        == `{"kg":13500,"set_by":"Forest road (thaw)"}`
    }
  })
}

// ## Scales that stick

fn expect_doubted(landing: Landing) {
  expect landing.look().text_at("next.action") == "check_scales"
  refused = landing.clear()
  expect refused.status() == 409 and refused.text_at("error") == "doubtful_reading"
}

// A bundle for the flatbed.
fn in_bed(logs: Int) -> Text {
  `{"type":"add","pile":"spruce","logs":LOGS,"bunk":"bed","thick_ends":"rear"}`.replace(
    "LOGS",
    "{logs}",
  )
}

test "a stuck scale is noticed on a group that takes little of each bundle" {
  (first_kg, second_kg) = each((6_000, 6_000), (6_000, 6_040), (6_600, 7_810))
  with_server(() => {
    landing = open_landing(sign_up("ann"), samples.flatbed_json, long_spruce_json)
    _ = landing.weigh(6_000, 5_000, revision: 0)
    _ = landing.report(in_bed(12), revision: 1)
    expect landing.weigh(first_kg, 8_620, revision: 2).text_at("next.action") == "add"

    _ = landing.report(in_bed(24), revision: 3)
    reply = landing.weigh(second_kg, 15_860, revision: 4)
    if second_kg == 7_810 {
      expect reply.text_at("next.action") == "remove"
    } else {
      expect_doubted(landing)
    }
  })
}

test "the tonne that a stuck scale may miss is counted across a retraction and a restart" {
  // The steering axle is predicted to gain 980 kg in all, or 1,024 kg.
  (logs, drive_kg, action) = each((7, 10_720, "add"), (8, 11_020, "check_scales"))
  with_server(() => {
    landing = open_landing(sign_up("ann"), samples.flatbed_json, long_spruce_json)
    _ = landing.weigh(6_000, 5_000)
    _ = landing.report(in_bed(12))
    _ = landing.weigh(6_000, 8_620)
    _ = landing.report(in_bed(60))
    _ = landing.weigh(9_000, 26_700)
    expect landing.retract().status() == 200

    kill()
    start([])
    _ = landing.report(in_bed(logs))
    expect landing.weigh(6_000, drive_kg).text_at("next.action") == action
  })
}

test "frozen scales are noticed after a second reading that was a little higher" {
  (trailer_kg, are_frozen) = (each(20_320, 20_560), each(true, false))
  with_server(() => {
    landing = scenes.seventy_logs_landing(sign_up("ann"))
    expect landing.weigh(6_160, 14_950, trailer_kg).text_at("next.action") == "add"
    _ = landing.add(20, "spruce", "rear")
    if are_frozen {
      _ = landing.weigh(6_160, 14_950, trailer_kg)
      expect_doubted(landing)
    } else {
      expect landing.weigh(6_260, 15_830, 27_180).text_at("next.action") == "remove"
    }
  })
}

test "a true reading is believed after logs have gone on one bunk and come off the other" {
  are_frozen = each(false, true)
  with_server(() => {
    landing = open_landing(sign_up("ann"), two_bunk_semi_json, long_spruce_json)
    _ = landing.weigh(5_000, 4_500, 4_500)
    _ = landing.add(20, "spruce", "rear")
    _ = landing.weigh(5_100, 5_370, 11_350)
    _ = landing.add(14, "spruce", "front")
    _ = landing.report(`{"type":"remove","from":"rear","logs":4}`)
    if are_frozen {
      _ = landing.weigh(5_100, 5_370, 11_350)
      expect_doubted(landing)
    } else {
      expect landing.weigh(5_470, 8_770, 11_490).text_at("next.action") == "add"
      expect landing.clear().int_at("weights.total_kg") == 25_730
    }
  })
}

// ## Several woods

test "a sheet and its print have each wood's weight, and stay as they are whatever becomes of it" {
  with_server(() => {
    ann = sign_up("ann")
    landing = two_woods_landing(ann)
    (pine, shown) = (landing.wood_path(0), landing.look().json_at("woods"))
    issued = landing.clear()
    expect issued.int_at("payload_kg") == 26_000 and issued.int_at("density_kg_m3") == 828
    expect issued.json_at("woods")
      == shown.replace("573}", `573,"kg":9000}`).replace("1084}", `1084,"kg":17000}`)

    print = ann.get("/sheets/{landing.id}/text").body
    expect print.contains("pine        9000  15.643    573  pine\n")
    expect print.contains("birch      17000  15.643   1084  birch\n")

    expect ann.put(pine, pine_json.replace("pine", "fir")).status() == 200
    expect ann.get("/sheets/{landing.id}").body == issued.body
    expect ann.delete(pine).status() == 204
    expect ann.get("/sheets/{landing.id}").body == issued.body
    expect ann.get("/sheets/{landing.id}/text").body == print
  })
}

test "reading again replaces the lesson, and after a shift all the woods share it" {
  with_server(() => {
    landing = two_woods_landing(sign_up("ann"))
    expect of_each_wood(landing.weigh(5_890, 12_450, 21_960), "density_kg_m3") == [573, 1_102]
    _ = landing.report(`{"type":"shift","from":"rear","logs":1,"to":"rear","thick_ends":"front"}`)
    expect of_each_wood(landing.weigh(5_890, 12_650, 22_160), "density_kg_m3") == [585, 1_115]
    expect of_each_wood(landing.clear(), "kg") == [9_200, 17_500]
  })
}

test "woods that are weighed together are apportioned, and still make the payload exactly" {
  with_server(() => {
    landing = mixed_landing(sign_up("ann"))
    _ = landing.add(30, "pine", "front")
    _ = landing.add(10, "birch", "rear")
    expect of_each_wood(landing.weigh(5_550, 9_400, 9_630), "density_kg_m3") == [549, 1_045]

    issued = landing.clear()
    expect of_each_wood(issued, "kg") == [6_469, 4_111] and issued.int_at("payload_kg") == 10_580

    // Only 3.911 m³ of birch was aboard.
    expect saved_densities(landing.client) == [524, 1_000]
  })
}

test "a weight under 0 shows as 0, and the others shrink in proportion" {
  with_server(() => {
    landing = two_woods_landing(sign_up("ann"))
    expect landing.add_pile(long_spruce_json).status() == 200
    _ = landing.add(1, "spruce", "rear")
    expect of_each_wood(landing.weigh(5_890, 12_450, 21_560), "density_kg_m3") == [573, 1_084, 448]

    issued = landing.clear()
    expect of_each_wood(issued, "kg") == [8_965, 16_935, 0]
      and issued.int_at("payload_kg") == 25_900
  })
}

test "a load that names no wood may be as light as ever, and its sheet lists none" {
  with_server(() => {
    landing = open_landing(sign_up("ann"), two_bunk_semi_json, long_spruce_json)
    _ = landing.weigh(5_000, 4_500, 4_500)
    for bunk in ["front", "rear"] { _ = landing.add(40, "spruce", bunk) }
    reply = landing.weigh(6_300, 16_400, 17_900)
    expect reply.text_at("next.action") == "add" and not reply.contains("wood")

    issued = landing.clear()
    expect issued.status() == 201 and not issued.contains("wood")
  })
}

test "a loader's clearance moves the saved densities once, and the next load starts at those" {
  with_server(() => {
    ann = sign_up("ann")
    (_, lee) = scenes.hire(ann, "lee")
    landing = Landing { ..two_woods_landing(ann), client: lee }.with_key("clear")
    issued = landing.clear()
    expect issued.status() == 201 and saved_densities(ann) == [536, 1_042]

    expect landing.clear().body == issued.body
    kill()
    start([])
    expect landing.clear().body == issued.body and saved_densities(ann) == [536, 1_042]

    piles = [0, 1].map(i => scenes.pile_of("{i}", issued.text_at("woods.{i}.wood_id")))
    next = lee.post("/loads", scenes.load_json(landing.truck_id, landing.road_id, piles.join(",")))
    expect of_each_wood(next, "density_kg_m3") == [536, 1_042]
  })
}

test "a clearance moves a density from where the manager has since set it" {
  with_server(() => {
    landing = two_woods_landing(sign_up("ann"))
    expect landing.client.put(landing.wood_path(0), pine_json.replace("500", "700")).status() == 200
    expect of_each_wood(landing.weigh(5_890, 12_450, 21_660), "density_kg_m3") == [573, 1_084]
    expect landing.clear().status() == 201 and saved_densities(landing.client) == [636, 1_042]
  })
}

test "a load that's refused clearance, or abandoned, changes no wood" {
  with_server(() => {
    landing = two_woods_landing(sign_up("ann"))
    _ = landing.report(`{"type":"remove","from":"rear","logs":6}`)
    expect landing.clear().status() == 409
    expect landing.client.delete("/loads/{landing.id}").status() == 204
    expect saved_densities(landing.client) == [500, 1_000]
  })
}

// ## Logs that may not be on record

fn expect_weigh(reply: scenarios.Reply, say: Str) {
  expect reply.text_at("next.action") == "weigh" and reply.text_at("next.say") == say
}

test "after a retraction, a loader is told to report first, which gives the right sheet" {
  with_server(() => {
    landing = two_woods_landing(sign_up("ann"))
    expect_weigh(landing.add(6, "pine", "front"), "Read the scales.")
    _ = landing.weigh(6_070, 14_100, 22_380)
    expect_weigh(landing.retract(), report_first)

    kill()
    start([])
    expect_weigh(landing.look(), report_first)
    expect_weigh(landing.add(6, "birch", "front"), "Read the scales.")
    _ = landing.weigh(6_070, 14_100, 22_380)
    expect of_each_wood(landing.clear(), "kg") == [9_000, 19_550]
    expect saved_densities(landing.client) == [536, 1_042]
  })
}

test "after a refused first grab, a loader is told to report first, which keeps it in the payload" {
  with_server(() => {
    landing = mixed_landing(sign_up("ann"))
    expect landing.add(6, "Pine", "rear").status() == 422
    expect_weigh(landing.look(), report_first)

    _ = landing.add(6, "pine", "rear")
    _ = landing.weigh(5_020, 4_650, 5_680)
    _ = landing.add(40, "pine", "front")
    _ = landing.weigh(5_670, 10_490, 8_150)
    expect landing.clear().int_at("payload_kg") == 10_310
  })
}

test "if nothing had moved, a reading after a refused report is believed" {
  with_server(() => {
    landing = two_woods_landing(sign_up("ann"))
    expect landing.add(6, "Birch", "front").status() == 422
    _ = landing.weigh(5_890, 12_450, 21_660)
    expect of_each_wood(landing.clear(), "kg") == [9_000, 17_000]
  })
}

test "a grab that's weighed before it's reported is believed" {
  with_server(() => {
    landing = two_woods_landing(sign_up("ann"))
    _ = landing.weigh(6_070, 14_100, 22_380)
    _ = landing.add(6, "birch", "front")
    expect landing.weigh(6_070, 14_100, 22_380).text_at("next.action") == "add"
    expect landing.clear().status() == 201
  })
}

// ## Against a plain model

// A step that's late names the revision before the current one.
type Step =
  | add_log
  | misreport(Mistake)
  | garble
  | retract
  | retract_late
  | weigh
  | weigh_heavy
  | weigh_late
  | toggle_limit
  | add_pile
  | crash

type Mistake = late | early | wrong_pile | wrong_bunk | too_many_logs

type Steps = List<Step> where it.size <= 10

// `drive_kg` is what the scales have shown for the drive axles since the last report or retraction.
data Model {
  revision: Int = 5,
  can_retract: Bool = false,
  drive_kg: Int? = 5_300,
  trailer_kg: Int = 6_000,
  limit_kg: Int = 17_000,
  is_record_in_doubt: Bool = false,  // Since the last accepted report or saved reading.
}

const one_log = `{"type":"add","pile":"spruce","logs":1,"bunk":"middle","thick_ends":"front"}`

// What's sent, and the status and code that it gets.
fn misreport(mistake: Mistake, revision: Int) -> (Int, Text, Int, Text) {
  match mistake {
    :late => (revision - 1, one_log, 409, "stale_revision")
    :early => (revision + 1, one_log, 409, "stale_revision")
    :wrong_pile => (revision, one_log.replace("spruce", "oak"), 422, "unknown_pile")
    :wrong_bunk => (revision, one_log.replace("middle", "roof"), 422, "unknown_bunk")
    :too_many_logs =>
      (revision, `{"type":"remove","from":"middle","logs":9}`, 409, "not_enough_logs")
  }
}

fn take_step(landing: Landing, edit model: Model, step: Step, number: Int) {
  match step {
    :add_log => {
      expect landing.report(one_log, revision: model.revision).status() == 200
      model = Model { ..model, revision: model.revision + 1, drive_kg: none, can_retract: true }
      model.trailer_kg += 180
      model.is_record_in_doubt = false
    }
    :retract if model.can_retract => {
      expect landing.retract(revision: model.revision).status() == 200
      model = Model { ..model, revision: model.revision + 1, drive_kg: none, can_retract: false }
      model.trailer_kg -= 180
      model.is_record_in_doubt = true
    }
    :retract =>
      expect landing.retract(revision: model.revision).text_at("error") == "nothing_to_retract"
    :retract_late =>
      expect landing.retract(revision: model.revision - 1).text_at("error") == "stale_revision"
    :weigh | :weigh_heavy => {
      drive_kg = if step is :weigh { 5_400 } else { 5_401 }
      expect landing.weigh(5_100, drive_kg, model.trailer_kg, revision: model.revision).status()
        == 200
      model = Model { ..model, revision: model.revision + 1, drive_kg, is_record_in_doubt: false }
    }
    :misreport(mistake) => {
      (revision, change, status, code) = misreport(mistake, model.revision)
      reply = landing.report(change, revision: revision)
      expect reply.status() == status and reply.text_at("error") == code
      model = Model {
        ..model,
        revision: model.revision + 1,
        drive_kg: none,
        is_record_in_doubt: true,
      }
    }
    :garble =>
      expect landing.report(one_log.replace("1", "0"), revision: model.revision).status() == 400
    :weigh_late =>
      expect landing.weigh(5_100, 5_200, 6_000, revision: model.revision - 1).status() == 409
    :toggle_limit => {
      model.limit_kg = if model.limit_kg == 17_000 { 5_400 } else { 17_000 }
      road = highway_json.replace("17000", "{model.limit_kg}")
      expect landing.client.put("/roads/{landing.road_id}", road).status() == 200
    }
    :add_pile => {
      pile = samples.spruce_json.replace("spruce", "{number}")
      expect landing.client.post("/loads/{landing.id}/piles", pile).status() == 200
    }
    :crash => {
      kill()
      start([])
    }
  }
}

test "after any steps, a load is cleared exactly if it has had a legal reading since its last report" (
  steps: Steps,
) {
  with_server(() => {
    landing = weighed_landing(sign_up("ann"))

    // This leaves nothing to retract, so that no step can empty the truck.
    _ = landing.report(one_log, revision: 2)
    _ = landing.retract(revision: 3)
    _ = landing.weigh(5_100, 5_300, 5_800, revision: 4)

    var model = Model {}
    for number, step in steps {
      take_step(landing, edit model, step, number)
      shown = landing.look()
      expect shown.int_at("revision") == model.revision
      expect (shown.text_at("next.action") == "weigh") == (model.drive_kg is none)
      if model.drive_kg is none {
        expect_weigh(
          shown,
          if model.is_record_in_doubt { report_first } else { "Read the scales." },
        )
      }

      expect shown.int_at("estimate.axle_groups.1.limit.kg") == model.limit_kg
    }

    reply = landing.clear()
    match model.drive_kg {
      none => expect reply.text_at("error") == "not_weighed"
      some(kg) if kg > model.limit_kg => expect reply.text_at("error") == "overloaded"
      some(kg) => expect reply.int_at("weights.axle_groups.1.kg") == kg
    }
  })
}
