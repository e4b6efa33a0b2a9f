import server/scenarios
import ./samples { forest_road_json }
import ./scenes { sign_up, with_server }

with scenarios

test "a road is saved with its seasons" {
  with_server(() => {
    reply = sign_up("ann").post("/roads", forest_road_json)
    expect reply.status() == 201
    expect reply.text_at("seasons.0.from") == "03-15"
    expect reply.int_at("seasons.0.limits.tandem_kg") == 13_500
  })
}

test "a road with a bad or missing limit or date is refused" {
  with_server(() => {
    ann = sign_up("ann")
    for (good, bad, field) in [
      ("50000", "0", "limits.total_kg"),
      ("50000", "50000.5", "limits.total_kg"),
      (`"tandem_kg":18000,`, "", "limits.tandem_kg"),
      ("05-15", "04-31", "seasons[0].through"),
    ] {
      reply = ann.post("/roads", forest_road_json.replace(good, bad))
      expect reply.status() == 400 and reply.text_at("field") == field
    }
  })
}
