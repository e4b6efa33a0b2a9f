import server/scenarios { kill, start }
import ./samples
import ./scenes { Landing, nearly_full_landing, one_grab, open_landing, sign_up, with_server }

with scenarios

test "a report that's refused needs a new reading too, and its repeat doesn't" {
  with_server(() => {
    landing = nearly_full_landing(sign_up("ann"))
    refused = landing.with_key("late").add(6, "spruce", "rear", revision: 3)
    expect landing.clear().status() == 409
    expect refused.status() == 409 and refused.text_at("error") == "stale_revision"
    expect refused.int_at("revision") == 5

    repeat = landing.with_key("late").add(6, "spruce", "rear", revision: 3)
    expect repeat.status() == 409 and repeat.body == refused.body
    expect landing.look().int_at("revision") == 5

    kill()
    start([])
    expect landing.look().int_at("piles.0.logs_left") == 300 - 80
    expect landing.look().text_at("next.action") == "weigh"
    expect landing.clear().text_at("error") == "not_weighed"

    expect landing.weigh(6_300, 16_400, 22_500, revision: 4).status() == 409
    expect landing.look().int_at("revision") == 5
    expect landing.weigh(6_300, 16_400, 22_500, revision: 5).text_at("next.action") == "add"
    expect landing.with_key("late").add(6, "spruce", "rear", revision: 3).body == refused.body
    expect landing.clear().status() == 201
  })
}

test "only a well-formed report from the load's own fleet discards its reading" {
  with_server(() => {
    landing = nearly_full_landing(sign_up("ann"))
    expect landing.report(one_grab.replace("8", `"six"`), revision: 4).status() == 400
    expect Landing { ..landing, client: sign_up("bo") }.add(6, "spruce", "rear", revision: 4)
        .status()
      == 404
    expect landing.look().int_at("revision") == 4 and landing.look().text_at("next.action") == "add"

    refused = landing.add(6, "spruce", "back", revision: 4)
    expect refused.status() == 422 and refused.text_at("error") == "unknown_bunk"
    expect landing.clear().status() == 409 and landing.clear().text_at("error") == "not_weighed"
    expect refused.int_at("revision") == 5
  })
}

test "a report that doesn't fit the load is refused, and records no logs" {
  with_server(() => {
    landing = open_landing(sign_up("ann"))
    before = landing.report(one_grab, revision: 0).body
    expect landing.report(one_grab, revision: 0).body
      == `{"error":"stale_revision","message":"The load isn't at that revision. Look at it again.","revision":2}`
    expect landing.report(one_grab.replace("middle", "roof"), revision: 2).text_at("error")
      == "unknown_bunk"
    expect landing.report(`{"type":"remove","from":"middle","logs":9}`, revision: 3).status() == 409
    expect landing.look().body == before
      .replace(`"revision":1`, `"revision":4`)
      .replace("Read the scales.", scenes.report_first)
  })
}

test "a refused report uses up its key, and its repeat leaves a later reading good" {
  with_server(() => {
    landing = scenes.seventy_logs_landing(sign_up("ann"))
    refused = landing.with_key("a").add(6, "spruce", "roof", revision: 4)
    expect refused.status() == 422 and refused.text_at("error") == "unknown_bunk"
    expect refused.int_at("revision") == 5
    _ = landing.weigh(6_160, 14_950, 20_260)

    kill()
    start([])
    repeat = landing.with_key("a").add(6, "spruce", "roof", revision: 4)
    expect repeat.status() == 422 and repeat.body == refused.body
    corrected = landing.with_key("a").add(6, "spruce", "rear", revision: 6)
    expect corrected.status() == 409 and corrected.text_at("error") == "key_reused"

    expect landing.look().int_at("revision") == 6 and landing.look().text_at("next.action") == "add"
    expect landing.clear().int_at("weights.total_kg") == 41_370
  })
}

const poles_json = `{"name":"poles","logs":1000,"logs_per_grab":6,"length_mm":3000,"thick_end_mm":60,"thin_end_mm":60}`

test "a load that has 500 bundles refuses an addition or a shift, until one is removed" {
  set_time_limit(120s)
  with_server(() => {
    landing = open_landing(sign_up("ann"), samples.two_bunk_semi_json, poles_json)
    _ = landing.weigh(5_000, 4_500, 4_500)
    for revision in 1..=500 {
      expect landing.add(1, "poles", "rear", revision).status() == 200
    }

    added = landing.add(1, "poles", "rear")
    shifted =
      landing.report(`{"type":"shift","from":"rear","logs":1,"to":"front","thick_ends":"front"}`)
    for (refused, revision) in [(added, 502), (shifted, 503)] {
      expect refused.status() == 409 and refused.text_at("error") == "too_many_bundles"
      expect refused.int_at("revision") == revision
    }

    expect landing.report(`{"type":"remove","from":"rear","logs":1}`).status() == 200
    accepted = landing.add(1, "poles", "front")
    expect accepted.status() == 200 and accepted.int_at("revision") == 505
  })
}
