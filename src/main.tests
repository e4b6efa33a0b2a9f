// Tests of the whole server, which run it on a simulated network, disk and clock.
import tasks
import server/access_test { Customer }
import server/request_search
import server/scenarios
import server/two_worlds
import ./samples { forest_road_json, highway_json, pine_json, semi_json, spruce_json }
import ./scenes {
  Landing, add_row, hire, load_json, log_in, one_grab, pile_of, sign_up, trip_json, with_server,
}

// The next tests find each route by themselves. If one of them can't make a request work, send that
// route one here.
fn set_up_fleet(name: Str) -> Customer {
  (manager, spare) = (sign_up(name), log_in(name))
  road_id = add_row(manager, "/roads", forest_road_json.replace("Forest", name))
  truck_json = semi_json.replace("Semi", name)
  idle_truck_id = add_row(manager, "/trucks", truck_json)
  _ = manager.put("/trucks/{idle_truck_id}", truck_json.replace("tridem", "single"))
  _ = add_row(manager, "/woods", pine_json.replace("pine", "spare {name}"))
  wood_id = add_row(manager, "/woods", pine_json.replace("pine", name))

  truck_id = add_row(manager, "/trucks", truck_json)
  id = add_row(
    manager,
    "/loads",
    load_json(truck_id, road_id, "{spruce_json},{pile_of("a", wood_id)}"),
  )
  landing = Landing { client: manager, truck_id, road_id, id }
  _ = manager.put("/loads/{id}/trip", trip_json(road_id, "2027-04-01"))
  _ = manager.post("/loads/{id}/piles", spruce_json.replace("spruce", name))
  _ = landing.add_pile(pile_of("b", wood_id))
  _ = landing.report(one_grab, revision: 0)
  _ = landing.report(
    `{"type":"shift","from":"middle","logs":2,"to":"rear","thick_ends":"rear"}`,
    revision: 1,
  )
  _ = landing.report(`{"type":"remove","from":"middle","logs":2}`, revision: 2)
  _ = landing.retract(revision: 3)
  _ = landing.report(`{"type":"remove","from":"middle","logs":1}`, revision: 4)
  _ = landing.weigh(5_060, 5_000, 6_000, revision: 5)
  _ = scenes.weighed_landing(manager).clear()

  (_, loader) = hire(manager, "{name}-loader")
  (leaver_id, leaver) = hire(manager, "{name}-leaver")
  Customer {
    people: [manager, loader],
    refused: [
      (loader, "POST PUT DELETE /roads/*"),
      (loader, "POST PUT DELETE /trucks/*"),
      (loader, "POST PUT DELETE /woods/*"),
      (loader, "POST DELETE /loaders/*"),
    ],
    leavers: [
      (spare, spare.new_request("POST", "/logout", "")),
      (leaver, manager.new_request("DELETE", "/loaders/{leaver_id}", "")),
    ],
  }
}

test "each route keeps fleets apart" with scenarios {
  set_time_limit(20m)
  access_test.run(with_server, set_up_fleet)
}

// This fails if a generated request breaks a rule in state.stet, causes a panic or gets a 500.
test "no sequence of requests breaks a rule" (seed: request_search.Seed) with scenarios {
  set_time_limit(20m)
  request_search.run(with_server, seed, set_up_fleet)
}

// Ann adds her road in only one of two worlds, and the others have to be sent the same in both.
test "nobody else can tell that Ann has a road" with scenarios {
  set_time_limit(20m)
  two_worlds.run(with_server, worlds => {
    (ann, bo) = (set_up_fleet("ann").people[0], set_up_fleet("bo").people[0])
    added = worlds.secretly(
      owner: ann,
      outsiders: [bo, scenarios.anonymous()],
      () => ann.post("/roads", highway_json),
    )
    expect bo.put("/roads/{added.text_at("id")}", highway_json).status() == 404
    expect bo.put("/trucks/{added.text_at("id")}", semi_json).status() == 404
  })
}

test "nobody else can tell that Ann has a wood" with scenarios {
  set_time_limit(5m)
  two_worlds.run(with_server, worlds => {
    (ann, bos) = (sign_up("ann"), scenes.open_landing(sign_up("bo")))
    added = worlds.secretly(
      owner: ann,
      outsiders: [bos.client, scenarios.anonymous()],
      () => ann.post("/woods", pine_json),
    )
    expect bos.client.put("/woods/{added.text_at("id")}", pine_json).status() == 404
    pile = pile_of("pine", added.text_at("id"))
    expect bos.add_pile(pile).status() == 422
    expect bos.client.post("/loads", load_json(bos.truck_id, bos.road_id, pile)).status() == 422
  })
}

test "nobody else can tell that Ann has a truck and a load, or has cleared it" with scenarios {
  set_time_limit(5m)
  is_cleared = each(false, true)
  two_worlds.run(with_server, worlds => {
    (ann, bos) = (sign_up("ann"), scenes.weighed_landing(sign_up("bo")))
    opened = worlds.secretly(owner: ann, outsiders: [bos.client, scenarios.anonymous()], () => {
      anns = scenes.weighed_landing(ann)
      shown = anns.look()
      if is_cleared { expect anns.clear().status() == 201 }
      shown
    })

    // These need several inputs to agree, so the test wouldn't make them up.
    (truck_id, road_id) = (opened.text_at("truck_id"), opened.text_at("trip.road_ids.0"))
    stolen = Landing { ..bos, id: opened.text_at("id") }
    for reply in [
      stolen.report(one_grab, revision: 2),
      stolen.retract(revision: 2),
      stolen.weigh(5_100, 5_300, 5_800, revision: 2),
      stolen.clear(),
      bos.client.put("/loads/{stolen.id}/trip", trip_json(bos.road_id)),
      bos.client.put("/trucks/{truck_id}", semi_json),
    ] {
      expect reply.status() == 404
    }

    expect bos.client.post("/loads", load_json(truck_id, bos.road_id)).status() == 422
    expect bos.client.put("/loads/{bos.id}/trip", trip_json(road_id)).status() == 422
  })
}

// ## Several callers at once

test "a change and a clearance that race never both succeed" with scenarios {
  with_server(() => {
    landing = scenes.weighed_landing(sign_up("ann"))
    (_, lee) = hire(landing.client, "lee")
    lees = Landing { ..landing, client: lee }
    statuses = simulate(only: [], () => tasks.map_index(2, i => {
      if i == 0 { landing.clear().status() } else { lees.report(one_grab, revision: 2).status() }
    }))

    expect statuses == [201, 409] or statuses == [409, 200]
  })
}

test "a reading that races a change never vouches for it" with scenarios {
  with_server(() => {
    landing = scenes.weighed_landing(sign_up("ann"))
    statuses = simulate(only: [], () => tasks.map_index(3, i => {
      if i == 0 {
        landing.weigh(5_100, 5_300, 5_800, revision: 2).status()
      } else {
        landing.report(one_grab, revision: 2).status()
      }
    }))

    expect statuses.sorted() == [200, 409, 409]
    expect landing.clear().text_at("error") == "not_weighed"
  })
}

test "a refused report that's sent several times at once under one key counts once" with scenarios {
  with_server(() => {
    landing = scenes.weighed_landing(sign_up("ann"))
    revisions = simulate(only: [], () => tasks.map_index(3, _ => {
      landing.with_key("late").report(one_grab, revision: 1).int_at("revision")
    }))

    expect revisions == [3, 3, 3] and landing.look().int_at("revision") == 3
  })
}

test "a retraction that races a report never takes that one back" with scenarios {
  with_server(() => {
    landing = scenes.weighed_landing(sign_up("ann"))
    statuses = simulate(only: [], () => tasks.map_index(3, i => {
      if i == 0 {
        landing.report(one_grab, revision: 2).status()
      } else {
        landing.retract(revision: 2).status()
      }
    }))

    expect statuses.sorted() == [200, 409, 409]
    expect landing.look().int_at("bundles.size") == if statuses[0] == 200 { 2 } else { 0 }
  })
}

test "a retraction and a clearance that race never both succeed" with scenarios {
  with_server(() => {
    ann = sign_up("ann")
    landing = scenes.two_woods_landing(ann)
    statuses = simulate(only: [], () => tasks.map_index(2, i => {
      if i == 0 { landing.clear().status() } else { landing.retract(revision: 5).status() }
    }))

    expect statuses == [201, 409] or statuses == [409, 200]
    expect scenes.saved_densities(ann)
      == if statuses[0] == 201 { [536, 1_042] } else { [500, 1_000] }
  })
}

test "when two loaders open a load on one truck, only one succeeds" with scenarios {
  with_server(() => {
    ann = sign_up("ann")
    body = load_json(add_row(ann, "/trucks", semi_json), add_row(ann, "/roads", highway_json))
    statuses = simulate(only: [], () => tasks.map_index(2, _ => ann.post("/loads", body).status()))
    expect statuses.sorted() == [201, 409]
  })
}

test "a wood is never both deleted and named by a new pile" with scenarios {
  with_server(() => {
    ann = sign_up("ann")
    (landing, id) = (scenes.open_landing(ann), add_row(ann, "/woods", pine_json))
    statuses = simulate(only: [], () => tasks.map_index(2, i => {
      if i == 0 {
        ann.delete("/woods/{id}").status()
      } else {
        landing.add_pile(pile_of("pine", id)).status()
      }
    }))

    expect statuses == [204, 422] or statuses == [409, 200]
    expect landing.look().status() == 200
  })
}

test "two loads of a wood that are cleared at once both move its density" with scenarios {
  with_server(() => {
    ann = sign_up("ann")
    pile = pile_of("pine", add_row(ann, "/woods", pine_json))
    landings = [0, 1].map(_ => scenes.open_landing(ann, samples.two_bunk_semi_json, pile))
    for landing in landings {
      _ = landing.add(40, "pine", "front")
      expect landing.weigh(5_650, 10_300, 7_050).int_at("density_kg_m3") == 573
    }

    statuses = simulate(only: [], () => tasks.map_index(2, i => landings[i].clear().status()))
    expect statuses == [201, 201] and scenes.saved_densities(ann) == [554]
  })
}

// ## Crashes, power cuts and a failing disk

test "whatever fails, a change that was acknowledged is kept, and a retry doesn't repeat it"
    with scenarios {
  set_time_limit(5m)
  with_server(() => {
    landing = scenes.weighed_landing(sign_up("ann"))
    reply = simulate(() => landing.with_key("grab").report(one_grab, revision: 2))
    if reply.end is :status(200) { expect landing.clear().text_at("error") == "not_weighed" }

    expect landing.with_key("grab").report(one_grab, revision: 2).status() == 200
    expect landing.look().int_at("bundles.size") == 2
  })
}

test "whatever fails, a report that was refused has discarded the reading, and just once"
    with scenarios {
  set_time_limit(5m)
  with_server(() => {
    landing = scenes.weighed_landing(sign_up("ann"))
    reply = simulate(() => landing.with_key("late").report(one_grab, revision: 1))
    if reply.end is :status(409) { expect landing.clear().text_at("error") == "not_weighed" }

    expect landing.with_key("late").report(one_grab, revision: 1).int_at("revision") == 3
    expect landing.look().int_at("revision") == 3
  })
}

test "whatever fails, a retraction that was acknowledged is kept, and a retry gets its reply"
    with scenarios {
  set_time_limit(5m)
  with_server(() => {
    landing = scenes.weighed_landing(sign_up("ann"))
    reply = simulate(() => landing.with_key("oops").retract(revision: 2))
    if reply.end is :status(200) { expect landing.look().body == reply.body }

    retried = landing.with_key("oops").retract(revision: 2)
    expect retried.int_at("revision") == 3 and retried.int_at("bundles.size") == 0
    expect landing.look().body == retried.body
  })
}

test "whatever fails, a load is either open or has its sheet" with scenarios {
  set_time_limit(5m)
  with_server(() => {
    ann = sign_up("ann")
    landing = scenes.weighed_landing(ann)
    reply = simulate(() => landing.with_key("clear").clear())
    expect ann.get("/loads").int_at("items.size") + ann.get("/sheets").int_at("items.size") == 1
    if reply.end is :status(201) { expect ann.get("/sheets/{landing.id}").body == reply.body }

    expect landing.with_key("clear").clear().status() == 201
  })
}

test "whatever fails, a load's woods are remembered with its sheet, and just once" with scenarios {
  set_time_limit(5m)
  with_server(() => {
    ann = sign_up("ann")
    landing = scenes.two_woods_landing(ann).with_key("clear")
    _ = simulate(() => landing.clear())
    is_cleared = ann.get("/sheets").int_at("items.size") == 1
    expect scenes.saved_densities(ann) == if is_cleared { [536, 1_042] } else { [500, 1_000] }

    expect landing.clear().status() == 201 and scenes.saved_densities(ann) == [536, 1_042]
  })
}
