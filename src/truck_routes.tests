import server/scenarios
import ./samples { rigid_json, semi_json }
import ./scenes { add_row, sign_up, with_server }

with scenarios

test "a truck can be saved, listed, replaced and deleted" {
  with_server(() => {
    ann = sign_up("ann")
    id = add_row(ann, "/trucks", semi_json)
    expect ann.get("/trucks").int_at("items.0.axle_groups.2.hitch_mm") == 4_500
    expect ann.put("/trucks/{id}", semi_json.replace("52000", "48000")).status() == 200
    expect ann.get("/trucks/{id}").int_at("max_total_kg") == 48_000
    expect ann.delete("/trucks/{id}").status() == 204
    expect ann.get("/trucks/{id}").status() == 404
  })
}

test "the manager is told what's wrong with a truck's geometry" {
  with_server(() => {
    ann = sign_up("ann")
    reply = ann.post("/trucks", semi_json.replace(`"hitch_mm":4500,`, ""))
    expect reply.status() == 400 and reply.contains("must make vehicles")
    expect ann.post("/trucks", semi_json.replace("15000", "25000")).contains("each bunk must")
  })
}

test "a group's least weight is from 1 kg to its empty weight" {
  with_server(() => {
    ann = sign_up("ann")
    for (min_kg, status) in [("0", 400), ("1", 201), ("4000", 201), ("4001", 400), ("1.5", 400)] {
      reply = ann.post("/trucks", rigid_json.replace(`"at_mm":0`, `"at_mm":0,"min_kg":` + min_kg))
      expect reply.status() == status
      if status == 201 { expect reply.json_at("axle_groups.0.min_kg") == min_kg }
    }
  })
}
