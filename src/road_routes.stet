// The routes for a fleet's roads.
import format { Flat }
import json { Json }
import server/http { Created, Request, Response, SignedIn }
import server/verbs { Verbs }
import ./access
import ./road { Road }
import ./state { database }

pub fn add_routes(edit router: http.Router<Text>) {
  // allow(mass-assignment): the manager sets every field of a road.
  router.write("POST /roads", create)
}

data RoadReply is Json { id: Text, road: Flat<Road> }

fn create(caller: SignedIn<Text>, request: Request, road: Road) -> Response {
  database.write(request, caller, (state, tx) => {
    viewer = access.writer_for(tx)
    id = tx.new_id()
    state.roads.insert(viewer.key(id), viewer.own(road))
    Created(RoadReply { id, road: Flat(road) }).respond()
  })
}
