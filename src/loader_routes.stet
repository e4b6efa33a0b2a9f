// The routes by which a manager gives loaders accounts in their fleet, and takes them away.
import json { Json }
import server/http { Created, Request, Response, SignedIn }
import server/members
import server/rate
import server/verbs { Verbs }
import ./access
import ./paging { Page, PageQuery }
import ./state { database, Loader }

pub fn add_routes(edit router: http.Router<Text>) {
  router.with(members.slow, group => group.write("POST /loaders", create))
  router.write("DELETE /loaders/:id", delete)
  router.read("GET /loaders", list)
}

data NewLoader is Json { name: Text, password: Text }
data LoaderReply is Json { id: Text, name: Text }

// Hashing a password is slow, so each caller may ask for only so many.
const new_accounts = rate.Rate { name: "new_loaders", n: 200, per: 1h }

fn create(caller: SignedIn<Text>, request: Request, new: NewLoader) -> Response {
  rate.enforce(new_accounts, caller.id)
  password = members.hash_password(new.password, database)
  database.write(request, caller, (state, tx) => {
    viewer = access.manager_for(state, tx)
    member = members.add_account(edit tx, new.name, password, database)
    state.loaders.insert(viewer.key(member.id), viewer.own(Loader { name: member.name }))
    Created(LoaderReply { id: member.id, name: member.name }).respond()
  })
}

fn delete(caller: SignedIn<Text>, request: Request, id: Str) -> Response {
  database.write(request, caller, (state, tx) => {
    viewer = access.manager_for(state, tx)
    _ = viewer.find(state.loaders, id)  // So this is one of the manager's own loaders.
    members.remove_account(edit tx, id, members.allowed_by_app(), database)
    state.loaders.remove(viewer.key(id))
    http.empty(204)
  })
}

fn list(caller: SignedIn<Text>, request: Request, query: PageQuery) -> Page<LoaderReply> {
  database.read(request, state => {
    viewer = access.viewer_for(state, caller)
    paging.newest_first(viewer, state.loaders, query, (id, loader) => {
      LoaderReply { id, name: loader.name }
    })
  })
}
