// The routes that clear a load, and show its sheet. A sheet has the id that its load had.
import error
import format { Flat }
import json { Json }
import server/http { Created, Request, Response, SignedIn }
import server/verbs { Verbs }
import ./access { Viewer }
import ./load_routes { route_of, woods_of }
import ./paging { Page, PageQuery }
import ./printout
import ./sheet { NotCleared, Sheet }
import ./state { FleetTable, RowKey, database }
import ./wood { Wood, Woods }

pub fn add_routes(edit router: http.Router<Text>) {
  router.write("POST /loads/:id/clear", clear)
  router.read("GET /sheets", list)
  router.read("GET /sheets/:id", show)
  router.read("GET /sheets/:id/text", print)
}

data SheetReply is Json { id: Text, sheet: Flat<Sheet> }

fn clear(caller: SignedIn<Text>, request: Request, id: Str) -> Response {
  database.write(request, caller, (state, tx) => {
    viewer = access.writer_for(state, tx)
    open = access.find_load(state, viewer, id)
    route = route_of(state, viewer, open.trip)
    woods = woods_of(state, viewer, open.load.piles)
    member = tx.members.get(tx.user_id) else panic("a removed member's writes are refused")
    issued = sheet.issue(open.load, route, tx.now, member.name, woods) catch reason {
      fail error.conflict("{explain(reason)}", code: "{reason}")
    }

    remember_woods(edit state.woods, viewer, issued, woods)
    state.loads.remove(viewer.key(id))
    state.sheets.insert(viewer.key(id), viewer.own(issued))
    Created(SheetReply { id, sheet: Flat(issued) }).respond()
  })
}

fn remember_woods(edit rows: FleetTable<Wood>, viewer: Viewer, issued: Sheet, saved: Woods) {
  claim every key: RowKey {
    rows.row(key) == (old rows).row(key)
      or (key.0 == viewer.fleet() and rows.row(key) is some(row) and row.owner == viewer.fleet())
  }

  aboard = issued.woods else return
  for shown in aboard {
    report = shown.report.value
    id = report.wood_id else continue
    rows.put(viewer.key(id), viewer.own(report.remembered_in(wood.named(saved, id))))
  }
}

table explain(reason: NotCleared) -> Literal {
  :trip_over        => "The trip's days have passed."
  :empty            => "There are no logs on the truck."
  :not_weighed      => "The scales haven't been read since the last change."
  :doubtful_reading => "The last reading doesn't match the logs on record."
  :overloaded       => "The last reading is over a limit."
  :too_light        => "The last reading has an axle group under its least weight."
  :no_payload       => "The last reading is no heavier than the empty truck."
}

data SheetSummary is Json { id: Text, truck: Text, total_kg: Int, cleared_at: Moment }

fn list(caller: SignedIn<Text>, request: Request, query: PageQuery) -> Page<SheetSummary> {
  database.read(request, state => {
    paging.newest_first(
      access.viewer_for(state, caller),
      state.sheets,
      query,
      (id, issued) => SheetSummary {
        id,
        truck: issued.truck,
        total_kg: issued.weights.total_kg,
        cleared_at: issued.cleared_at,
      },
    )
  })
}

fn show(caller: SignedIn<Text>, request: Request, id: Str) -> SheetReply {
  database.read(request, state => {
    SheetReply { id, sheet: Flat(access.viewer_for(state, caller).find(state.sheets, id)) }
  })
}

fn print(caller: SignedIn<Text>, request: Request, id: Str) -> Response {
  database.read(request, state => {
    http.text(200, printout.text_of(id, access.viewer_for(state, caller).find(state.sheets, id)))
  })
}
