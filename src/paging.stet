// Lists of a fleet's rows, a page at a time.
import json { Json }
import server/http
import server/private_rows { Private }
import server/store
import ./access { Viewer }
import ./state { FleetTable, RowKey }

pub type PageSize = Int where 1 <= it <= 200
pub data PageQuery is http.Query { from: Text = "", limit: PageSize = 50 }

// `next` is the `from` of the following page, or null on the last one.
pub data Page<T> { items: List<T>, next: Text? }
pub Page<T: Json> is Json { writes_null = true }

pub fn newest_first<T: Copy + Owned, By: store.Indexes<RowKey, Private<T>>, Item: Owned>(
  viewer: Viewer,
  rows: FleetTable<T, By>,
  query: PageQuery,
  to_item: fn(Str, T) -> Item,
) -> Page<Item> {
  own_rows = rows.all().under(viewer.fleet()).reversed()
  page = own_rows.page(query.from, query.limit, ((_, id), stored) => {
    to_item(id, try viewer.read(stored))
  })

  Page { items: page.items, next: page.next }
}
