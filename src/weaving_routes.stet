// The routes by which strips are given out, and weavers get their instructions and mark their work.
import error
import json { Json }
import server/http { Request, Response, SignedIn }
import server/verbs { Verbs }
import ./access { Seller, Viewer }
import ./accounts
import ./paging { Listing, Wanted }
import ./refusal { Refusal }
import ./state { current_weaver, database }
import ./warps { MaxCm }
import ./work { Worksheet }

pub fn add_routes(edit router: http.Router<Text>) {
  router.read("GET /orders/:id/weavers", list_weavers)
  router.write("PUT /orders/:id/weavers/:name", assign)
  router.read("GET /orders/:id/weavers/:name", show_worksheet)
  router.read("GET /orders/:id/weavers/:name/warps", show_warps)
  router.read("GET /work", list_own_work)
  router.read("GET /orders/:id/strips/:number", show_strip)
  router.write("PUT /orders/:id/strips/:number/woven", mark)
  router.write("DELETE /orders/:id/strips/:number/woven", unmark)
}

data Weavers is Json { weavers: List<WeaverStrips>, unassigned: List<Int>, woven: List<Int> }
data WeaverStrips { name: Text, strips: List<Int> }

fn list_weavers(_: Seller, request: Request, id: Str) -> Weavers {
  (strip_count, assignments, woven) = database.read(request, state => {
    order = error.found(state.orders.get(id))
    given = state.assignments.all_with_key(it => it.order, id).to_list()
    (order.cloth.strip_count, given, state.woven_strips(id))
  })

  people = database.members()
  weavers = assignments.filter_map((((weaver, _), strips)) => {
    WeaverStrips { name: (try current_weaver(people, weaver)).name, strips }
  })

  all = List.filled_by(strip_count, i => Int(i + 1))
  Weavers {
    weavers,
    unassigned: all.filter(
      number => not woven.has(number) and not weavers.any(one => one.strips.has(number))
    ),
    woven,
  }
}

data NewStrips is Json { strips: List<Int> }

// Replaces this weaver's strips. An empty list takes them all back.
fn assign(seller: Seller, request: Request, id: Str, name: Str, new: NewStrips) -> Response {
  strips = Set.of(new.strips).keys().sorted()
  database.write(request, seller.caller, (state, tx) => {
    order = error.found(state.orders.get(id))
    weaver = accounts.named(tx.members, name).id
    key: (Text, Text) = (weaver, id)
    if not strips.all(number => order.cloth.has_strip(number)) {
      fail Refusal.unknown_strip(order.cloth.strip_count).error()
    }

    state.clear_removed_weavers(tx.members, id)
    if order.status is :canceled and state.gains_strip(weaver, id, strips) {
      fail error.conflict("the order is canceled", code: "canceled")
    } else if state.assignments.has_conflict(key, strips) {
      fail error.conflict("another weaver has one of those strips", code: "strip_taken")
    } else if state.moves_woven_strip(weaver, id, strips) {
      fail error.conflict("a woven strip can't be taken back or given out", code: "woven")
    } else if strips.is_empty() {
      state.assignments.remove(key)
    } else {
      state.assignments.put(key, strips)
    }

    http.json_of(200, Worksheet.of(id, order, strips, state.woven_among(id, strips)))
  })
}

fn show_worksheet(caller: SignedIn<Text>, request: Request, id: Str, name: Str) -> Worksheet {
  weaver = accounts.named(database.members(), name).id
  database.read(request, state => work.worksheet(state, Viewer.of(caller), id, weaver))
}

data WarpLimit is http.Query { max_cm: MaxCm = 5_000 }

// A plan or a strip can come to tens of megabytes. So this and `show_strip` write their JSON inside
// the read, which may run past a request's CPU limit.
fn show_warps(
  caller: SignedIn<Text>,
  request: Request,
  id: Str,
  name: Str,
  limit: WarpLimit,
) -> Response {
  weaver = accounts.named(database.members(), name).id
  database.read(request, state => {
    http.json_of(200, work.warp_plan(state, Viewer.of(caller), id, weaver, limit.max_cm))
  })
}

fn list_own_work(caller: SignedIn<Text>, request: Request, wanted: Wanted) -> Listing<Worksheet> {
  database.read(request, state => work.own_worksheets(state, Viewer.of(caller), wanted))
}

fn show_strip(caller: SignedIn<Text>, request: Request, id: Str, number: Int) -> Response {
  database.read(request, state => {
    http.json_of(200, work.strip(state, Viewer.of(caller), id, number))
  })
}

fn mark(caller: SignedIn<Text>, request: Request, id: Str, number: Int) -> Response {
  database.write(request, caller, (state, tx) => {
    work.mark(edit state, tx.members, Viewer.of_change(tx), id, number)
    http.empty(204)
  })
}

fn unmark(caller: SignedIn<Text>, request: Request, id: Str, number: Int) -> Response {
  database.write(request, caller, (state, tx) => {
    work.unmark(edit state, Viewer.of_change(tx), id, number)
    http.empty(204)
  })
}
