// The routes by which strips are given out, and weavers get their instructions.
import error
import json { Json }
import server/http { Request, Response, SignedIn }
import server/verbs { Verbs }
import ./access { Seller }
import ./accounts
import ./instructions { Instructions }
import ./order { Order, Status }
import ./paging { Listing, Wanted }
import ./refusal { Refusal }
import ./state { database }
import ./yarn { Yarn }

pub fn add_routes(edit router: http.Router<Text>) {
  router.read("GET /orders/:id/weavers", list_weavers)
  router.write("PUT /orders/:id/weavers/:name", assign)
  router.read("GET /orders/:id/weavers/:name", show_worksheet)
  router.read("GET /work", list_own_work)
  router.read("GET /orders/:id/strips/:number", show_strip)
}

// One weaver's part of an order.
data Worksheet is Json {
  order: Text,
  template: Text,
  status: Status,
  strips: List<Int>,
  yarn: List<Yarn>,
}

fn worksheet(id: Str, order: Order, strips: [Int]) -> Worksheet {
  Worksheet {
    order: id,
    template: order.template,
    status: order.status,
    strips,
    yarn: yarn.for_strips(order.cloth, strips),
  }
}

data Weavers is Json { weavers: List<WeaverStrips>, unassigned: List<Int> }
data WeaverStrips { name: Text, strips: List<Int> }

fn list_weavers(_: Seller, request: Request, id: Str) -> Weavers {
  (strip_count, assignments) = database.read(request, state => {
    order = error.found(state.orders.get(id))
    (order.cloth.strip_count, state.assignments.all_with_key(it => it.order, id).to_list())
  })

  // A member may have been removed since that read, and their strips are then free.
  people = database.members()
  weavers = assignments.filter_map((((weaver, _), strips)) => {
    WeaverStrips { name: (try people.get(weaver)).name, strips }
  })

  all = List.filled_by(strip_count, i => Int(i + 1))
  Weavers {
    weavers,
    unassigned: all.filter(number => not weavers.any(one => one.strips.has(number))),
  }
}

data NewStrips is Json { strips: List<Int> }

// Replaces this weaver's strips. An empty list takes them all back.
fn assign(seller: Seller, request: Request, id: Str, name: Str, new: NewStrips) -> Response {
  strips = Set.of(new.strips).keys().sorted()
  database.write(request, seller.caller, (state, tx) => {
    order = error.found(state.orders.get(id))
    key: (Text, Text) = (accounts.named(tx.members, name).id, id)
    if not strips.all(number => order.cloth.has_strip(number)) {
      fail Refusal.unknown_strip(order.cloth.strip_count).error()
    }

    if strips.is_empty() {
      state.assignments.remove(key)
    } else if order.status is :canceled {
      fail error.conflict("the order is canceled", code: "canceled")
    } else if state.assignments.has_conflict(key, strips) {
      fail error.conflict("another weaver has one of those strips", code: "strip_taken")
    } else {
      state.assignments.put(key, strips)
    }

    http.json_of(200, worksheet(id, order, strips))
  })
}

fn show_worksheet(caller: SignedIn<Text>, request: Request, id: Str, name: Str) -> Worksheet {
  weaver = accounts.named(database.members(), name).id
  if not access.may_see_work_of(caller.role, caller.id, weaver) { fail error.not_found() }
  database.read(request, state => {
    strips = error.found(state.assignments.get((weaver, id)))
    worksheet(id, state.assigned_order(id), strips)
  })
}

// Newest order first.
fn list_own_work(caller: SignedIn<Text>, request: Request, wanted: Wanted) -> Listing<Worksheet> {
  database.read(request, state => {
    own = state.assignments.all().under(caller.id).reversed()
    page = own.page(wanted.from, wanted.limit, ((_, id), strips) => {
      worksheet(id, state.assigned_order(id), strips)
    })

    Listing { items: page.items, next: page.next }
  })
}

fn show_strip(caller: SignedIn<Text>, request: Request, id: Str, number: Int) -> Instructions {
  database.read(request, state => {
    if not access.may_see_work_of(caller.role, caller.id, state.weaver_of(id, number)) {
      fail error.not_found()
    }

    order = error.found(state.orders.get(id))
    if not order.cloth.has_strip(number) { fail error.not_found() }
    instructions.for_strip(order, number)
  })
}
