// The routes by which sales staff order cloths.
import error
import json { Json }
import server/http { Request, Response }
import server/verbs { Verbs }
import ./access { Seller }
import ./cloth { Cloth, SizeCm }
import ./names { Name, Note }
import ./order { ClothView, Order, Status }
import ./paging { Listing, Wanted }
import ./palette { Colors, Palette, Swap }
import ./refusal { Refusal }
import ./state { database, State }

pub fn add_routes(edit router: http.Router<Text>) {
  router.read("POST /quotes", quote)
  router.write("POST /orders", place)
  router.read("GET /orders", list)
  router.read("GET /orders/:id", show)
  router.write("POST /orders/:id/cancel", cancel)
}

data NewOrder is Json {
  template: Name,
  length_cm: SizeCm,
  width_cm: SizeCm,
  colors: Colors = Map(),
  swap: Swap = Map(),
  notes: Note = "",
}

data OrderView is Json {
  id: Text,
  template: Text,
  status: Status,
  placed_at: Moment,
  notes: Text,
  ordered: OrderedSize,
  woven: List<Int>,
  finished: Bool,
  cloth: ClothView? = none,  // A list leaves this out.
}

data OrderedSize { length_cm: Int, width_cm: Int }

fn summary(state: State, id: Str, order: Order) -> OrderView {
  Order { template, status, placed_at, notes, length_cm, width_cm, .. } = order
  ordered = OrderedSize { length_cm, width_cm }
  woven = state.woven_strips(id)
  finished = woven.size == order.cloth.strip_count
  OrderView { id, template, status, placed_at, notes, ordered, woven, finished }
}

fn view(state: State, id: Str, order: Order) -> OrderView {
  OrderView { ..summary(state, id, order), cloth: ClothView.of(order.cloth) }
}

fn cloth_for(state: State, new: NewOrder) -> Cloth {
  // The cloth is the one that the saved template and motifs give, in the order's size and colors.
  claim if succeeds {
    state.templates.row(new.template) is some(template)
      and identical(
        result,
        Cloth(state.design_of(template), new.length_cm, new.width_cm, new.colors, new.swap),
      )
  }

  template = state.templates.get(new.template) else fail Refusal.unknown_template.error()
  design = state.design_of(template) catch e { fail broken_template(e) }

  // A cloth checks the template's colors too, but a refusal from there would blame the order.
  _ = Palette.of(design) catch e { fail broken_template(e) }
  Cloth(design, new.length_cm, new.width_cm, new.colors, new.swap) catch e { fail e.error() }
}

// The template was sound when it was saved, but now the designer has to mend it or one of its
// motifs. Nothing in the order is at fault.
fn broken_template(problem: Refusal) -> error.Error {
  // This doesn't blame an edit of a motif, since the design may just be older than the rule.
  if problem is :lookalike(_) {
    return error.conflict("two of the template's names look the same", code: "broken_template")
  }

  error.conflict("an edit of a motif has broken the template", code: "broken_template")
}

fn quote(_: Seller, request: Request, new: NewOrder) -> ClothView {
  database.read(request, state => ClothView.of(cloth_for(state, new)))
}

// The cloth is fitted inside the change, so that no edit of the design can come in between.
fn place(seller: Seller, request: Request, new: NewOrder) -> Response {
  database.write(request, seller.caller, (state, tx) => {
    NewOrder { template, notes, length_cm, width_cm, .. } = new
    cloth = cloth_for(state, new)
    order = Order { template, notes, length_cm, width_cm, placed_at: tx.now, cloth }
    id = tx.new_id()
    state.orders.insert(id, order)
    http.json_of(201, view(state, id, order))
  })
}

fn list(_: Seller, request: Request, wanted: Wanted) -> Listing<OrderView> {
  database.read(request, state => {
    newest_first = state.orders.all().reversed()
    page = newest_first.page(wanted.from, wanted.limit, (id, order) => summary(state, id, order))
    Listing { items: page.items, next: page.next }
  })
}

fn show(_: Seller, request: Request, id: Str) -> OrderView {
  database.read(request, state => view(state, id, error.found(state.orders.get(id))))
}

fn cancel(seller: Seller, request: Request, id: Str) -> Response {
  database.write(request, seller.caller, (state, _) => {
    is_found = state.orders.update(id, order => { order.status = :canceled })
    if not is_found { fail error.not_found() }
    http.empty(204)
  })
}
