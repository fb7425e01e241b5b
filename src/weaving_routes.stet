// The routes by which strips are given out, and weavers get their instructions.
import error
import server/http { Request }
import server/verbs { Verbs }
import ./access { Seller }
import ./instructions { Instructions }
import ./state { database }

pub fn add_routes(edit router: http.Router<Text>) {
  router.read("GET /orders/:id/strips/:number", show_strip)
}

fn show_strip(_: Seller, request: Request, id: Str, number: Int) -> Instructions {
  database.read(request, state => {
    order = error.found(state.orders.get(id))
    if not order.cloth.has_strip(number) { fail error.not_found() }
    instructions.for_strip(order, number)
  })
}
