// All that a weaver can read or change of the stored data. privacy.stet proves what the reads leave
// out, so put any new logic here and not in a handler.
import error
import json { Json }
import ./access { Viewer }
import ./instructions { Instructions }
import ./order { Order, Status }
import ./paging { Listing, Wanted }
import ./state { Mark, State }
import ./warps { MaxCm, WarpPlan }
import ./yarn { Yarn, is_yarn_for }

// One weaver's part of an order.
pub data Worksheet {
  order: Text,
  template: Text,
  status: Status,
  strips: List<Int>,
  woven: List<Int>,
  yarn: List<Yarn>,
}

pub Worksheet is Json

pub fn Worksheet.of(state: State, id: Str, order: Order, strips: [Int]) -> Worksheet {
  claim result.order == id and result.strips == strips and result.status == order.status
  claim is_yarn_for(result.yarn, order.cloth, strips)
  claim result.woven == strips.filter(number => state.marks.row((id, number)) is not none)

  Worksheet {
    order: id,
    template: order.template,
    status: order.status,
    strips,
    woven: strips.filter(number => state.is_woven(id, number)),
    yarn: yarn.for_strips(order.cloth, strips),
  }
}

pub fn worksheet(state: State, viewer: Viewer, id: Str, weaver: Str) -> Worksheet {
  // A weaver gets their own worksheet, and nobody else's.
  claim succeeds
    == (state.assignments.row((weaver, id)) is not none
      and (viewer.rank > 0 or viewer.id == weaver))
  claim if succeeds {
    is_worksheet_of(result, state, weaver) and result.order == id
  }

  strips = strips_of(state, viewer, id, weaver)
  Worksheet.of(state, id, state.assigned_order(id), strips)
}

pub fn warp_plan(state: State, viewer: Viewer, id: Str, weaver: Str, max_cm: MaxCm) -> WarpPlan {
  strips = strips_of(state, viewer, id, weaver)
  order = state.assigned_order(id)
  if order.status is :canceled {
    fail error.conflict("the order is canceled", code: "canceled")
  }

  unwoven = strips.filter(number => not state.is_woven(id, number))
  warps.for_strips(order.cloth, unwoven, max_cm) catch e { fail e.error() }
}

// Fails with the same 404 whether the weaver has no strips here, or the viewer may not see them.
fn strips_of(state: State, viewer: Viewer, id: Str, weaver: Str) -> List<Int> {
  if not viewer.may_see_work_of(weaver) { fail error.not_found() }
  error.found(state.assignments.get((weaver, id)))
}

// Newest order first.
pub fn own_worksheets(state: State, viewer: Viewer, wanted: Wanted) -> Listing<Worksheet> {
  claim every sheet in result.items { is_worksheet_of(sheet, state, viewer.id) }

  own = state.assignments.all().under(viewer.id).reversed()
  page = own.page(wanted.from, wanted.limit, ((_, id), strips) => listed(state, id, strips))

  prove every sheet in page.items {
    any key: (Text, Text) {
      key.0 == viewer.id
        and state.assignments.row(key) is some(strips)
        and identical(listed(state, key.1, strips), some(sheet))
    }
  }

  prove every sheet in page.items {
    state.assignments.row((viewer.id, sheet.order)) == some(sheet.strips)
  }

  prove every sheet in page.items {
    state.orders.row(sheet.order) is some(order)
      and is_yarn_for(sheet.yarn, order.cloth, sheet.strips)
  }

  Listing { items: page.items, next: page.next }
}

// It's never none, but a proof can only follow `page` into a function whose result is optional.
pub fn listed(state: State, id: Str, strips: [Int]) -> Worksheet? {
  claim result is some(sheet)
    and sheet.order == id
    and sheet.strips == strips
    and state.orders.row(id) is some(order)
    and is_yarn_for(sheet.yarn, order.cloth, strips)

  Worksheet.of(state, id, state.assigned_order(id), strips)
}

spec fn is_worksheet_of(sheet: Worksheet, state: State, weaver: Str) -> Bool {
  state.assignments.row((weaver, sheet.order)) == some(sheet.strips)
    and state.orders.row(sheet.order) is some(order)
    and is_yarn_for(sheet.yarn, order.cloth, sheet.strips)
}

pub fn strip(state: State, viewer: Viewer, id: Str, number: Int) -> Instructions {
  // A weaver gets each strip that they've been given, and no other.
  claim succeeds
    == (state.orders.row(id) is some(order)
      and 1 <= number <= order.cloth.strip_count
      and (viewer.rank > 0
        or (state.assignments.row((viewer.id, id)) is some(own) and own.has(number))))

  claim if succeeds {
    state.orders.row(id) is some(order) and identical(result, instructions.for_strip(order, number))
  }

  instructions.for_strip(order_with_strip(state, viewer, id, number), number)
}

pub fn mark(edit state: State, viewer: Viewer, id: Str, number: Int) {
  _ = order_with_strip(state, viewer, id, number)
  if state.is_woven(id, number) { return }
  if not state.has_weaver(id, number) {
    fail error.conflict("the strip has no weaver", code: "unassigned")
  }

  state.marks.insert((id, number), Mark {})
}

pub fn unmark(edit state: State, viewer: Viewer, id: Str, number: Int) {
  _ = order_with_strip(state, viewer, id, number)
  state.marks.remove((id, number))
}

// Fails with the same 404 whether the strip isn't there, or the viewer may not read it.
fn order_with_strip(state: State, viewer: Viewer, id: Str, number: Int) -> Order {
  if not viewer.sees_all_work() and not state.is_given(viewer.id, id, number) {
    fail error.not_found()
  }

  order = error.found(state.orders.get(id))
  if not order.cloth.has_strip(number) { fail error.not_found() }
  order
}
