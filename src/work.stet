// All that a weaver can read or change of the stored data. privacy.stet proves what the reads leave
// out, so put any new logic here and not in a handler.
import error
import json { Json }
import server/members { Members }
import ./access { Viewer }
import ./instructions { Instructions }
import ./order { Order, Status }
import ./paging { Listing, Wanted }
import ./state { Mark, State }
import ./warps { MaxCm, WarpPlan }
import ./yarn { Yarn, is_yarn_for_own_warps }

// One weaver's part of an order.
pub data Worksheet {
  order: Text,
  template: Text,
  status: Status,
  strips: List<Int>,
  woven: List<Int>,
  yarn: List<Yarn>,
}

pub Worksheet is Json

pub fn Worksheet.of(id: Str, order: Order, strips: [Int], woven: [Int]) -> Worksheet {
  claim result.order == id and result.strips == strips and result.status == order.status
  claim is_yarn_for_own_warps(result.yarn, order.cloth, strips)
  claim result.woven == woven

  Worksheet {
    order: id,
    template: order.template,
    status: order.status,
    strips,
    woven,
    yarn: yarn.for_own_warps(order.cloth, strips),
  }
}

pub fn worksheet(state: State, viewer: Viewer, id: Str, weaver: Str) -> Worksheet {
  // A weaver gets their own worksheet, and nobody else's.
  claim succeeds
    == (state.assignments.row((weaver, id)) is not none
      and (viewer.rank > 0 or viewer.id == weaver))
  claim if succeeds {
    is_worksheet_of(result, state, weaver) and result.order == id
  }

  strips = strips_of(state, viewer, id, weaver)
  Worksheet.of(id, state.assigned_order(id), strips, state.woven_among(id, strips))
}

pub fn warp_plan(state: State, viewer: Viewer, id: Str, weaver: Str, max_cm: MaxCm) -> WarpPlan {
  claim if succeeds { viewer.rank > 0 or viewer.id == weaver }

  // It's the plan for just this weaver's unwoven strips.
  claim if succeeds {
    state.assignments.row((weaver, id)) is some(own)
      and state.orders.row(id) is some(order)
      and order.status is :open
      and result.is_for(
        order.cloth,
        own.filter(number => state.marks.row((id, number)) is none),
        max_cm,
      )
  }

  strips = strips_of(state, viewer, id, weaver)
  woven = state.woven_among(id, strips)
  plan_unwoven(state.assigned_order(id), strips, woven, max_cm)
}

fn plan_unwoven(order: Order, strips: [Int], woven: [Int], max_cm: MaxCm) -> WarpPlan {
  claim if succeeds {
    order.status is :open
      and result.is_for(order.cloth, strips.filter(number => not woven.has(number)), max_cm)
  }

  if order.status is :canceled {
    fail error.conflict("the order is canceled", code: "canceled")
  }

  unwoven = strips.filter(number => not woven.has(number))
  warps.for_strips(order.cloth, unwoven, max_cm) catch e { fail e.error() }
}

// Fails with the same 404 whether the weaver has no strips here, or the viewer may not see them.
fn strips_of(state: State, viewer: Viewer, id: Str, weaver: Str) -> List<Int> {
  if not viewer.may_see_work_of(weaver) { fail error.not_found() }
  error.found(state.assignments.get((weaver, id)))
}

// Newest order first.
pub fn own_worksheets(state: State, viewer: Viewer, wanted: Wanted) -> Listing<Worksheet> {
  claim every sheet in result.items { is_worksheet_of(sheet, state, viewer.id) }

  own = state.assignments.all().under(viewer.id).reversed()
  page = own.page(wanted.from, wanted.limit, ((_, id), _) => listed(state, viewer.id, id))
  Listing { items: page.items, next: page.next }
}

// This looks the strips up again, since a proof can't follow them through `page`.
pub fn listed(state: State, weaver: Str, id: Str) -> Worksheet? {
  claim (result is none) == (state.assignments.row((weaver, id)) is none)
  claim if result is some(sheet) { sheet.order == id and is_worksheet_of(sheet, state, weaver) }

  strips = try state.assignments.get((weaver, id))
  Worksheet.of(id, state.assigned_order(id), strips, state.woven_among(id, strips))
}

spec fn is_worksheet_of(sheet: Worksheet, state: State, weaver: Str) -> Bool {
  state.assignments.row((weaver, sheet.order)) == some(sheet.strips)
    and sheet.woven
      == sheet.strips.filter(number => state.marks.row((sheet.order, number)) is not none)
    and state.orders.row(sheet.order) is some(order)
    and is_yarn_for_own_warps(sheet.yarn, order.cloth, sheet.strips)
}

pub fn strip(state: State, viewer: Viewer, id: Str, number: Int) -> Instructions {
  // A weaver gets each strip that they've been given, and no other.
  claim succeeds
    == (state.orders.row(id) is some(order)
      and 1 <= number <= order.cloth.strip_count
      and (viewer.rank > 0
        or (state.assignments.row((viewer.id, id)) is some(own) and own.has(number))))

  claim if succeeds {
    state.orders.row(id) is some(order) and identical(result, instructions.for_strip(order, number))
  }

  instructions.for_strip(order_with_strip(state, viewer, id, number), number)
}

pub fn mark(edit state: State, people: Members, viewer: Viewer, id: Str, number: Int) {
  _ = order_with_strip(state, viewer, id, number)
  if state.is_woven(id, number) { return }
  if not state.has_weaver(people, id, number) {
    fail error.conflict("the strip has no weaver", code: "unassigned")
  }

  state.marks.insert((id, number), Mark {})
}

pub fn unmark(edit state: State, viewer: Viewer, id: Str, number: Int) {
  _ = order_with_strip(state, viewer, id, number)
  state.marks.remove((id, number))
}

// Fails with the same 404 whether the strip isn't there, or the viewer may not read it.
fn order_with_strip(state: State, viewer: Viewer, id: Str, number: Int) -> Order {
  if not viewer.sees_all_work() and not state.assignment_lists(viewer.id, id, number) {
    fail error.not_found()
  }

  order = error.found(state.orders.get(id))
  if not order.cloth.has_strip(number) { fail error.not_found() }
  order
}
