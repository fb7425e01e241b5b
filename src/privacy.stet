// Proves that what a weaver is sent doesn't depend on what's hidden from them. Nothing calls this.
import error
import ./access { Role, Viewer }
import ./instructions { Instructions }
import ./names { Note }
import ./order { Order }
import ./state { Mark, State }
import ./warps { MaxCm, WarpPlan }
import ./work { Worksheet }

// What a weaver can ask for. Add a case for each new route.
pub type Get =
  | strip(id: Text, number: Int)
  | worksheet(id: Text, weaver: Text)
  | warps(id: Text, weaver: Text, max_cm: MaxCm)
  | listed(id: Text)  // one item of GET /work. A proof can't tell where a page ends.

type Outcome = strip(Instructions) | worksheet(Worksheet?) | warps(WarpPlan) | refused(error.Error)

fn reply_to(state: State, viewer: Viewer, get: Get) -> Outcome {
  match get {
    :strip(id, number) => :strip(work.strip(state, viewer, id, number))
    :worksheet(id, weaver) => :worksheet(work.worksheet(state, viewer, id, weaver))
    :warps(id, weaver, max_cm) => :warps(work.warp_plan(state, viewer, id, weaver, max_cm))
    :listed(id) => :worksheet(work.listed(state, viewer.id, id))
  }
}

fn outcome_of(state: State, viewer: Viewer, get: Get) -> Outcome {
  reply_to(state, viewer, get) catch refusal { :refused(refusal) }
}

// An order's notes make no difference, even to someone who weaves it.
pub fn notes_change_no_reply(
  edit state: State,
  viewer: Viewer,
  get: Get,
  id: Str,
  notes: Note,
) -> ProofOnly<Bool> fails nothing {
  claim result

  order = state.orders.get(id) else return proof_only(true)
  before = outcome_of(state, viewer, get)
  state.orders.put(id, Order { ..order, notes })
  proof_only(identical(before, outcome_of(state, viewer, get)))
}

// Nor does an order that the weaver has no strips in, or whether there is one with that id.
pub fn other_orders_change_no_reply(
  edit state: State,
  weaver: Str,
  get: Get,
  id: Str,
  other: Order?,
) -> ProofOnly<Bool> fails nothing {
  claim result

  if state.assignments.has((weaver, id)) { return proof_only(true) }
  viewer = Viewer { id: weaver, rank: Role.weaver.rank }
  before = outcome_of(state, viewer, get)
  if other is some(order) { state.orders.put(id, order) } else { state.orders.remove(id) }
  proof_only(identical(before, outcome_of(state, viewer, get)))
}

// Nor does the mark of a strip that isn't theirs.
pub fn other_marks_change_no_reply(
  edit state: State,
  weaver: Str,
  get: Get,
  id: Str,
  number: Int,
  is_woven: Bool,
) -> ProofOnly<Bool> fails nothing {
  claim result

  if state.assignments.get((weaver, id)) is some(own) and own.has(number) {
    return proof_only(true)
  }

  viewer = Viewer { id: weaver, rank: Role.weaver.rank }
  before = outcome_of(state, viewer, get)
  if is_woven { state.marks.put((id, number), Mark {}) } else { state.marks.remove((id, number)) }
  proof_only(identical(before, outcome_of(state, viewer, get)))
}

// Nor does it matter which strips anyone else has.
pub fn other_weavers_change_no_reply(
  edit state: State,
  weaver: Str,
  get: Get,
  other: Str,
  id: Str,
  given: List<Int>?,
) -> ProofOnly<Bool> fails nothing {
  claim result

  if other == weaver { return proof_only(true) }
  viewer = Viewer { id: weaver, rank: Role.weaver.rank }
  before = outcome_of(state, viewer, get)
  if given is some(strips) {
    state.assignments.put((other, id), strips)
  } else {
    state.assignments.remove((other, id))
  }

  proof_only(identical(before, outcome_of(state, viewer, get)))
}
