// The stored data, and the rules that every change has to pass.
import server/members { Member, Members }
import server/saved_state { Tx }
import server/store
import ./access { Role }
import ./design { Design }
import ./motif { Motif }
import ./order { Order }
import ./template { Template }

pub type State {
  pub motifs: store.Table<Text, Motif> = store.Table(),
  pub templates: store.Table<Text, Template, store.InMemory, TemplateIndexes> = store.Table(),
  pub orders: store.Table<Text, Order> = store.Table(),

  // The numbers of the strips that a weaver has, by the weaver's id and the order's. Some rows may
  // be a removed member's (see `current_weaver`).
  pub assignments: store.Table<(Text, Text), List<Int>, store.InMemory, AssignmentIndexes> =
    store.Table(),

  // A row for each woven strip, by the order's id and the strip's number. It outlasts the weaver.
  pub marks: store.Table<(Text, Int), Mark> = store.Table(),
}

pub State is store.Tables

pub data Mark {}

pub data TemplateIndexes { motif: store.Index<Text> }

pub TemplateIndexes is store.Indexes<Text, Template> {
  fn add_keys(edit self, _name: Text, template: Template) {
    for name in template.motif_names() { @motif.add(name) }
  }
}

pub data AssignmentIndexes { order: store.Index<Text>, strip: store.Index<(Text, Int)> }

pub AssignmentIndexes is store.Indexes<(Text, Text), List<Int>> {
  fn add_keys(edit self, key: (Text, Text), strips: List<Int>) {
    (_, order_id) = key
    @order.add(order_id)
    for number in strips { @strip.add_unique((order_id, number)) }  // No strip has two weavers.
  }
}

pub const database = saved_state.Database<State>.new()

// A template always uses its motifs as they are now.
pub fn State.design_of(self, template: Template) -> Design {
  claim if succeeds {
    identical(result.template, template) and result.follows(template)
  }

  claim if succeeds {
    every figure in result.figures { identical(@motifs.row(figure.name), some(figure.motif)) }
  }

  design.resolve(template, name => @motifs.get(name))
}

pub fn State.is_motif_used(self, name: Str) -> Bool {
  @templates.count_by(it => it.motif, name) > 0
}

pub fn State.assigned_order(self, id: Str) -> Order {
  @orders.get(id) else panic("an order that has weavers exists")
}

// The member behind the id in an assignment. A removed member's assignments stay until a background
// task deletes them, and count for nothing meanwhile.
pub fn current_weaver(people: Members, id: Str) -> Member? { people.get(id) }

fn is_removed(people: Members, id: Str) -> Bool { current_weaver(people, id) is none }

// Whether the weaver's assignment has this strip, even if she's been removed.
pub fn State.assignment_lists(self, weaver: Str, order_id: Str, number: Int) -> Bool {
  @assignments.get((weaver, order_id)) is some(strips) and strips.has(number)
}

// Whether someone who's still a member has this strip.
pub fn State.has_weaver(self, people: Members, order_id: Str, number: Int) -> Bool {
  holders = @assignments.all_with_key(it => it.strip, (order_id, number)).keys()
  holders.any(((weaver, _)) => not is_removed(people, weaver))
}

// Deletes the rows that removed members still have in this order, so that others can take the
// strips.
pub fn State.clear_removed_weavers(edit self, people: Members, order_id: Str) {
  for key in @assignments.all_with_key(it => it.order, order_id).keys() {
    if is_removed(people, key.0) { @assignments.remove(key) }
  }
}

pub fn State.is_woven(self, order_id: Str, number: Int) -> Bool {
  claim result == (@marks.row((order_id, number)) is not none)

  @marks.has((order_id, number))
}

// In ascending order.
pub fn State.woven_strips(self, order_id: Str) -> List<Int> {
  @marks.all().under(order_id).keys().map(((_, number)) => number)
}

pub fn State.woven_among(self, order_id: Str, strips: [Int]) -> List<Int> {
  claim result == strips.filter(number => @marks.row((order_id, number)) is not none)

  strips.filter(number => @is_woven(order_id, number))
}

// Whether the weaver would gain a strip, if these replaced her strips.
pub fn State.gains_strip(self, weaver: Str, order_id: Str, strips: [Int]) -> Bool {
  held = @assignments.get((weaver, order_id)) else []
  strips.any(number => not held.has(number))
}

// Whether the weaver would gain or lose a woven strip, if these replaced her strips.
pub fn State.moves_woven_strip(self, weaver: Str, order_id: Str, strips: [Int]) -> Bool {
  held = @assignments.get((weaver, order_id)) else []
  (held + strips).any(
    number => @is_woven(order_id, number) and held.has(number) != strips.has(number)
  )
}

pub State is saved_state.Stored {
  keeps_members = true

  fn rules(before: State, after: State, edit tx: Tx) {
    // A new table won't compile until it's listed here.
    State { motifs: _, templates: _, orders: _, assignments: _, marks: _ } = after

    // These are checked on every change.
    tx.guard_rule("only a designer changes a design", may_change_designs(before, after, tx))
    tx.guard_rule("a template's motifs exist", motifs_exist(before, after))
    tx.guard_rule(
      "a weaver can't change an order, or who weaves it",
      may_change_orders(before, after, tx),
    )
    tx.guard_rule(
      "a woven strip stays with its weaver, unless she's removed",
      takes_no_woven_strip(before, after, tx.members),
    )
    tx.guard_rule(
      "a strip needs a weaver to become woven",
      new_marks_have_weavers(before, after, tx.members),
    )

    // These are checked too, and it's also proved that no route breaks them.
    kept_orders = tx.keeps_rule(
      "an order can be canceled, but not changed or removed",
      orders_stay_as_placed(before, after),
    )
    proved require kept_orders

    kept_strips =
      tx.keeps_rule("a weaver's strips are in their order", assigned_strips_exist(before, after))
    proved require kept_strips

    kept_canceled = tx.keeps_rule(
      "nobody gains a strip of a canceled order",
      gives_no_canceled_strip(before, after),
    )
    proved require kept_canceled

    kept_woven =
      tx.keeps_rule("a woven strip is never given out again", gives_no_woven_strip(before, after))
    proved require kept_woven

    kept_marks = tx.keeps_rule(
      "a weaver only marks or unmarks their own strips",
      may_change_marks(before, after, tx),
    )
    proved require kept_marks
  }
}

fn may_change_designs(before: State, after: State, tx: Tx) -> Bool {
  is_designer = tx.role >= Role.designer.rank
  after.motifs.all_changes(before.motifs, (_, _, _) => is_designer)
    and after.templates.all_changes(before.templates, (_, _, _) => is_designer)
}

fn motifs_exist(before: State, after: State) -> Bool {
  none_missing = after.templates.all_new_values(
    before.templates,
    row => row.motif_names(),
    names => names.all(name => after.motifs.has(name)),
  )

  none_missing and after.motifs.all_changes(before.motifs, (name, _, row) => {
    row is not none or not after.is_motif_used(name)
  })
}

// Any change may delete a removed member's assignment, since the background task that does so has
// no role. That row counts for nothing, so deleting it doesn't change who weaves the order.
fn may_change_orders(before: State, after: State, tx: Tx) -> Bool {
  is_seller = tx.role >= Role.sales.rank
  after.orders.all_changes(before.orders, (_, _, _) => is_seller)
    and after.assignments.all_changes(before.assignments, ((weaver, _), _, strips) => {
      is_seller or (strips is none and is_removed(tx.members, weaver))
    })
}

fn takes_no_woven_strip(before: State, after: State, people: Members) -> Bool {
  after.assignments.all_changes(before.assignments, ((weaver, id), old_strips, _) => {
    numbers = old_strips else return true
    is_removed(people, weaver) or numbers.all(number => {
      not before.is_woven(id, number) or after.assignment_lists(weaver, id, number)
    })
  })
}

fn new_marks_have_weavers(before: State, after: State, people: Members) -> Bool {
  after.marks.all_changes(before.marks, ((id, number), old_mark, _) => {
    old_mark is not none or before.has_weaver(people, id, number)
  })
}

fn orders_stay_as_placed(before: State, after: State) -> Bool {
  after.orders.all_changes(before.orders, (_, old_row, new_row) => match (old_row, new_row) {
    (some(placed), some(now)) => now == placed or now == Order { ..placed, status: :canceled }
    (some(_), none) => false
    (none, _) => true
  })
}

fn assigned_strips_exist(before: State, after: State) -> Bool {
  after.assignments.all_changes(before.assignments, ((_, id), _, strips) => {
    numbers = strips else return true
    after.orders.get(id) is some(placed) and numbers.all(number => placed.cloth.has_strip(number))
  })
}

fn gives_no_canceled_strip(before: State, after: State) -> Bool {
  after.assignments.all_changes(before.assignments, ((weaver, id), _, strips) => {
    numbers = strips else return true
    is_canceled = after.orders.get(id) is some(placed) and placed.status is :canceled
    not is_canceled or numbers.all(number => before.assignment_lists(weaver, id, number))
  })
}

fn gives_no_woven_strip(before: State, after: State) -> Bool {
  after.assignments.all_changes(before.assignments, ((weaver, id), _, strips) => {
    numbers = strips else return true
    numbers.all(number => {
      not before.is_woven(id, number) or before.assignment_lists(weaver, id, number)
    })
  })
}

fn may_change_marks(before: State, after: State, tx: Tx) -> Bool {
  after.marks.all_changes(before.marks, ((id, number), _, _) => {
    tx.role >= Role.sales.rank or before.assignment_lists(tx.user_id, id, number)
  })
}
