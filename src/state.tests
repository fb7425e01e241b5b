// These tests break each rule in `State.rules` on purpose. The routes never do, so nothing else
// would notice if a rule were weakened or removed.
import server/members
import ./cloth { SizeCm }
import ./samples { cloth_of, one_band, order_of, sequence, side_by_side }

fn starting_state(someone: Str = "someone", another: Str = "another") -> State {
  var state = State {}
  for name in ["used", "spare"] { state.motifs.put(name, one_band(1, 1, 9)) }
  state.templates.put("first", template_of("used"))
  state.orders.put("placed", order_of_length(20))
  state.orders.put("canceled", Order { ..order_of_length(20), status: :canceled })
  state.assignments.put((someone, "canceled"), [1, 2])
  state.orders.put("begun", order_of_length(20))
  state.assignments.put((someone, "begun"), [1])
  state.assignments.put((another, "begun"), [2, 3])
  state.marks.put(("begun", 2), Mark {})
  state
}

// It has three strips.
fn order_of_length(length_cm: SizeCm) -> Order {
  order_of(cloth_of(template_of("ones"), length_cm, width_cm: 30), length_cm, width_cm: 30)
}

fn template_of(body: Str) -> Template { side_by_side([sequence("", body)]) }

fn is_allowed(role: Role, make_edit: fn(edit State)) -> Bool {
  passes_rules(
    starting_state(),
    saved_state.fake_tx("someone", Moment.epoch(), role.rank),
    make_edit,
  )
}

// The same, but both of the weavers are members.
fn is_allowed_with_members(role: Role, make_edit: fn(edit State)) -> Bool {
  var hiring = saved_state.fake_tx("", Moment.epoch())
  someone = members.add_account(edit hiring, "someone", members.no_password(), database).id
  another = members.add_account(edit hiring, "another", members.no_password(), database).id
  var tx = saved_state.fake_tx(someone, Moment.epoch(), role.rank)
  tx.members = hiring.members
  passes_rules(starting_state(someone, another), tx, make_edit)
}

fn passes_rules(before: State, take tx: Tx, make_edit: fn(edit State)) -> Bool {
  var after = copy before
  make_edit(edit after)
  saved_state.run_rules(before, after, edit tx)
  tx.broken_rule is none
}

test "only a designer changes a design" {
  role = each(Role.all)
  may = role is :designer
  expect is_allowed(role, state => state.motifs.put("used", one_band(2, 2, 8))) == may
  expect is_allowed(role, state => state.motifs.remove("spare")) == may
  expect is_allowed(role, state => state.templates.put("second", template_of("spare"))) == may
  expect is_allowed(role, state => state.templates.remove("first")) == may
}

test "a template's motifs exist" {
  expect not is_allowed(:designer, state => state.motifs.remove("used"))
  expect not is_allowed(:designer, state => state.templates.put("first", template_of("missing")))
}

test "a weaver can't change an order, or who weaves it" {
  (role, order) = (each(Role.all), order_of_length(20))
  expect is_allowed(role, state => state.orders.put("new", order)) == (role is not :weaver)
  expect is_allowed(role, state => state.assignments.put(("someone", "placed"), [1]))
    == (role is not :weaver)
}

test "an order can be canceled, but not changed or removed" {
  (placed, longer) = (order_of_length(20), order_of_length(21).cloth)
  expect is_allowed(:sales, state => state.orders.put("placed", Order {
    ..placed,
    status: :canceled,
  }))

  expect not is_allowed(:designer, state => state.orders.put("placed", Order {
    ..placed,
    cloth: longer,
  }))

  expect not is_allowed(:designer, state => state.orders.remove("placed"))
  expect not is_allowed(:designer, state => state.orders.put("canceled", placed))
}

test "a weaver's strips are in their order" {
  expect is_allowed(:sales, state => state.assignments.put(("kofi", "placed"), [1, 3]))
  expect not is_allowed(:sales, state => state.assignments.put(("kofi", "placed"), [1, 4]))
  expect not is_allowed(:sales, state => state.assignments.put(("kofi", "missing"), [1]))
}

test "nobody gains a strip of a canceled order" {
  key: (Text, Text) = ("someone", "canceled")
  expect is_allowed(:sales, state => state.assignments.put(key, [2]))
  expect is_allowed(:sales, state => state.assignments.remove(key))
  expect not is_allowed(:sales, state => state.assignments.put(key, [3]))
  expect not is_allowed(:sales, state => {
    state.assignments.remove(key)
    state.assignments.put(("another", "canceled"), [1])
  })
}

test "a weaver only marks or unmarks their own strips" {
  role = each(Role.all)
  expect is_allowed_with_members(role, state => state.marks.put(("begun", 1), Mark {}))
  expect is_allowed_with_members(role, state => state.marks.put(("begun", 3), Mark {}))
    == (role is not :weaver)
  expect is_allowed_with_members(role, state => state.marks.remove(("begun", 2)))
    == (role is not :weaver)
}

test "a strip needs a weaver to become woven" {
  expect not is_allowed_with_members(:sales, state => state.marks.put(("placed", 1), Mark {}))
  expect not is_allowed_with_members(:sales, state => state.marks.put(("begun", 4), Mark {}))

  // This strip's row is that of someone who's no longer a member.
  expect not is_allowed(:sales, state => state.marks.put(("begun", 1), Mark {}))
}

test "a change with no role can only delete the rows of someone who's been removed" {
  expect is_allowed(:weaver, state => state.assignments.remove(("another", "begun")))
  expect not is_allowed_with_members(:weaver, state => {
    state.assignments.remove(state.assignments.all_with_key(it => it.order, "canceled").keys()[0])
  })
}

test "a woven strip is never given out again" {
  number = each(2, 3)
  is_moved = is_allowed(:sales, state => {
    state.assignments.remove(("another", "begun"))
    state.assignments.put(("someone", "begun"), [1, number])
  })

  expect is_moved == (number == 3)
}

test "a woven strip stays with its weaver, unless she's removed" {
  (is_member, kept) = (each(true, false), each(1, 2))
  var tx = saved_state.fake_tx("someone", Moment.epoch(), Role.sales.rank)
  member = members.add_account(edit tx, "kofi", members.no_password(), database)
  key: (Text, Text) = (if is_member { member.id } else { "removed" }, "placed")

  var before = starting_state()
  before.assignments.put(key, [1, 2])
  before.marks.put(("placed", 1), Mark {})
  var after = copy before
  after.assignments.put(key, [kept])
  saved_state.run_rules(before, after, edit tx)
  expect (tx.broken_rule is none) == (kept == 1 or not is_member)
}
