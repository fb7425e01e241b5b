// These tests break each rule in `State.rules` on purpose. The routes never do, so nothing else
// would notice if a rule were weakened or removed.
import server/members
import ./cloth { SizeCm }
import ./samples { cloth_of, one_band, order_of, sequence, side_by_side }

// What's stored before a change. `kofi` and `yaw` are those people's ids.
data Workshop { state: State, people: Members, kofi: Text, yaw: Text }

// Someone who's been removed still has their rows, as before the background task reaches them.
type Standing = member | removed

fn Workshop.new(kofi_is: Standing = :member, yaw_is: Standing = :member) -> Workshop {
  var hiring = saved_state.fake_tx("", Moment.epoch())
  kofi = new_id(edit hiring, "kofi", kofi_is)
  yaw = new_id(edit hiring, "yaw", yaw_is)

  var state = State {}
  for name in ["used", "spare"] { state.motifs.put(name, one_band(1, 1, 9)) }
  state.templates.put("first", template_of("used"))
  state.orders.put("placed", three_strips())
  state.orders.put("canceled", Order { ..three_strips(), status: :canceled })
  state.assignments.put((kofi, "canceled"), [1, 2])
  state.orders.put("begun", three_strips())
  state.assignments.put((kofi, "begun"), [1])
  state.assignments.put((yaw, "begun"), [2, 3])
  state.marks.put(("begun", 2), Mark {})
  Workshop { state, people: hiring.members, kofi, yaw }
}

fn new_id(edit tx: Tx, name: Str, standing: Standing) -> Text {
  match standing {
    :member => members.add_account(edit tx, name, members.no_password(), database).id
    :removed => "{name}'s old id"
  }
}

fn template_of(body: Str) -> Template { side_by_side([sequence("", body)]) }

fn three_strips(length_cm: SizeCm = 20) -> Order {
  order_of(cloth_of(template_of("ones"), length_cm, width_cm: 30), length_cm, width_cm: 30)
}

// Whether the rules let Kofi make this edit, if he has this role.
fn Workshop.allows(self, role: Role, make_edit: fn(edit State)) -> Bool {
  var tx = saved_state.fake_tx(@kofi, Moment.epoch(), role.rank), after = copy @state
  tx.members = copy @people
  make_edit(edit after)
  saved_state.run_rules(@state, after, edit tx)
  tx.broken_rule is none
}

test "only a designer changes a design" {
  (shop, role) = (Workshop(), each(Role.all))
  may = role is :designer
  expect shop.allows(role, state => state.motifs.put("used", one_band(2, 2, 8))) == may
  expect shop.allows(role, state => state.motifs.remove("spare")) == may
  expect shop.allows(role, state => state.templates.put("second", template_of("spare"))) == may
  expect shop.allows(role, state => state.templates.remove("first")) == may
}

test "a template's motifs exist" {
  shop = Workshop()
  expect not shop.allows(:designer, state => state.motifs.remove("used"))
  expect not shop.allows(:designer, state => state.templates.put("first", template_of("missing")))
}

test "a weaver can't change an order, or who weaves it" {
  (shop, role, order) = (Workshop(kofi_is: each(Standing.all)), each(Role.all), three_strips())
  may = role is not :weaver
  expect shop.allows(role, state => state.orders.put("new", order)) == may
  expect shop.allows(role, state => state.assignments.put((shop.kofi, "placed"), [1])) == may
}

test "a change with no role can only delete the rows of someone who's been removed" {
  standing = each(Standing.all)
  shop = Workshop(kofi_is: standing, yaw_is: standing)
  may = standing is :removed
  expect shop.allows(:weaver, state => state.assignments.remove((shop.yaw, "begun"))) == may
  expect shop.allows(:weaver, state => state.assignments.remove((shop.kofi, "canceled"))) == may
}

test "an order can be canceled, but not changed or removed" {
  (shop, placed) = (Workshop(), three_strips())
  canceled = Order { ..placed, status: :canceled }
  longer = Order { ..placed, cloth: three_strips(length_cm: 21).cloth }
  expect shop.allows(:sales, state => state.orders.put("placed", canceled))
  expect not shop.allows(:designer, state => state.orders.put("placed", longer))
  expect not shop.allows(:designer, state => state.orders.remove("placed"))
  expect not shop.allows(:designer, state => state.orders.put("canceled", placed))
}

test "a weaver's strips are in their order" {
  shop = Workshop(yaw_is: each(Standing.all))
  expect shop.allows(:sales, state => state.assignments.put((shop.yaw, "placed"), [1, 3]))
  expect not shop.allows(:sales, state => state.assignments.put((shop.yaw, "placed"), [1, 4]))
  expect not shop.allows(:sales, state => state.assignments.put((shop.yaw, "missing"), [1]))
}

test "nobody gains a strip of a canceled order" {
  shop = Workshop(kofi_is: each(Standing.all), yaw_is: each(Standing.all))
  key: (Text, Text) = (shop.kofi, "canceled")
  expect shop.allows(:sales, state => state.assignments.put(key, [2]))
  expect shop.allows(:sales, state => state.assignments.remove(key))
  expect not shop.allows(:sales, state => state.assignments.put(key, [3]))
  expect not shop.allows(:sales, state => {
    state.assignments.remove(key)
    state.assignments.put((shop.yaw, "canceled"), [1])
  })
}

test "a woven strip is never given out again" {
  // If Yaw were a member, the next rule would refuse to take his woven strip at all.
  (shop, number) = (Workshop(yaw_is: :removed), each(2, 3))
  is_moved = shop.allows(:sales, state => {
    state.assignments.remove((shop.yaw, "begun"))
    state.assignments.put((shop.kofi, "begun"), [1, number])
  })

  expect is_moved == (number == 3)
}

test "a woven strip stays with its weaver, unless she's removed" {
  (standing, kept) = (each(Standing.all), each(2, 3))
  shop = Workshop(yaw_is: standing)
  expect shop.allows(:sales, state => state.assignments.put((shop.yaw, "begun"), [kept]))
    == (kept == 2 or standing is :removed)
}

test "a weaver only marks or unmarks their own strips" {
  (shop, role) = (Workshop(), each(Role.all))
  may_mark_yaws = role is not :weaver
  expect shop.allows(role, state => state.marks.put(("begun", 1), Mark {}))
  expect shop.allows(role, state => state.marks.put(("begun", 3), Mark {})) == may_mark_yaws
  expect shop.allows(role, state => state.marks.remove(("begun", 2))) == may_mark_yaws
}

test "a strip needs a weaver to become woven" {
  (shop, without_yaw) = (Workshop(), Workshop(yaw_is: :removed))
  expect not shop.allows(:sales, state => state.marks.put(("placed", 1), Mark {}))
  expect not shop.allows(:sales, state => state.marks.put(("begun", 4), Mark {}))
  expect not without_yaw.allows(:sales, state => state.marks.put(("begun", 3), Mark {}))
}
