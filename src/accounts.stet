// The people of the workshop. A designer adds them, and nobody signs up by themselves.
import error
import json { Json }
import settings
import server/account { Password }
import server/http { Anyone, NoLimit, Request, Response, SignedIn }
import server/members { Member, Members }
import server/saved_state { Tx }
import server/verbs { Verbs }
import ./access { Designer, Head, Role, Seller }
import ./paging { Listing, Wanted }
import ./state { database, State }

pub fn add_routes(edit router: http.Router<Text>) {
  router.write("POST /logout", log_out)
  router.read("GET /people", list)
  router.write("DELETE /people/:name", remove)

  // These hash a password, so they get a longer time limit.
  router.with(members.slow, group => {
    group.write("POST /login", log_in)
    group.write("PUT /password", change_password)
    group.write("POST /people", add)
    group.write("PUT /people/:name/password", reset_password)
  })

  database.background(edit router, operator => {
    members.clean_up_removed(operator, database, clear_some_strips)
  })
}

data Person is Json { name: Text, role: Role }

fn person(member: Member) -> Person {
  Person { name: member.name, role: Role.of_rank(member.role) }
}

pub fn named(people: Members, name: Str) -> Member { error.found(people.by_name(name)) }

// server/members limits the guesses itself.
fn log_in(_: Anyone<NoLimit>, request: Request) -> Response {
  login = members.login_in(request, "name")
  members.log_in(request, login, database, (_, member) => http.json_of(200, person(member)))
}

fn log_out(caller: SignedIn<Text>, request: Request) -> Response {
  members.log_out(request, caller, database)
}

data PasswordChange is Json { old_password: Password, password: Password }

fn change_password(caller: SignedIn<Text>, request: Request, change: PasswordChange) -> Response {
  members.new_password(
    request,
    caller,
    change.old_password,
    change.password,
    database,
    (_, member) => { http.json_of(200, person(member)) },
  )
}

// Sales staff need the names, to give strips to weavers.
fn list(_: Seller, wanted: Wanted) -> Listing<Person> {
  page = database.members().list(wanted.from, wanted.limit)
  Listing { items: page.items.map(person), next: page.next }
}

data NewPerson is Json { name: Text, password: Text, role: Role }

fn add(caller: Designer, request: Request, new: NewPerson) -> Response {
  // The library would take this for an unconfirmed address, and never find the member by it.
  error.check(not new.name.has('@'), "a name can't have an @", code: "bad_name")
  hash = members.hash_password(new.password, database)
  database.write(request, caller, (_, tx) => {
    member = members.add_account(edit tx, new.name, hash, database)
    members.set_role(edit tx, member.id, new.role.rank, members.as_staff(caller), database)
    http.json_of(201, Person { name: member.name, role: new.role })
  })
}

data NewPassword is Json { password: Text }

fn reset_password(caller: Designer, request: Request, name: Str, new: NewPassword) -> Response {
  claim before members.set_password(_, id, _, _, _) {
    any access.permission_over(member, asker, _) returned _ {
      member.id == id and asker.id == caller.id
    }
  }

  hash = members.hash_password(new.password, database)
  database.write(request, caller, (_, tx) => {
    member = named(tx.members, name)
    permission = access.permission_over(member, caller, settings.Given<Head>.get())
    members.set_password(edit tx, member.id, hash, permission, database)
    http.empty(204)
  })
}

// Their strips are left with no weaver. The woven ones keep their marks, so only the rest are free.
fn remove(caller: Designer, request: Request, name: Str) -> Response {
  claim before members.remove_account(_, id, _, _) {
    any access.permission_over(member, asker, _) returned _ {
      member.id == id and asker.id == caller.id
    }
  }

  database.write(request, caller, (state, tx) => {
    // It edits none of our tables, so no number of rows can make it too slow.
    claim identical(state, old state)

    member = named(tx.members, name)
    permission = access.permission_over(member, caller, settings.Given<Head>.get())
    members.remove_account(edit tx, member.id, permission, database)
    http.empty(204)
  })
}

// Each has up to 500 strips, and a change should stay under 10,000 rows.
const orders_per_change = 10

// Deletes some of a removed member's assignments. Returns whether there may be more.
fn clear_some_strips(edit state: State, edit _tx: Tx, id: Str) -> Bool {
  state.assignments.remove_range(:under(id), orders_per_change).size == orders_per_change
}
