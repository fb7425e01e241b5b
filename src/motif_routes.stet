// The routes for motifs.
import error
import json { Json }
import tasks
import server/http { Request, Response }
import server/saved_state
import server/verbs { Verbs }
import ./access { Designer, Seller }
import ./conditions
import ./design
import ./lookalikes
import ./motif { Motif }
import ./names { Name }
import ./paging { Listing, Wanted }
import ./palette { Palette }
import ./state { database, State }

pub fn add_routes(edit router: http.Router<Text>) {
  router.read("GET /motifs", list)
  router.read("GET /motifs/:name", show)

  // allow(mass-assignment): every field of a motif is the designer's to set
  router.write("PUT /motifs/:name", save)
  router.write("DELETE /motifs/:name", delete)
}

const max_warning_time = 10s  // This leaves most of a request's 30 s for the save.

// Only the reply to a save has `broken_templates`, and only if they were found in time.
data MotifView is Json {
  name: Text,
  unit_rows: Int,
  roles: List<Name>,
  motif: Motif,
  broken_templates: List<BrokenTemplate>? = none,
}

data BrokenTemplate { name: Text, problem: Text }

fn view(name: Str, motif: Motif) -> MotifView {
  MotifView { name, unit_rows: motif.unit_rows(), roles: motif.roles().keys(), motif }
}

fn MotifView.tagged(self, status: u16) -> Response {
  http.json_of(status, self).header("etag", conditions.etag(@motif))
}

fn list(_: Seller, request: Request, wanted: Wanted) -> Listing<MotifView> {
  database.read(request, state => {
    page = state.motifs.all().page(wanted.from, wanted.limit, (name, motif) => view(name, motif))
    Listing { items: page.items, next: page.next }
  })
}

fn show(_: Seller, request: Request, name: Name) -> Response {
  database.read(request, state => view(name, error.found(state.motifs.get(name)))).tagged(200)
}

// An edit is saved even if it breaks a template, since two motifs that line up may both have to
// change. The list of those templates is only a warning, as each order checks its own again.
fn save(caller: Designer, request: Request, name: Name, motif: Motif) -> Response {
  // No failure keeps a sound motif from its write.
  claim after Motif.check_limits_and_fixed_roles(_) returned _ { saved_state.Database.write called }

  motif.check_limits_and_fixed_roles() catch e {
    // HTTP puts a failed condition before a fault in the content.
    conditions.check(request, database.state().motifs.get(name))
    fail e.error()
  }

  broken_templates: List<BrokenTemplate>? = tasks.limit_waits(max_warning_time, () => {
    database.read(request, state => templates_broken_by(state, name, motif))
  }) catch _ {
    none
  }

  database.write(request, caller, (state, _) => {
    conditions.check(request, state.motifs.get(name))
    is_new = not state.motifs.has(name)

    // Only the write knows which names are saved. The motif's roles are checked this late because
    // the 409 for its name comes before their 422.
    if is_new {
      lookalikes.check_new_name(name, state.motifs.all().keys()) catch e { fail e.error() }
    }

    lookalikes.check_motif(motif) catch e { fail e.error() }
    status: u16 = if is_new { 201 } else { 200 }
    state.motifs.put(name, motif)
    MotifView { ..view(name, motif), broken_templates }.tagged(status)
  })
}

fn templates_broken_by(state: State, edited: Str, motif: Motif) -> List<BrokenTemplate> {
  var broken = List<BrokenTemplate>()
  for row in state.templates.all_with_key(it => it.motif, edited) {
    _ = Palette.of(design.resolve(row.value(), name => if name == edited {
      motif
    } else {
      state.motifs.get(name)
    })) catch e {
      broken.push(BrokenTemplate { name: row.key(), problem: e.error().public_message() })
    }
  }

  broken
}

fn delete(caller: Designer, request: Request, name: Name) -> Response {
  database.write(request, caller, (state, _) => {
    if not state.motifs.has(name) { fail error.not_found() }
    if state.is_motif_used(name) { fail error.conflict("a template uses it", code: "in_use") }
    conditions.check(request, state.motifs.get(name))
    state.motifs.remove(name)
    http.empty(204)
  })
}
