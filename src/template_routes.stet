// The routes for templates.
import error
import json { Json }
import server/http { Request, Response }
import server/verbs { Verbs }
import ./access { Designer, Seller }
import ./conditions
import ./lookalikes
import ./names { Name }
import ./paging { Listing, Wanted }
import ./palette { Colors, Palette }
import ./state { database, State }
import ./template { Template }

pub fn add_routes(edit router: http.Router<Text>) {
  router.read("GET /templates", list)
  router.read("GET /templates/:name", show)

  // allow(mass-assignment): every field of a template is the designer's to set
  router.write("PUT /templates/:name", save)
  router.write("DELETE /templates/:name", delete)
}

// It has either `colors`, or the `problem` that an edit of a motif, or a newer rule, has caused.
data TemplateView is Json { name: Text, colors: ColorsView?, problem: Text?, template: Template }
data ColorsView { open: List<Name>, fixed: Colors }

fn TemplateView.tagged(self, status: u16) -> Response {
  http.json_of(status, self).header("etag", conditions.etag(@template))
}

fn colors_of(state: State, template: Template) -> ColorsView {
  palette = Palette.of(state.design_of(template))
  ColorsView { open: palette.open_roles(), fixed: palette.fixed }
}

data TemplateSummary is Json { name: Text, notes: Text }

fn list(_: Seller, request: Request, wanted: Wanted) -> Listing<TemplateSummary> {
  database.read(request, state => {
    page = state.templates.all().page(wanted.from, wanted.limit, (name, template) => {
      TemplateSummary { name, notes: template.notes }
    })

    Listing { items: page.items, next: page.next }
  })
}

fn show(_: Seller, request: Request, name: Name) -> Response {
  view = database.read(request, state => {
    template = error.found(state.templates.get(name))
    colors = colors_of(state, template) catch e {
      return TemplateView { name, colors: none, problem: e.error().public_message(), template }
    }

    TemplateView { name, colors, problem: none, template }
  })

  view.tagged(200)
}

fn save(caller: Designer, request: Request, name: Name, template: Template) -> Response {
  database.write(request, caller, (state, _) => {
    conditions.check(request, state.templates.get(name))
    colors = colors_of(state, template) catch e { fail e.error() }
    is_new = not state.templates.has(name)
    if is_new {
      lookalikes.check_new_name(name, state.templates.all().keys()) catch e { fail e.error() }
    }

    status: u16 = if is_new { 201 } else { 200 }
    state.templates.put(name, template)
    TemplateView { name, colors, problem: none, template }.tagged(status)
  })
}

fn delete(caller: Designer, request: Request, name: Name) -> Response {
  database.write(request, caller, (state, _) => {
    if not state.templates.has(name) { fail error.not_found() }
    conditions.check(request, state.templates.get(name))
    state.templates.remove(name)
    http.empty(204)
  })
}
