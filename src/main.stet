// A server for cloths that are woven as narrow strips. NOTES.md lists the rules that must always
// hold, and README.md says what checks each one.

import cores
import settings
import system
import server/auth
import server/config
import server/http
import server/members
import server/saved_state
import server/store
import ./access { Head, Role }
import ./accounts
import ./conditions
import ./motif { Motif }
import ./motif_routes
import ./order_routes
import ./privacy
import ./state { database, TemplateIndexes }
import ./template { Template }
import ./template_routes
import ./weaving_routes

// Only these two handlers remove a member or set their password, and each claims to ask first.
claim never uses members.remove_account except [accounts.remove]
claim never uses members.set_password except [accounts.reset_password]

// A design is only saved or deleted once the request's conditions have held for it as it is now.
claim before store.Table<Text, Motif>.put(table, name, _) inside motif_routes.save {
  any conditions.check<Motif>(_, saved) returned _ { identical(saved, table.row(name)) }
}

claim before store.Table<Text, Motif>.remove(table, name) inside motif_routes.delete {
  any conditions.check<Motif>(_, saved) returned _ { identical(saved, table.row(name)) }
}

claim before store.Table<Text, Template, store.InMemory, TemplateIndexes>.put(
  table, name, _,
) inside template_routes.save {
  any conditions.check<Template>(_, saved) returned _ { identical(saved, table.row(name)) }
}

claim before store.Table<Text, Template, store.InMemory, TemplateIndexes>.remove(
  table, name,
) inside template_routes.delete {
  any conditions.check<Template>(_, saved) returned _ { identical(saved, table.row(name)) }
}

fn add_routes(edit router: http.Router<Text>) {
  accounts.add_routes(edit router)
  motif_routes.add_routes(edit router)
  template_routes.add_routes(edit router)
  order_routes.add_routes(edit router)
  weaving_routes.add_routes(edit router)
  router.health("/healthz", () => true)
}

fn sign_in(request: http.SignInRequest) -> auth.SignIn<Text> {
  members.identify_caller(request, database.members())
}

fn main() {
  system.private_file_modes()  // so that this machine's other users can't read what it saves
  host = settings.host("HOST") else "127.0.0.1"
  port = settings.port("PORT") else 8080
  http_config = http.Config {
    max_body: 65_536,
    logged_params: ["id"],
    staff_role: Role.designer.rank,
  }

  // Check the settings first, since opening the data may upgrade it, and that can't be undone.
  http_config.validate(host)
  with saved_state.Store = database.open() {
    members.add_admin_from_env("DESIGNER_NAME", "DESIGNER_PASSWORD", database, Role.designer.rank)
    head = Head.among(database.members(), settings.text("DESIGNER_NAME"))
    if head.id is none {
      Log.line("DESIGNER_NAME names no designer, so this run has no head")
    }

    with settings.Given = settings.give(head) {
      cores.each(config.core_count(port), _ => {
        http.serve(
          host,
          port,
          http_config,
          sign_in,
          http.coded_errors,
          add_routes,
          store: database.upkeep(),
        )
      })
    }
  }
}
