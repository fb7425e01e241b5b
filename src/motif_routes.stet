// The routes for motifs.
import json { Json }
import server/http { Request, Response }
import server/verbs { Verbs }
import ./access { Designer }
import ./motif { Motif }
import ./names { Name }
import ./state { database }

pub fn add_routes(edit router: http.Router<Text>) {
  // allow(mass-assignment): every field of a motif is the designer's to set
  router.write("PUT /motifs/:name", save)
}

data MotifView is Json { name: Text, unit_rows: Int, roles: List<Name>, motif: Motif }

fn view(name: Str, motif: Motif) -> MotifView {
  MotifView { name, unit_rows: motif.unit_rows(), roles: motif.roles().keys(), motif }
}

fn save(caller: Designer, request: Request, name: Name, motif: Motif) -> Response {
  motif.validate() catch e { fail e.error() }
  database.write(request, caller, (state, _) => {
    is_new = not state.motifs.has(name)
    state.motifs.put(name, motif)
    http.json_of(if is_new { 201 } else { 200 }, view(name, motif))
  })
}
