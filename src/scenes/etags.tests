// The ETags and conditional writes that keep one designer's save from replacing another's.
import tasks
import server/scenarios { TestClient, kill, start }
import ../main { with_server }
import ./bodies { Editable }
import ./steps { designer_with_chequer, hire, is_refused, log_in }

with scenarios

// A design of each kind, with a field that can be set to any number near 80.
table Kind | path: Str         | body: Str      | number_field: Str {
  motif    | "/motifs/mine"    | bodies.babadua | "min_rows"
  template | "/templates/mine" | bodies.chequer | "sequences.main.warp.0.ends"
}

// Each version has different content.
fn Kind.edited(self, version: Int = 0) -> Text { @body.with_field(@number_field, 70 + version) }

// What either header may say, and whether that has the design's tag, which is TAG here.
table Tags      | sent: Str            | matches_strongly: Bool | matches_weakly: Bool {
  star          | "*"                  | true                   | true
  current       | "TAG"                | true                   | true
  weak          | "W/TAG"              | false                  | true
  stale         | `"stale"`            | false                  | false
  listed        | `"a,b" ,TAG,, W/"c"` | true                   | true
  unlisted      | `"a,*,b", W/"c"`     | false                  | false
  long_listed   | "MANY TAG"           | true                   | true
  long_unlisted | "MANY"               | false                  | false
  empty         | ","                  | false                  | false
}

fn with_tags(client: TestClient, header: Str, tags: Tags?, tag: Str) -> TestClient {
  sent = tags?.sent else return client
  client.with_header(header, sent.replace("TAG", tag).replace("MANY", `"another",`.repeat(300)))
}

fn tag_of(reader: TestClient, path: Str) -> Text { reader.get(path).header("etag") }

test "a save that's only for a new design doesn't replace one" {
  with_server(() => {
    ama = designer_with_chequer()
    only_new = ama.with_header("if-none-match", "*")
    open = bodies.babadua.without_field("fixed_colors.royal")
    expect is_refused(only_new.put("/motifs/babadua", open), 412, "precondition_failed")
    expect ama.get("/motifs/babadua").text_at("motif.fixed_colors.royal") == "gold"
    expect only_new.put("/motifs/new", open).status() == 201
  })
}

test "a stale tag neither saves nor deletes a template" {
  with_server(() => {
    ama = designer_with_chequer()
    for (caller, status) in [(ama, 412), (hire(ama, "esi", "sales"), 403)] {
      stale = caller.with_header("if-match", `"stale"`)
      expect stale.put("/templates/chequer", bodies.chequer).status() == status
      expect stale.delete("/templates/chequer").status() == status
      expect stale.put("/templates/new", bodies.chequer).status() == status
    }
  })
}

test "a write changes a design just when both of its conditions hold" {
  kind = each(Kind.all)
  (method, exists) = (each("PUT", "DELETE"), each(false, true))
  choices: List<Tags?> = [none] + Tags.all.map(tags => some(tags))
  with_server(() => {
    ama = designer_with_chequer()
    for wanted in choices {
      for unwanted in choices {
        tag = ama.put(kind.path, kind.body).header("etag")
        if not exists { expect ama.delete(kind.path).status() == 204 }
        before = ama.get(kind.path).body
        caller = with_tags(with_tags(ama, "if-match", wanted, tag), "if-none-match", unwanted, tag)
        reply = caller.call(method, kind.path, if method == "PUT" { kind.edited() } else { "" })

        holds = (wanted is none or (exists and wanted?.matches_strongly == true))
          and not (exists and unwanted?.matches_weakly == true)
        expect reply.status() == match (method, exists, holds) {
          ("DELETE", false, _) => 404
          (_, _, false) => 412
          ("DELETE", _, _) => 204
          (_, true, _) => 200
          else => 201
        }

        expect (ama.get(kind.path).body != before) == (reply.status() < 300)
      }
    }
  })
}

test "a failed condition comes before a design's faults, and after a refusal to delete it" {
  with_server(() => {
    stale = designer_with_chequer().with_header("if-match", `"stale"`)
    expect stale.put("/motifs/babadua", bodies.babadua_with_no_whole_unit).status() == 412
    expect stale.put("/motifs/babadua", bodies.crown).status() == 412
    expect stale.put("/templates/chequer", bodies.court).status() == 412
    expect is_refused(stale.delete("/motifs/babadua"), 409, "in_use")
  })
}

test "reads ignore conditions, and writes ignore dates" {
  kind = each(Kind.all)
  with_server(() => {
    ama = designer_with_chequer()
    saved = ama.with_header("if-unmodified-since", "Mon, 01 Mar 2027 08:00:00 GMT")
      .put(kind.path, kind.body)
    expect saved.status() == 201
    expect ama.with_header("if-none-match", saved.header("etag")).get(kind.path).status() == 200
    expect ama.with_header("if-match", `"stale"`).get(kind.path).status() == 200
  })
}

test "a retry of a conditional save gets the first reply, with its tag" {
  kind = each(Kind.all)
  with_server(() => {
    ama = designer_with_chequer()
    retrying = ama.with_header("if-none-match", "*").with_header("idempotency-key", "key-1")
    for _ in 0..2 {
      reply = retrying.put(kind.path, kind.body)
      expect reply.status() == 201 and reply.header("etag") == tag_of(ama, kind.path)
    }
  })
}

test "a design's tag follows its own content, and nothing else" {
  kind = each(Kind.all)
  with_server(() => {
    ama = designer_with_chequer()
    tag = ama.put(kind.path, kind.body).header("etag")
    expect tag.starts_with(`"`) and tag.ends_with(`"`)
    expect ama.put(kind.path, kind.body).header("etag") == tag
    expect ama.put("/motifs/plain", bodies.short_plain).status() == 200
    kill()
    start([])
    expect tag_of(ama, kind.path) == tag
    expect ama.put("/motifs/plain", bodies.plain).status() == 200
    edited = ama.put(kind.path, kind.edited()).header("etag")
    expect edited != tag and tag_of(ama, kind.path) == edited
  })
}

test "a tag outlasts a restart, even after a save that only reorders its colors" {
  with_server(() => {
    ama = log_in("ama")
    tags = [`{"royal":"gold","ground":"red"}`, `{"ground":"red","royal":"gold"}`].map(colors => {
      ama.put("/motifs/babadua", bodies.babadua.with_json("fixed_colors", colors)).header("etag")
    })

    kill()
    start([])
    expect tag_of(ama, "/motifs/babadua") == tags[1]
  })
}

test "of two edits of the motif that both designers read, only one is saved" {
  with_server(() => {
    ama = designer_with_chequer()
    chequer_tag = tag_of(ama, "/templates/chequer")
    editors = [ama, hire(ama, "efua", "designer")].map(
      designer => designer.with_header("if-match", tag_of(designer, "/motifs/babadua"))
    )

    kill()
    start([])
    replies = simulate(only: [], () => tasks.map_index(2, i => {
      editors[i].put("/motifs/babadua", bodies.babadua.with_field("meaning", "meaning {i}"))
    }))

    expect replies.map(reply => reply.status()).sorted() == [200, 412]
    winner = if replies[0].status() == 200 { 0 } else { 1 }
    saved = ama.get("/motifs/babadua")
    expect saved.contains("meaning {winner}")
    expect saved.header("etag") == replies[winner].header("etag")

    expect tag_of(ama, "/templates/chequer") == chequer_tag
    expect ama.with_header("if-match", chequer_tag)
        .put("/templates/chequer", bodies.chequer)
        .status()
      == 200
  })
}

test "when two conditional writes of a design race, one of them is refused" {
  kind = each(Kind.all)
  (method, exists) = each(("PUT", false), ("PUT", true), ("DELETE", true))
  with_server(() => {
    ama = designer_with_chequer()
    caller = if exists {
      ama.with_header("if-match", ama.put(kind.path, kind.body).header("etag"))
    } else {
      ama.with_header("if-none-match", "*")
    }

    statuses = simulate(only: [], () => tasks.map_index(2, i => {
      if i == 0 and method == "DELETE" { return caller.delete(kind.path).status() }
      caller.put(kind.path, kind.edited(version: i)).status()
    })).sorted()

    expect statuses[0] < 300 and statuses[1] == 412
  })
}
