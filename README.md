# Strip cloth pattern templates

This is an HTTP service for a workshop whose cloths are woven as narrow strips, and then sewn side
by side. A designer describes her patterns once, and sales staff order them in any size and set of
colors. The service fits whole motifs to the length, so that the strips match at the seams. It then
tells each weaver what to weave and how much yarn to fetch, and records which strips are woven.

## The words that it uses

- The **warp** is the threads that run along a strip, each of which is an **end**. The **weft** is
  woven across them a **row** at a time, and one pass of it is a **pick**.
- A **role** is a name that stands for a color, such as `ground`. The designer can **fix** a role's
  color, or leave it open for each order to choose.
- A **motif** is a small pattern, made of **bands** of rows. One pass through its bands is a
  **unit**.
- A **block** is one stretch of a motif, which repeats its unit a whole number of times.
- A **section** is one or more blocks. It starts on the same row in every strip, which is how a
  designer says what has to line up.
- A **sequence** is one kind of strip. It has a warp, a **body** of sections that repeats, and
  perhaps a **border** at each end. A strip is woven from its head to its foot.
- A **template** says which sequences lie side by side. Motifs and templates are both **designs**.
- An **order** makes a **cloth** from a template, in one size and set of colors. A **quote** shows
  that cloth without ordering it.

## From a motif to a woven strip

You need the Stet toolchain to build the service. Run this in the project's folder:

    stet build
    DESIGNER_NAME=ama DESIGNER_PASSWORD='a long password' tmp/main

It listens on 127.0.0.1:8080 and keeps its data in the folder data/, unless you set `HOST`, `PORT`
or `DATA`. The two `DESIGNER_` settings add the first designer, who adds everyone else.

The examples need bash, jq, curl 7.82 or later, and a server that began with no data. Run them in
order in a second terminal, since each uses what the earlier ones set up.

**First, the designer saves two motifs and a template.** Its second strip starts one section later
than its first, which makes a checkerboard.

```sh
api() { curl -s -X "$1" "127.0.0.1:8080$2" -H "Authorization: Bearer $token" ${3:+--json "$3"}; echo; }
log_in() { token=$(curl -s 127.0.0.1:8080/login --json "$1" | jq -r .token); }

log_in '{"name": "ama", "password": "a long password"}'
api PUT /motifs/babadua '{
  "meaning": "A cane that grows in segments. It stands for strength.",
  "bands": [{"rows": 6, "weft": ["ground"]}, {"rows": 2, "weft": ["ground", "royal"]}],
  "min_rows": 80, "max_rows": 160, "fixed_colors": {"royal": "gold"}}'
api PUT /motifs/plain '{"bands": [{"rows": 1, "weft": ["ground"]}], "min_rows": 40, "max_rows": 200}'
api PUT /templates/chequer '{
  "loom": {"strip_width_mm": 100, "rows_per_cm": 10},
  "sequences": {"main": {
    "warp": [{"role": "ground", "ends": 180}, {"role": "stripe", "ends": 20}],
    "border": [{"blocks": [{"motif": "babadua"}]}],
    "body": [{"blocks": [{"motif": "plain"}]}, {"blocks": [{"motif": "babadua"}]}]}},
  "strips": [{"sequence": "main"}, {"sequence": "main", "offset": 1}],
  "default_colors": {"stripe": "white"}}'
```

**Next, she orders a cloth and gives two of its four strips to a weaver.** Sales staff can also
order cloths and give out strips.

```sh
api POST /people '{"name": "kofi", "password": "another password", "role": "weaver"}'
id=$(api POST /orders '{"template": "chequer", "length_cm": 180, "width_cm": 40,
  "colors": {"ground": "indigo"}}' | jq -r .id)
api PUT /orders/$id/weavers/kofi '{"strips": [1, 2]}'
```

**The weaver reads a strip's instructions.** This prints its first three blocks and its yarn:

```sh
log_in '{"name": "kofi", "password": "another password"}'
api GET /orders/$id/strips/2 | jq -c '.blocks[:3][], .yarn[]'
```

```json
{"motif":"babadua","first_row":1,"last_row":144,"lines_up":true,"mirrored":false,"times":18,
 "bands":[{"rows":6,"colors":["indigo"]},{"rows":2,"colors":["indigo","gold"]}]}
{"motif":"babadua","first_row":145,"last_row":248,"lines_up":true,"mirrored":false,"times":13,
 "bands":[{"rows":6,"colors":["indigo"]},{"rows":2,"colors":["indigo","gold"]}]}
{"motif":"plain","first_row":249,"last_row":360,"lines_up":true,"mirrored":false,"times":112,
 "bands":[{"rows":1,"colors":["indigo"]}]}
{"color":"gold","warp_m":0,"weft_m":28,"total_m":28}
{"color":"indigo","warp_m":456,"weft_m":198,"total_m":654}
{"color":"white","warp_m":51,"weft_m":0,"total_m":51}
```

So he begins with six rows of indigo and two of indigo with gold, and weaves those 18 times to reach
row 144. The whole strip takes 28 m of gold, 654 m of indigo and 51 m of white.

**Last, he plans his warp, and marks each strip once it's woven.**

```sh
api GET /work                           # his strips and yarn in each order
api GET /orders/$id/weavers/kofi/warps  # strips 1 and 2, on one warp of 451 cm
api PUT /orders/$id/strips/1/woven
api GET /orders/$id/weavers/kofi/warps  # strip 2 alone, on 253 cm
```

## Writing a design

A **motif** is a unit of `bands`. Each row of a band takes one pick of each color role in its
`weft`. A block repeats the unit a whole number of times, for between `min_rows` and `max_rows`
rows. `fixed_colors` and `meaning` are optional.

A **template** has these fields. A number in parentheses is a default.

| Field | Meaning |
|-|-|
| `loom` | `strip_width_mm` and `rows_per_cm`. For yarn, `warp_waste_cm` (50) is added to each end, and `allowance_percent` (10) to everything |
| `sequences` | By name. Each has `warp` stripes, a `body` of sections that repeats to fill the length, and optionally a `border`, which is woven at the head and in reverse at the foot |
| `strips` | Repeated from left to right. Each names a `sequence`. If it's `mirrored`, its body is reversed. It then starts `offset` sections into that body |
| `symmetric` | If true, the right half of the cloth mirrors the left, warp stripes included |
| `tolerance_cm` | How far a cloth may be from the ordered length (5) |
| `fixed_colors`, `default_colors` | By role. An order has to give a color for each role that has neither |
| `notes` | Any text |

A **section** has `blocks`, and may `repeat`. Each section starts on the same row in every strip, so
its first block lines up across the seams, and its others share out the rest of its rows. A block
names a `motif`, and may be `mirrored`, which reverses its bands. Its `roles`, such as
`{"ground": "accent"}`, give the motif's roles other names, and so other colors.

A reversed section, at the foot or in a mirrored strip, is a true mirror, so its first block is
woven last. If a block must always start on the same row as its neighbor, put it in a section of its
own.

Wherever a section has the same number of rows, mirrored or not, each of its blocks has the same
length. But **a section's rows can differ** where a mirror or an offset moves it, or between its
repeated copies. Motifs with only one allowed length avoid that.

A narrow cloth is fitted and colored for all of its template's strips, even those that it doesn't
have, so that it matches a wide cloth of the same length.

Lengths are ordered in whole centimeters, so a tolerance of 0 can rule out a length that whole
motifs would fill, such as 181.1 cm.

## Names that look the same

Names keep their spelling, and are looked up exactly. Two look the same if they differ only in
these ways, alone or together:
- Capitals.
- How accents or spaces were typed, and invisible characters.
- The apostrophe `'`, and `‘` and `’` (U+2018 and U+2019).
- The hyphen `-`, and the hyphens and dashes from U+2010 to U+2014.
- The letters `ff`, `fi`, `fl`, `ffi` and `ffl`, and their ligatures (U+FB00 to U+FB04).

**Any other difference makes another name.** So `kings blue` isn't `king's blue`, `off white` isn't
`off-white`, and Greek ε isn't Twi ɛ.

Two that look the same are refused as a `lookalike`. That's 422 for two roles or colors, and 409 for
a new motif or template that's named like a saved one. A saved template with such a pair shows it as
its `problem`, and can't be quoted or ordered until it's mended. The same goes for one that uses a
saved motif with such a pair of roles, whatever it renames, and saving that template gets 422. The
motif can still be read, mended, or deleted if it's unused.

## Editing a design safely

Reading or saving one motif or template gives its `ETag`. Send that back in `If-Match`, and the edit
is only saved if nobody has changed the design since:

```sh
log_in '{"name": "ama", "password": "a long password"}'
plain() { curl -s 127.0.0.1:8080/motifs/plain -H "Authorization: Bearer $token" "$@"; echo; }
tag=$(plain -i | grep -i '^etag:' | grep -o '".*"')

edit='{"meaning": "Calm.", "bands": [{"rows": 1, "weft": ["ground"]}],
  "min_rows": 40, "max_rows": 200}'
plain -X PUT -H "If-Match: $tag" --json "$edit"    # 200, with a new tag
plain -X PUT -H "If-Match: $tag" --json "$edit"    # 412, since that tag is now stale
plain -X PUT -H 'If-None-Match: *' --json "$edit"  # 412, since this means "only if it's new"
```

`PUT` and `DELETE` of a design obey both headers. A failed condition gets 412 `precondition_failed`
and changes nothing, so read the design again and make your edit to that. **A save with neither
header replaces whatever is there.**

A tag follows the design's own saved content. So a template keeps its tag when an edit of a motif
changes its `colors` or its `problem`, and reads ignore both headers.

## When a yarn runs out

Send a `swap`, from color to color, with each quote and order until the yarn comes in:

```sh
log_in '{"name": "ama", "password": "a long password"}'
api POST /quotes '{"template": "chequer", "length_cm": 180, "width_cm": 40,
  "colors": {"ground": "indigo"}, "swap": {"white": "cream"}}'  # 204 m of cream, and no white
```

The colors are worked out as usual, and then each one that's a key becomes its value, in the warp
and the weft. All swaps happen at once, so two colors can trade places. Two that become one count as
one yarn. Templates and earlier orders don't change.

- A key that the cloth doesn't have is ignored. If it only looks the same as one of the cloth's
  colors, or if two of the new colors are such a pair, the answer is 422 `lookalike`.
- **A color that the designer has fixed can't be swapped away.** That gets 422 `fixed_color`, as
  `{"gold": "yellow"}` would here. Ask the designer to change it, or leave out that key and let the
  cloth wait for its yarn.

## Warps and yarn

A weaver's **plan** puts her unwoven strips end to end on long warps. `?max_cm=` is the longest warp
that she can lay, from 1 to 100,000 (5,000). If one strip needs more, she gets 422 `warp_too_short`,
with that length. A canceled order gets 409 `canceled`.

Strips can share a warp if theirs have the same colors, end for end from left to right. In number
order, each joins the latest such warp if there's room, and else starts a new one. Each of the
plan's `warps` has:

| Field | Meaning |
|-|-|
| `warp` | Its stripes, with neighbors of one color joined |
| `length_cm` | Its strips, the waste once, and the allowance on both, rounded up |
| `strips` | Each `strip`, with its `first_row` and `last_row` along this warp. `same_as` is the plan's lowest strip with the same warp and `blocks` |
| `yarn` | A color's `warp_m` is its ends times `length_cm`, rounded up to meters. Its `weft_m` is the sum of the strips' |

**Which yarn figure to use:**
- **To fetch yarn for the warps of a plan, use the plan's `yarn`,** or one warp's. It counts the
  waste once for each warp, and leaves out woven strips. It always plans new warps, so keep the plan
  that you laid a warp by until you've woven it off.
- **To price or buy for a cloth before it's shared out, or to weave each strip on its own warp, use
  the yarn of the quote, order, worksheet or strip.** Those count each strip alone with its own
  waste, woven or not. Their warp yarn is usually more than a plan's. It can be a little less where
  a plan saves no waste, since a plan rounds each warp up to a whole centimeter.

## Woven strips

Whoever may read a strip may mark it as woven, or undo that, even in a canceled order. An unwoven
strip needs a weaver first, or marking it gets 409 `unassigned`. An order and its list of weavers
show the `woven` strips, and a worksheet shows its own weaver's. An order is `finished` while all of
its strips are woven, whatever its `status`.

A woven strip stays with its weaver, so a change that would take it back or give it to someone else
gets 409 `woven`. If she's removed, it stays woven with no weaver. It then isn't `unassigned`, and
can't be given out until it's unmarked.

In a canceled order, any unwoven strips can be taken back. A change that would give a weaver a strip
that she doesn't have gets 409 `canceled`.

## The head of the workshop

The designer whom `DESIGNER_NAME` names when the service starts is the **head** for that run. Only
she can remove another designer or reset her password, and either ends that designer's sessions at
once. A removal also frees her unwoven strips at once, however many she has, and leaves every design
and order. Any designer can add people, so look through `GET /people` after a password is stolen.

Nobody can remove the head or reset her password. She changes it herself, by `PUT /password`.

**To replace a lost head, start with another name.** It can be another designer's, or a new one with
its `DESIGNER_PASSWORD`. The old head is then an ordinary designer, whom the new one can remove or
give a password. A start never changes a member's role or password, and won't add a name that it has
added before. If the setting is missing or names no designer, the run has no head, and logs that.

## Routes

A designer may do all that sales staff may, and they may do all that a weaver may.

| Who | Route | |
|-|-|-|
| Anyone | `POST /login` | `name` and `password`, for a bearer `token` |
| | `GET /healthz` | |
| Weaver | `POST /logout`, `PUT /password` | The second takes `old_password` and `password`, for a new `token` |
| | `GET /work` | Their strips and yarn in each order |
| | `GET /orders/:id/weavers/:name` | The same for one order. A weaver gets only their own |
| | `GET /orders/:id/strips/:number` | A strip's warp, yarn and ordered blocks. A weaver gets only their own |
| | `GET /orders/:id/weavers/:name/warps` | The plan for their unwoven strips, with `?max_cm=`. A weaver gets only their own |
| | `PUT`, `DELETE /orders/:id/strips/:number/woven` | Marks or unmarks a strip that the caller may read |
| Sales | `GET /motifs`, `/motifs/:name`, `/templates`, `/templates/:name`, `/people` | A template shows its open and fixed roles |
| | `POST /orders` | `template`, `length_cm`, `width_cm`, and optionally `colors`, `swap` and `notes` |
| | `POST /quotes` | The same, for the real size and the yarn, without ordering |
| | `GET /orders`, `/orders/:id`, `POST /orders/:id/cancel` | |
| | `GET /orders/:id/weavers` | Who has which strips, and which are unassigned or woven |
| | `PUT /orders/:id/weavers/:name` | `strips` replaces that weaver's. `[]` takes them back, if none is woven |
| Designer | `PUT`, `DELETE /motifs/:name` and `/templates/:name` | These obey `If-Match` and `If-None-Match` |
| | `POST /people` | `name`, `password` and `role` (`weaver`, `sales` or `designer`) |
| | `PUT /people/:name/password`, `DELETE /people/:name` | Only the head may do these to a designer |

Strips are numbered from 1 at the left, and rows from 1 at the head. A list has `items` and `next`,
and takes `?from=NEXT&limit=50`. A write that repeats its `idempotency-key` header is done once. An
error has `error`, `message` and often `field`. It's 400 for a malformed value, and 422 for what
can't be woven, such as `cannot_line_up`, `no_fit` or `fixed_color`.

## Limits

**Sizes**
- A cloth can be ordered up to 1,000 cm each way, and a request can have up to 64 KiB.
- A template has up to 32 strips and 200 motifs. A border, or a repeat of the body, has up to 64
  sections, and a section has up to 8 blocks. A motif has up to 64 bands, each with up to 4 roles.
- A block or a section has up to 2,000 rows. A section that needs more gets `cannot_line_up`, even
  in a template with one strip, and the message doesn't name this limit.

**Things that get no warning**
- A symmetric cloth with an odd number of strips can have a lopsided middle, since its middle strip
  isn't mirrored within itself.
- An edit of a motif can recolor a template's warp. If `plain` gains a pick of `stripe` and fixes it
  as black, the chequer's white stripe is black in every later order.
- A swap can make a motif vanish. With `{"indigo": "gold"}`, babadua is gold on gold.
- A misspelled query name is ignored, so `?maxcm=300` gets warps of up to 5,000 cm.
- A color's name is accepted even if all of its characters are invisible.

**Memory**
- Orders are kept forever and with no quota, in memory as well as on disk. One like the example
  takes about 3 KB of memory. One of the largest design takes 30 to 40 MB, so about 50 of those fill
  2 GB.
- With memory full, writes can get 507 or 503, even a weaver's mark or the reset of a password.
- A plan lists every color for every warp. With tens of thousands of colors on a hundred warps, it's
  too large to send and gets 507, unless a larger `max_cm` makes fewer warps.

## What is proved, and what is only tested

`stet prove --thorough` checks the proofs, and `stet test --thorough --scripts` runs the tests.
Every proof is about calls that finish without a panic. It stops at the values that are written as
JSON, and relies on Stet's libraries and store.

**The promises in SPEC.md are proved** of the instructions that a weaver gets (src/promises.stet and
src/instructions.stet):
- All the strips in a cloth have the same number of rows, and their blocks leave no gap or overlap.
- No motif is cut short, or is outside its limits.
- The first block that's woven in each section starts on the same row in every strip.
- A color that the template or any of its motifs fixes is never substituted, whatever the swap.

The search for the blocks' lengths isn't proved. Instead, every cloth is checked for whole motifs
that fill each section, and those proofs start from that check. A cloth that failed it would be an
error, and not saved. It's only tested that the search finds the nearest fit, and that a template
that can be woven is accepted.

**These are proved too, as far as each says:**
- **Cloths.** A new cloth follows its saved template and motifs, with their repeats, offsets and
  true mirrors. Wherever a section has the same number of rows, its blocks have the same lengths.
  The length is within the tolerance, `no_fit` means that the search's best wasn't, and the width is
  the nearest number of strips. It's only tested that orders save that cloth, that quotes show it,
  and that its size is shown correctly.
- **Colors.** An ordered color only changes as the swap says, and a swap changes nothing but colors.
  The steps that choose and swap colors only refuse an unknown role, a missing color, a change to a
  fixed color or a lookalike. It's only tested that no other step refuses a color, and that the
  finished cloth keeps its defaults.
- **Lookalikes.** No two roles look the same in a new cloth, or in any one of its motifs. Which
  spellings look the same is only tested, and so is refusing such colors, swap keys and design
  names.
- **Yarn.** A strip's yarn covers its blocks, warp, waste and allowance, and is rounded up by less
  than a meter in each color and direction. A worksheet, a quote and an order add up their strips'.
- **Plans.** A plan has just the weaver's unwoven strips, whole and end to end on warps of their
  colors. Each warp is just long enough, is within `max_cm` and has enough yarn, and
  `warp_too_short` means that one strip doesn't fit. It's only tested that her saved strips have no
  number twice, that strips share a warp when they should, and that their order, joined stripes and
  `same_as` are right.
- **Privacy.** A weaver reads only her own strips, worksheets and plans, and her worksheets show
  just her own marks. None of those reads depends on an order's notes, on an order that she has no
  strips in, or on the other strips' weavers or marks. This leaves out where a page of `GET /work`
  ends and how long a reply takes, and an order's id does tell her when it was placed.
- **The head.** Only the head, who is a designer, can remove a designer or reset her password, and
  nobody can do either to her. This proof and the one of privacy leave out signing in, finding a
  member by name and the handlers that pass the caller on. It's only tested that the routes use the
  head whom `DESIGNER_NAME` named, and that a removal or a reset ends the sessions.
- **Edits.** The four routes that save or delete a design first check their conditions against it as
  it is then. It's only tested which headers pass, and that a tag follows the design's content.
- **Orders.** No route removes an order, or changes one except to cancel it. Nobody gains a strip
  that doesn't exist, is woven or is in a canceled order, and a weaver only marks or unmarks her
  own.

**These are checked on every change, and not proved.** Only a designer changes a design, a weaver
can't change an order or which members weave it, a template's motifs exist, and no strip has two
weavers. A strip needs a weaver to become woven, and then stays with her unless she's removed.

**The compiler checks** that only src/weaving_routes.stet and src/accounts.stet have routes for
weavers or strangers, that just one route removes a member and one resets a password, and that only
a start chooses the head.

**Everything else is only tested.** That includes which roles may call each route, that a sound
request isn't refused, that marks are saved and counted, that `GET /work` leaves nothing out, and
that a removed member's unwoven strips are free. The tests in src/scenes/ run the whole server
through crashes, disk faults and races, and test/largest.py sends it the largest designs and cloths.
