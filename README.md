# Strip cloth pattern templates

An HTTP service for cloths that are woven as narrow strips and then sewn side by side. A designer
defines motifs and templates. Sales staff order a template in a size and a set of colors. The
service fits whole motifs to the length, and gives each weaver their blocks and yarn estimates.

## Running it

    stet build
    DESIGNER_NAME=ama DESIGNER_PASSWORD='a long password' tmp/main

It listens on `HOST` and `PORT` (127.0.0.1:8080), and keeps its data in the folder `DATA` (data/).
The two `DESIGNER_` settings add the first designer, who adds everyone else.

This goes from a motif to a weaver's instructions:

```sh
api() { curl -s -X "$1" "127.0.0.1:8080$2" -H "Authorization: Bearer $token" ${3:+--json "$3"}; echo; }
field() { python3 -c "import json, sys; print(json.load(sys.stdin)['$1'])"; }
log_in() { token=$(curl -s 127.0.0.1:8080/login --json "$1" | field token); }

log_in '{"name": "ama", "password": "a long password"}'
api POST /people '{"name": "kofi", "password": "another password", "role": "weaver"}'

api PUT /motifs/babadua '{
  "meaning": "A cane that grows in segments. It stands for strength.",
  "bands": [{"rows": 6, "weft": ["ground"]}, {"rows": 2, "weft": ["ground", "royal"]}],
  "min_rows": 80, "max_rows": 160, "fixed_colors": {"royal": "gold"}}'
api PUT /motifs/plain '{"bands": [{"rows": 1, "weft": ["ground"]}], "min_rows": 40, "max_rows": 200}'
api PUT /templates/chequer '{
  "loom": {"strip_width_mm": 100, "rows_per_cm": 10},
  "sequences": {"main": {
    "warp": [{"role": "ground", "ends": 180}, {"role": "stripe", "ends": 20}],
    "border": [{"blocks": [{"motif": "babadua"}]}],
    "body": [{"blocks": [{"motif": "plain"}]}, {"blocks": [{"motif": "babadua"}]}]}},
  "strips": [{"sequence": "main"}, {"sequence": "main", "offset": 1}],
  "default_colors": {"stripe": "white"}}'

id=$(api POST /orders '{"template": "chequer", "length_cm": 180, "width_cm": 40,
  "colors": {"ground": "indigo"}}' | field id)
api PUT /orders/$id/weavers/kofi '{"strips": [1, 2]}'

log_in '{"name": "kofi", "password": "another password"}'
api GET /work
api GET /orders/$id/strips/2
```

## Designs

A **motif** is a unit of `bands`. Each row of a band takes one pick of each color role in its
`weft`. A block repeats the unit a whole number of times, for between `min_rows` and `max_rows`
rows. `fixed_colors` and `meaning` are optional.

A **template** has these fields:

| Field | Meaning |
|-|-|
| `loom` | `strip_width_mm` and `rows_per_cm`. For yarn, `warp_waste_cm` (50) is added to each end, and `allowance_percent` (10) to everything |
| `sequences` | By name. Each has `warp` stripes, a `body` of sections that repeats to fill the length, and optionally a `border`, which is woven at the head and in reverse at the foot |
| `strips` | Repeated from left to right. Each names a `sequence`. If it's `mirrored`, its body is reversed. It then starts `offset` sections into that body |
| `symmetric` | If true, the right half of the cloth mirrors the left, warp stripes included |
| `tolerance_cm` | How far a cloth may be from the ordered length (5) |
| `fixed_colors`, `default_colors` | By role. An order has to give a color for each role that has neither |
| `notes` | Any text |

A **section** has `blocks`, and may `repeat`. Each section starts on the same row in every strip, so
its first block lines up across the seams, and its others share out the rest of its rows. A block
names a `motif`, and may be `mirrored`, which reverses its bands. Its `roles`, such as
`{"ground": "accent"}`, give the motif's roles other names, and so other colors.

## Routes

A designer may do all that sales staff may, and they may do all that a weaver may.

| Who | Route | |
|-|-|-|
| Anyone | `POST /login` | `name` and `password`, for a bearer `token` |
| | `GET /healthz` | |
| Weaver | `POST /logout`, `PUT /password` | The second takes `old_password` and `password`, for a new `token` |
| | `GET /work` | Their strips and yarn in each order |
| | `GET /orders/:id/weavers/:name` | The same for one order. A weaver gets only their own |
| | `GET /orders/:id/strips/:number` | A strip's warp, yarn and ordered blocks. A weaver gets only their own |
| Sales | `GET /motifs`, `/motifs/:name`, `/templates`, `/templates/:name`, `/people` | A template shows its open and fixed roles |
| | `POST /orders` | `template`, `length_cm`, `width_cm`, and optionally `colors` and `notes` |
| | `POST /quotes` | The same, for the real size and the yarn, without ordering |
| | `GET /orders`, `/orders/:id`, `POST /orders/:id/cancel` | |
| | `GET /orders/:id/weavers` | Who has which strips, and which are unassigned |
| | `PUT /orders/:id/weavers/:name` | `strips` replaces that weaver's. `[]` takes them back |
| Designer | `PUT`, `DELETE /motifs/:name` and `/templates/:name` | |
| | `POST /people` | `name`, `password` and `role` (`weaver`, `sales` or `designer`) |
| | `PUT /people/:name/password`, `DELETE /people/:name` | |

Strips are numbered from 1 at the left, and rows from 1 at the head. A list has `items` and `next`,
and takes `?from=NEXT&limit=50`. A write that repeats its `idempotency-key` header is done once. An
error has `error`, `message` and often `field`. It's 400 for a malformed value, and 422 for what
can't be woven, such as `cannot_line_up`, `no_fit` or `fixed_color`.

## How we know that it's right

**Checked for every cloth,** before it's quoted or saved: in each strip, each section's blocks add
up to that section's rows, and each block is whole units within its motif's limits.

**Proved,** of the blocks that are laid out from any plan that passes that check:
- All the strips have the same number of rows, with no gap or overlap between blocks.
- No motif is cut short, or is outside its limits.
- Each section starts on the same row in every strip.

**Also proved:**
- A cloth gives each role the color that its template or motifs fix, and the color that was ordered.
  Each pick whose color a motif fixes is shown in that color.
- No route changes or removes an order, except to cancel it. An order holds its own copy of its
  design.
- For a given count of picks or ends, the meters of yarn are never too few.

**Checked on every change:** only a designer changes a design, a weaver can't change an order or who
weaves it, a template's motifs exist, and no strip has two weavers.

**Only tested:** finding the motifs of each section, by its names, repeats, mirrors and offsets;
that the fit is the nearest there is, against trying every one; copying blocks and colors into the
reply, by weaving generated cloths row by row; counting picks and ends; who may read what; and
crashes, disk faults and races. test/largest.py runs the largest designs and cloths through the
built server.
