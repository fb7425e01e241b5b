# Reviews

## 2027-01-08, at 213660a

### Bug: a mirrored strip's section isn't always a true mirror

Its blocks come in reverse order, but can have other lengths. As a designer:

    PUT /motifs/a
    {"bands": [{"rows": 40, "weft": ["a"]}], "min_rows": 40, "max_rows": 80,
     "fixed_colors": {"a": "gold"}}

    PUT /motifs/b
    {"bands": [{"rows": 40, "weft": ["b"]}], "min_rows": 40, "max_rows": 80,
     "fixed_colors": {"b": "red"}}

    PUT /templates/pair
    {"loom": {"strip_width_mm": 100, "rows_per_cm": 10},
     "sequences": {"main": {"warp": [{"role": "ground", "ends": 200}],
                            "body": [{"blocks": [{"motif": "a"}, {"motif": "b"}]}]}},
     "strips": [{"sequence": "main"}, {"sequence": "main", "mirrored": true}]}

    POST /orders
    {"template": "pair", "length_cm": 180, "width_cm": 20, "colors": {"ground": "indigo"}}

Then read `GET /orders/:id/strips/1` and `/2`. Each has 15 repeats of one 120-row section:

| | Each repeat | Gold weft | Red weft |
|-|-|-|-|
| Strip 1 | `a` once, `b` twice | 66 m | 132 m |
| Strip 2 should have | `b` twice, `a` once | 66 m | 132 m |
| **Strip 2 has** | **`b` once, `a` twice** | **132 m** | **66 m** |

**Why it's wrong.** NOTES.md and README.md give the owner's rule that a reversed section, "at the
foot or in a mirrored strip, is a true mirror". Here the true mirror fits every limit, and the same
section as a border does get it at the foot. But the weaver is told, with no warning, to weave a
strip that's two thirds gold as the mirror of one that's two thirds red.

This template does it at 99 of the 201 lengths from 100 to 300 cm. With README.md's `plain` and
`babadua` in place of `a` and `b`, it's 4 of them. At 114 cm, each block of babadua has 15 units in
strip 1, and 14 in strip 2.

### For the owner to decide

I saw each of these, and don't count them as bugs.

- **A standing swap list stops every order of a template that fixes one of its keys** (the open
  question in NOTES.md). `{"gold": "yellow"}` gets 422 `fixed_color`. It does so even for a one-strip
  stole that takes no gold yarn, if a strip that the stole doesn't have fixes gold.
- **A swap's key with another apostrophe or hyphen is ignored without warning.** With the ground
  `king's blue`, a swap of `king’s blue`, as a phone may type it, gets 200 and keeps the yarn that
  has run out. So does `off-white` with a non-breaking hyphen. The rule on lookalikes doesn't cover
  punctuation.
- **A color can be wholly invisible.** `{"white": "\u200d"}` is accepted, which leaves a yarn with no
  name that a weaver could read.
- **A weaver can undo a mark that someone else put on her strip,** which can then be taken back and
  given to another weaver. The order doesn't show that it was ever woven.
- **A designer whom a thief added outlasts the stolen account,** and can still delete templates once
  that's removed. `GET /people` doesn't say who added whom.
- **A symmetric cloth with an odd number of strips has a lopsided middle.** A symmetric chequer of
  30 cm has both white stripes together at its right seam, and just one at its left.
- **A plan can need more yarn than the worksheet says.** For strip 1 of a chequer of 170 cm, the
  worksheet has 437 m of indigo warp, and the plan 438 m. README.md warns of this.
- **A misspelled `max_cm` is ignored.** `?maxcm=300` gets a plan with a warp of 451 cm.
- **The very largest plan can't be read at the usual `max_cm`.** With 51,200 colors and 500 strips
  it gets 507, as README.md says.

### What I tried, and found right

All of it went through the built server.

- 4,000 random templates, of which 1,999 became orders, against a model written for this review:
  refusals, the nearest fit, swaps, every block's motif, colors and limits, seams, yarn, plans and
  `same_as`. The model takes any allowed way of sharing a section among its blocks.
- Malformed swaps, repeated JSON keys, odd names of colors, motifs and members, huge offsets and
  strip numbers, the edges of `max_cm`, and paging, with another weaver's cursor too.
- The routes as a stranger, two weavers, sales staff and a designer. Writes held open while their
  sender was removed or her password was reset. Starts with another head, or none.
- Eight orders at once with one `idempotency-key`, and that key after a restart. 150 races among a
  mark, two changes of strips and a cancel. A kill while orders came in, which lost none of the
  2,467 that had been answered.
- Data files cut short or missing, a linked folder, a second server on the same folder, and data
  saved by 24284cc.
- Cloths of 1,000 cm each way with up to 200 motifs and 51,200 colors. No request took a second.
