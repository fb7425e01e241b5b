# Reviews

## 2027-01-08, at 213660a

### Bug: a mirrored strip's section isn't always a true mirror

Its blocks come in reverse order, but can have other lengths. As a designer:

    PUT /motifs/a
    {"bands": [{"rows": 40, "weft": ["a"]}], "min_rows": 40, "max_rows": 80,
     "fixed_colors": {"a": "gold"}}

    PUT /motifs/b
    {"bands": [{"rows": 40, "weft": ["b"]}], "min_rows": 40, "max_rows": 80,
     "fixed_colors": {"b": "red"}}

    PUT /templates/pair
    {"loom": {"strip_width_mm": 100, "rows_per_cm": 10},
     "sequences": {"main": {"warp": [{"role": "ground", "ends": 200}],
                            "body": [{"blocks": [{"motif": "a"}, {"motif": "b"}]}]}},
     "strips": [{"sequence": "main"}, {"sequence": "main", "mirrored": true}]}

    POST /orders
    {"template": "pair", "length_cm": 180, "width_cm": 20, "colors": {"ground": "indigo"}}

Then read `GET /orders/:id/strips/1` and `/2`. Each has 15 repeats of one 120-row section:

| | Each repeat | Gold weft | Red weft |
|-|-|-|-|
| Strip 1 | `a` once, `b` twice | 66 m | 132 m |
| Strip 2 should have | `b` twice, `a` once | 66 m | 132 m |
| **Strip 2 has** | **`b` once, `a` twice** | **132 m** | **66 m** |

**Why it's wrong.** NOTES.md and README.md give the owner's rule that a reversed section, "at the
foot or in a mirrored strip, is a true mirror". Here the true mirror fits every limit, and the same
section as a border does get it at the foot. But the weaver is told, with no warning, to weave a
strip that's two thirds gold as the mirror of one that's two thirds red.

This template does it at 99 of the 201 lengths from 100 to 300 cm. With README.md's `plain` and
`babadua` in place of `a` and `b`, it's 4 of them. At 114 cm, each block of babadua has 15 units in
strip 1, and 14 in strip 2.

### For the owner to decide

I saw each of these, and don't count them as bugs.

- **A standing swap list stops every order of a template that fixes one of its keys** (the open
  question in NOTES.md). `{"gold": "yellow"}` gets 422 `fixed_color`. It does so even for a one-strip
  stole that takes no gold yarn, if a strip that the stole doesn't have fixes gold.
- **A swap's key with another apostrophe or hyphen is ignored without warning.** With the ground
  `king's blue`, a swap of `king’s blue`, as a phone may type it, gets 200 and keeps the yarn that
  has run out. So does `off-white` with a non-breaking hyphen. The rule on lookalikes doesn't cover
  punctuation.
- **A color can be wholly invisible.** `{"white": "\u200d"}` is accepted, which leaves a yarn with no
  name that a weaver could read.
- **A weaver can undo a mark that someone else put on her strip,** which can then be taken back and
  given to another weaver. The order doesn't show that it was ever woven.
- **A designer whom a thief added outlasts the stolen account,** and can still delete templates once
  that's removed. `GET /people` doesn't say who added whom.
- **A symmetric cloth with an odd number of strips has a lopsided middle.** A symmetric chequer of
  30 cm has both white stripes together at its right seam, and just one at its left.
- **A plan can need more yarn than the worksheet says.** For strip 1 of a chequer of 170 cm, the
  worksheet has 437 m of indigo warp, and the plan 438 m. README.md warns of this.
- **A misspelled `max_cm` is ignored.** `?maxcm=300` gets a plan with a warp of 451 cm.
- **The very largest plan can't be read at the usual `max_cm`.** With 51,200 colors and 500 strips
  it gets 507, as README.md says.

### What I tried, and found right

All of it went through the built server.

- 4,000 random templates, of which 1,999 became orders, against a model written for this review:
  refusals, the nearest fit, swaps, every block's motif, colors and limits, seams, yarn, plans and
  `same_as`. The model takes any allowed way of sharing a section among its blocks.
- Malformed swaps, repeated JSON keys, odd names of colors, motifs and members, huge offsets and
  strip numbers, the edges of `max_cm`, and paging, with another weaver's cursor too.
- The routes as a stranger, two weavers, sales staff and a designer. Writes held open while their
  sender was removed or her password was reset. Starts with another head, or none.
- Eight orders at once with one `idempotency-key`, and that key after a restart. 150 races among a
  mark, two changes of strips and a cancel. A kill while orders came in, which lost none of the
  2,467 that had been answered.
- Data files cut short or missing, a linked folder, a second server on the same folder, and data
  saved by 24284cc.
- Cloths of 1,000 cm each way with up to 200 motifs and 51,200 colors. No request took a second.

## 2027-01-08, a second review, at 94eddf7

### Bug: a capital letter still gets around a fixed color, if the block renames that role

As a designer, with `Royal` as a slip for `royal`:

    PUT /motifs/crown
    {"bands": [{"rows": 4, "weft": ["royal"]}, {"rows": 4, "weft": ["Royal"]}],
     "min_rows": 40, "max_rows": 80, "fixed_colors": {"royal": "gold"}}

    PUT /templates/court
    {"loom": {"strip_width_mm": 100, "rows_per_cm": 10},
     "sequences": {"main": {"warp": [{"role": "ground", "ends": 200}],
       "body": [{"blocks": [{"motif": "crown", "roles": {"royal": "king"}}]}]}},
     "strips": [{"sequence": "main"}]}

    POST /orders
    {"template": "court", "length_cm": 180, "width_cm": 40,
     "colors": {"ground": "indigo", "Royal": "pink"}}

**The right answer** is 422 `lookalike`, for the motif or the template. README.md gives that for two
roles that differ only in capitals, and rule 9 in NOTES.md says that no cloth is ordered with them.
The same template without `roles` does get it.

**What it did.** All three get 201, and half of the motif's rows are pink. The weft is 396 m of gold
and 396 m of pink. It's the same with two spellings that nobody could tell apart: `dor\u00e9` and
`dore\u0301`, or `royal` and `roy\u200dal`. If the slip comes in a later edit of the motif,
`broken_templates` is empty and the template shows no `problem`.

### Lesser bug: a designer can keep the head from removing her

As the designer efua, save README.md's chequer with a `strip_width_mm` of 20. Order it 3,000 times,
180 by 1,000 cm, and give efua all 500 strips of each. That took 4 seconds. Then, as the head, send
`DELETE /people/efua`.

**The right answer** is 204, since README.md says that the head can remove another designer.

**What it did.** It gets 422 `over_cpu`, "ask for less at once", on every try and after a restart,
and efua can still save motifs. Resetting her password does end her sessions, and she can be removed
once her strips are taken back, an order at a time. Honest use is unlikely to get there: a member
with 8,000 orders of 24 strips was removed, and one with 32,000 wasn't.

### For the owner to decide

I saw each of these, and don't count them as new bugs.

- **The first review's false mirror also comes with each block in its own section.** Make its body
  two sections, `a` and then `b`, and order 240 cm. Strip 1 has 40 rows of gold to 80 of red, and its
  mirror has 80 to 40. Equal blocks would fill that length, line up and mirror truly, but NOTES.md
  prefers the middle of the limits. Mending the mirror within a section would leave this case.
- **The copies of a repeated section can differ.** With those motifs, `a` and `b` in one section with
  `"repeat": 2` are woven at 180 cm as 40 and 40 rows, and then 40 and 80.
- **A save silently replaces another designer's edit.** A copy of babadua without its `fixed_colors`
  gets 200, and `royal` can then be ordered in pink. `If-Match` and `If-None-Match: *` are ignored.
- **An edit of a motif can recolor a template's warp with no warning.** Give `plain` a pick of
  `stripe`, fixed as black. Chequer's white warp turns black, and `broken_templates` is empty.
- **A swap can make a fixed motif vanish.** With `{"indigo": "gold"}`, babadua is gold on gold.
- **With memory full, a weaver's mark gets 507, and the head's reset of a password gets 503.** That
  took about 38,500 ordinary orders at `STET_MEMORY=128M`. Signing in and removing a member worked.
- **A few spellings still pass as different roles:** `fig` and `ﬁg` with a ligature, as pasted from
  a PDF, and Armenian `և` and its capitalized `Եւ`.
- **A section of over 2,000 rows gets `cannot_line_up`,** even with one strip, and the message doesn't
  name that limit.

### What I tried, and found right

All of it went through the built server.

- 20,000 random steps of ordering, giving strips, marking, canceling, removing and adding weavers
  again, reading and killing the server, against a model of the refusals, plans and `GET /work`.
- 8,000 random steps of editing and deleting designs, ordering and killing: `in_use`,
  `broken_templates` against `problem`, and that a strip of each of the 459 orders never changed.
- Each letter up to U+1EFFF against its other cases and its decomposed form, with only a few of the
  Korean syllables, and about 3,300 random pairs of awkward names. None panicked. Those that passed
  as different, as far as I read them, had a ligature, `ß` as `Ss`, or an unusual stack of marks.
- Misspelled and null fields, and an `idempotency-key` used for another body or by another caller.
- 388 templates that were made to be slow to fit, of which none took over 0.6 s to order. Lists
  among 55 orders of 51,200 colors, and chequer at every length from 1 to 1,000 cm.
- A kill and a restart with memory full, and with a data file that couldn't grow. No order was lost.
