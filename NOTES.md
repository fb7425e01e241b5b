# Notes

## Open questions
None.

## Rules that must always hold
1. All the strips in a cloth have exactly the same number of woven rows.
2. No motif is cut short, or woven outside its length limits.
3. Blocks meant to line up across a seam start on the same row.
4. Colors that the designer has fixed are never substituted, even by a swap.
5. In a new cloth, wherever a section has the same number of rows, mirrored or not, each of its
   blocks has the same length.
6. No new cloth has two roles that look the same, and nor does any one of its motifs. But colors
   that really differ are never refused for their spelling.
7. A swap changes only colors and their yarn, and never a cloth's size, motifs or rows. A quote and
   an order with the same swap have the same colors and yarn.
8. Once a cloth is ordered, its instructions never change, whatever the designer edits.
9. A weaver is never told to fetch less yarn than the strips take, alone or on a shared warp.
10. Each of a weaver's unwoven strips is whole on exactly one warp of her plan, and no other strip
    is there. Each warp has its strips' colors end for end, is long enough for them, and doesn't
    exceed `max_cm`.
11. A weaver sees only her own strips, and nothing that she reads depends on the marks of another's.
12. No strip has two weavers, and nobody gains a strip of a canceled order.
13. A woven strip is never given out again. It stays with its weaver for as long as she's a member.
14. No number of strips stops a member's removal, and no unwoven strip stays with someone who's
    gone.
15. Only a designer changes a design, and never by a write whose `If-Match` or `If-None-Match`
    fails.
16. Only the head can remove another designer or reset her password, and nobody can do either to the
    head.

## Other rules

### Designs
- All of a template's borders need the same number of sections. Its bodies may differ, and a repeat
  lasts until they all end together. An offset wraps around, and doesn't move the border.
- A template is refused if no strip uses one of its sequences.
- A template uses its motifs as they are now. An edit of a motif is saved even if it breaks
  templates. Its reply lists those, each shows its `problem`, and orders for it get 409 until it's
  mended. If finding them takes over 10 seconds, the reply has no `broken_templates` at all.
- A motif that a template uses can't be deleted.
- Undoing an edit brings a design's old `ETag` back.

### Fitting
- A cloth's length is the nearest that fits, within the template's tolerance, and its width is the
  nearest number of strips. Of two that are as near, it gets the longer, and likewise the wider.
- The body is woven at least once, and every repeat of it is the same. Of the ways to fill a length,
  the cloth gets the one whose border and body are nearest the middle of their limits.
- A refusal for `no_fit` says the nearest length that does fit, rounded away from the order.
- Yarn is rounded up to whole meters for each strip, color and direction, and totals add those up.
  Only a plan's warp yarn is counted otherwise.

### Colors and names
- A role has one color throughout a template, so a motif that fixes it fixes it for the other
  motifs and the warp too. A fixed color overrides a default, and two fixed colors for one role are
  refused. So is an order that asks for another color there, and a color for an unknown role.
- A fixed color can't be swapped away even if open roles have that color too, or a narrow cloth
  takes none of it. It may be swapped for itself, and others may become it.
- A swap's keys are compared with the cloth's colors as they were before the swap. An entry that's
  ignored may look like another entry, or like one of the new colors.
- An order keeps its new colors, and not the swap that gave them.
- A member's name can't have an @. Other names have 1 to 60 characters and no slash, and colors are
  in lower case.
- Lookalikes are looked for among one motif's roles, a template's or a cloth's roles and colors, and
  the saved names when a design is new. So two motifs may each have one of a pair of roles, if the
  template renames them apart. A capital matches every small letter that it can stand for, but those
  stay different letters: "MASSE" looks like "maße" and like "masse", which don't look like each
  other. The same goes for "KIR", "kır" and "kir". Turkish İ counts as i.

### People and strips
- This is one workshop. All designers share the designs, and all sales staff share the orders.
- No request makes anyone the head, and her role reads `designer`.
- Removing any member or resetting their password ends their sessions at once.
- Any member can be given strips. Weavers don't see an order's notes.
- A mark belongs to the strip, and doesn't record who made it or when. So a weaver sees, and can
  undo, a mark that sales staff put on her strip.
- A canceled order stays readable, and says that it's canceled.

### Which refusal comes first
- A save's 412 comes after any 400, and before its 422s and its 409. A delete's comes after its 404
  and its 409 `in_use`. A saved write that's repeated with its `idempotency-key` gets the first
  reply, whatever its conditions.
- A motif's 422 `lookalike` comes after its other refusals, even the 409 for its name.
- A swap's 422s come after all of an order's other refusals, `no_fit` included, and its `lookalike`
  comes before its `fixed_color`.
- A bad `max_cm`, even an empty one, gets 400 before any 404 or 409.
