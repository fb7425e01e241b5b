# Notes

## Open questions
None.

## Rules that must always hold
1. All the strips in a cloth have exactly the same number of woven rows.
2. No motif is cut short, or woven outside its length limits.
3. Blocks meant to line up across a seam start on the same row.
4. Colors that the designer has fixed are never substituted, even by a swap.
5. Once a cloth is ordered, its instructions never change, whatever the designer edits.
6. A weaver is never told to fetch less yarn than the strips take.
7. Only a designer changes a design. A weaver sees only their own strips, and no strip has two
   weavers. Nothing that a weaver reads depends on the marks of another's strips.
8. Only the head can remove another designer or reset her password, and nobody can do either to the
   head.
9. No cloth is newly quoted or ordered with two roles that differ only in capitals.
10. Colors that really differ are never refused for their spelling.
11. Each of a weaver's unwoven strips is whole on exactly one warp of her plan, which has that
    strip's colors end for end. No other strip is there.
12. No warp exceeds `max_cm`, and each has enough length and yarn for its strips.
13. A woven strip is never given out again. It stays with its weaver for as long as she's a member.
14. A swap changes only colors and their yarn. The cloth's size, motifs and rows are the same as
    without it.
15. A quote and an order with the same swap have the same colors and yarn.
16. Nobody gains a strip of a canceled order.
17. In a new cloth, wherever a section has the same number of rows, mirrored or not, each of its
    blocks has the same length.
18. No cloth is newly quoted or ordered with a motif that has two roles that look the same.
19. A write whose `If-Match` or `If-None-Match` fails never changes a design.
20. No number of strips stops a member's removal, and no unwoven strip stays with someone who's
    gone.

## Other rules
- The designer says which blocks line up by grouping them into sections. Every section starts on the
  same row in every strip, so the block that's woven first lines up, and the others needn't. An
  offset counts sections.
- A reversed section, at the foot or in a mirrored strip, is a true mirror of that section with the
  same rows, so its first block is woven last. Only a block that's alone in its section always lines
  up.
- Motifs and strips stay whole, so a cloth may differ from the ordered size. Its length is the
  nearest that fits, within the template's tolerance, and its width the nearest number of strips.
- Lengths are ordered in whole centimeters. So with a tolerance of 0, a refusal can give a nearest
  length, such as 181.1 cm, that can't be ordered.
- Every repeat of the body is the same, and all of a template's motifs have the same rows per
  centimeter.
- Of two lengths that are as near to the order, the cloth gets the longer, and likewise the wider.
  Of the ways to fill that length, it gets the one whose border and body are nearest the middle of
  their limits. The body is woven at least once.
- A refusal for `no_fit` says the nearest length that does fit, rounded away from the order.
- All of a template's borders need the same number of sections. Its bodies may differ, and a repeat
  lasts until they all end together. An offset wraps around, and doesn't move the border.
- A cloth is fitted and colored for all of its template's strips, even if it's too narrow to use
  them all.
- A role has one color throughout a template, so a motif that fixes it fixes it for the other
  motifs and the warp too. A fixed color overrides a default, and two fixed colors for one role are
  refused. So is an order that asks for another color there, and a color for an unknown role.
- A swap that would change a fixed color gets 422 `fixed_color`, even if open roles have that color
  too, or a narrow cloth takes none of it.
- A swap's 422s come after all of an order's other refusals, `no_fit` included, and its `lookalike`
  comes before its `fixed_color`. A fixed color may be swapped for itself, and others may become it.
- A swap's keys are compared with the cloth's colors as they were before the swap. An entry that's
  ignored may look like another entry, or like one of the new colors.
- An order keeps its new colors, and not the swap that gave them.
- A template is refused if no strip uses one of its sequences.
- A template uses its motifs as they are now. An edit of a motif is saved even if it breaks
  templates. Its reply lists those, each shows its `problem`, and orders for it get 409 until it's
  mended. If finding them takes over 10 seconds, the reply has no `broken_templates` at all. A motif
  that a template uses can't be deleted.
- A save's 412 comes after any 400, and before its 422s and its 409. A delete's comes after its 404
  and its 409 `in_use`. A saved write that's repeated with its `idempotency-key` gets the first
  reply, whatever its conditions.
- A design's `ETag` depends only on its content, so undoing an edit brings the old tag back.
- Yarn is rounded up to whole meters for each strip, color and direction, and totals add those up.
  Only a plan of warps counts otherwise: it rounds the warp yarn up for each warp and color.
- A canceled order stays readable and says that it's canceled. Its unwoven strips can be taken back,
  all at once or a few at a time.
- Any member can be given strips. Removing someone frees their unwoven ones. Weavers don't see an
  order's notes.
- A mark belongs to the strip, and doesn't record who made it or when. So a weaver sees, and can
  undo, a mark that sales staff put on her strip.
- A bad `max_cm`, even an empty one, gets 400 before any 404 or 409.
- Orders are kept forever, in memory and with no quota.
- This is one workshop. All designers share the designs, and all sales staff share the orders.
- The head is the designer whom `DESIGNER_NAME` names when the service starts, whether or not that
  start adds her. If it names nobody who is then a designer, that run has no head. No request makes
  anyone the head. Her role reads `designer`, and she changes her own password with the old one.
- Removing a member or resetting their password ends their sessions at once. Their designs and
  orders stay. A member's name can't have an @.
- Other names have 1 to 60 characters and no slash. They keep their spelling, and are looked up
  exactly. Colors are in lower case.
- Two names look the same if they differ only in the ways that README.md lists. Two such roles or
  colors in a template or a cloth are refused as a `lookalike`, and so is a new motif or template
  whose name looks the same as a saved one's.
- A motif with two such roles gets 422 `lookalike` after its other refusals, even the 409 for its
  name. Two motifs may each have one of them, if the template renames them apart.
- A capital matches every small letter that it can stand for, but those stay different letters. So
  "MASSE" looks like "maße" and like "masse", which don't look like each other. The same goes for
  "KIR", "kır" and "kir". Turkish İ counts as i.
- Letters of different scripts, such as Greek ε and Twi ɛ, are different letters.
- A saved template with two roles or colors that look the same shows that as its `problem`, and its
  quotes and orders get 409 until it's mended. Two saved designs whose names look the same can each
  still be used, edited and deleted.
- A cloth can be ordered up to 1,000 cm each way. A block or a section has up to 2,000 rows, a
  section 8 blocks, and a border or a repeat 64 sections. A template has up to 32 strips and 200
  motifs, a motif 64 bands, and a band 4 roles. A request has up to 64 KiB.
