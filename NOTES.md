# Notes

## Open questions
SPEC.md is a short brief. These are the guesses that matter most, for the owner to confirm.
- **How does the designer say which blocks line up?** She groups blocks into sections. Every
  section starts on the same row in every strip, so its first block lines up across each seam, and
  its other blocks needn't. An offset counts sections.
- **Should a section's first block still start on the same row where the section is reversed?** It
  doesn't. At the foot and in a mirrored strip it's woven last, so it ends with its section, and
  another block is marked `lines_up`. A 10-row star and a 20-row moon that start together at the
  head start 10 rows apart at the foot. A block that's alone in its section always lines up. The
  alternative keeps the order inside a section, and then the foot doesn't mirror the head.
- **May a cloth differ from the ordered size?** Yes, since motifs and strips stay whole. The length
  is the nearest that fits, within the template's tolerance, and the width is the nearest whole
  number of strips.
- **May one repeat of the body differ from the next?** No. That would fit a few more lengths, but
  a weaver would have to count different rows each time.
- **Do all motifs have the same rows per centimeter?** Yes, one figure for each template. Otherwise
  strips with the same number of rows would have different lengths.
- **Is this one workshop?** Yes. All designers share the motifs and templates, and all sales staff
  share the orders.
- **What if a designer leaves, or her password is stolen?** Nobody can remove her or reset her
  password, so that account can go on changing every design. The alternatives are to let designers
  remove each other, or to add an owner above them.
- **Should a narrow cloth depend on strips that it doesn't have?** It does. A stole of one strip can
  be refused for the second strip's lengths, or for lack of its colors. The alternative fits only
  the strips that are used, so two widths of one length could get different blocks.
- **Are "Royal" and "royal" one role?** No, so fixing one leaves the other open. Nor is a Greek ε
  taken for the Twi ɛ. The alternative is to refuse such pairs as `lookalike` too.
- **Are orders kept forever?** Yes, in memory and with no quota. A simple one takes little, but one
  of the largest design takes 30 MB, and about 50 of those filled a server with 2 GB, which then
  refused the next. The alternatives are smaller designs, or archiving old orders.
- **May a length be ordered in millimeters?** No. So with a tolerance of 0, a refusal can give a
  nearest length, such as 181.1 cm, that can't be ordered.

## Rules that must always hold
1. All the strips in a cloth have exactly the same number of woven rows.
2. No motif is cut short, or woven outside its length limits.
3. Blocks meant to line up across a seam start on the same row.
4. Colors that the designer has fixed are never substituted.
5. Once a cloth is ordered, its instructions never change, whatever the designer edits.
6. A weaver is never told to fetch less yarn than the strips take.
7. Only a designer changes a design. A weaver sees only their own strips, and no strip has two
   weavers.

## Other rules
- Of two lengths that are as near to the order, the cloth gets the longer, and likewise the wider.
  Of the ways to fill that length, it gets the one whose border and body are nearest the middle of
  their limits. The body is woven at least once.
- A refusal for `no_fit` says the nearest length that does fit, rounded away from the order.
- All of a template's borders need the same number of sections. Its bodies may differ, and a repeat
  lasts until they all end together. An offset wraps around, and doesn't move the border.
- A cloth is fitted for all of its template's strips, even if it's too narrow to use them all.
- A role has one color throughout a template, so a motif that fixes it fixes it for the other
  motifs and the warp too. A fixed color overrides a default, and two fixed colors for one role are
  refused. So is an order that asks for another color there, and a color for an unknown role.
- A template is refused if no strip uses one of its sequences.
- A template uses its motifs as they are now. An edit of a motif is saved even if it breaks
  templates. Its reply lists those, each shows its `problem`, and orders for it get 409 until it's
  mended. If finding them takes over 10 seconds, the reply has no `broken_templates` at all. A motif
  that a template uses can't be deleted.
- Yarn is rounded up to whole meters for each strip, color and direction, and totals add those up.
- A canceled order stays readable and says that it's canceled, but its strips can't be given out.
- Any member can be given strips. Removing someone frees theirs. Weavers don't see an order's notes.
- A designer can't remove a designer, or reset their password. A member's name can't have an @.
- Other names have 1 to 60 characters and no slash, and case matters. Colors are in lower case.
- Two names look the same if they differ only in how their accents or spaces were typed, or in
  invisible characters. Two such roles or colors in a template or a cloth are refused as a
  `lookalike`, and so is a new motif or template whose name looks the same as a saved one's.
- A cloth can be ordered up to 1,000 cm each way. A block or a section has up to 2,000 rows, a
  section 8 blocks, and a border or a repeat 64 sections. A template has up to 32 strips and 200
  motifs, a motif 64 bands, and a band 4 roles. A request has up to 64 KiB.
