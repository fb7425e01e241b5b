# Notes

## Open questions
SPEC.md is a short brief. These are the guesses that matter most, for the owner to confirm.
- **How does the designer say which blocks line up?** She groups blocks into sections. Every
  section starts on the same row in every strip, so its first block lines up across each seam, and
  its other blocks needn't. An offset counts sections.
- **May a cloth differ from the ordered size?** Yes, since motifs and strips stay whole. The length
  is the nearest that fits, within the template's tolerance, and the width is the nearest whole
  number of strips.
- **May one repeat of the body differ from the next?** No. That would fit a few more lengths, but
  a weaver would have to count different rows each time.
- **Do all motifs have the same rows per centimeter?** Yes, one figure for each template. Otherwise
  strips with the same number of rows would have different lengths.
- **Is this one workshop?** Yes. All designers share the motifs and templates, and all sales staff
  share the orders.

## Rules that must always hold
1. All the strips in a cloth have exactly the same number of woven rows.
2. No motif is cut short, or woven outside its length limits.
3. Blocks meant to line up across a seam start on the same row.
4. Colors that the designer has fixed are never substituted.
5. Once a cloth is ordered, its instructions never change, whatever the designer edits.
6. A weaver is never told to fetch less yarn than the strips take.
7. Only a designer changes a design. A weaver sees only their own strips, and no strip has two
   weavers.
