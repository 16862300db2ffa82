# Notes

## Open questions
SPEC.md is a brief, so each of these was decided without the master.
- **Is the profile the outside or the inside?** It's taken as the outside of the fired clay, under
  the glaze and above the foot. The inside follows from the wall thickness.
- **What is the tolerance?** It's 2% of the capacity, unless the studio's file gives another.
- **Is capacity measured to the brim?** Yes, inside the glaze and with the lid off, unless a form
  asks for headroom.
- **Nested bowls have to touch somewhere. Where?** Each stands on its bare foot ring in the next
  larger one. Everything above the foot has to clear.
- **What kind of lid?** A low dome with no knob, which rests on the rim and has a flange that drops
  into the mouth. It's made of its jar's clay.

## Rules that must always hold
1. A pot that's made to its template, shrunk by my figures and glazed holds what I asked for, within
   the tolerance. If it wouldn't, I get no template.
2. Bowls are called a nesting set only if they clear each other at every height, glaze included,
   both where they stand and on the way in.
3. Each lid fits its own jar: it goes in without jamming, and it can't fall through.
4. Every length on a card is a whole number of millimeters, and agrees with the template.
5. Templates print at full size, however large the pot is.
6. The weight on a card is enough clay to make the piece.
