# Notes

## Rules that must always hold
1. A pot that's made to its template, shrunk by my figures and glazed holds what I asked for, within
   the tolerance. If it wouldn't, I get no template.
2. A pot is refused only for a reason that's true at the size that I asked for.
3. Templates print at full size, however large the pot is.
4. Every length on a card is a whole number of millimeters, and agrees with the template. A card's
   belly is its template's belly, and a foot that's hollowed by its card keeps its wall.
5. The weight on a card is a whole number of the scale's steps, and is never less than the piece's own
   clay. The scale's step changes nothing but the weights.
6. Each lid fits its own jar: it goes in without jamming, and it can't fall through or slide off.
7. By the rules in README.md, a piece's card warns of a thin lip exactly when its own trimming template
   has one, and a lid whose card has no warning shifts no more than twice its play plus 2 mm.
8. Bowls are called a nesting set only if they clear each other at every height, glaze included,
   both where they stand and on the way in.
9. A form with `nest` gives only nesting sets, and no rim really stands higher than I allowed.
10. Each found bowl is the closest that fits, so no capacity that was passed over would have. Its card
    and templates are just as if I had listed it myself.

## Other rules
These are the ones that neither SPEC.md nor README.md gives.

### The studio's file
- Names are compared without regard to case. A repeated name or capacity is refused, and so is a
  field that the program doesn't know.
- Numbers are refused outside these ranges: a capacity from 1 ml to 1,000 liters, shrinkage to 50%, a
  tolerance from 0.01 to 50%, waste to 500%, density from 1 to 3, a wall, floor or flange from 1 to
  100 mm, glaze to 10 mm, play from 0.1 to 10 mm, a nesting gap from 0.1 to 100 mm, other lengths
  to 500 mm, and an outline's marks to 100,000.
- A percentage may have two decimal places, and the rest three. A whole number is written without a
  point, so `10.0` is refused for `scale_step_g` or a count in `nest`.

### Sizing a pot
- The wet gauge is rounded first. The pot's width, and a lean of up to 1 mm in its wall, make up for
  that, so the capacity is all but exact. A refusal's "closest pot" is the closest with that gauge.
- The wet depth goes to the nearest millimeter, or to the one below if rounding up would lift a stem
  through the floor. It's a millimeter deeper than that if no width would then hold enough.
- The lean stops short of cutting through a thin stem or a point. If the pot would then miss the
  tolerance, the wall leans on, and the solid clay below the floor is kept as wide as the outline's
  narrowest.
- A pot is refused as closed if the wall and glaze close it anywhere from its floor to its rim at the
  size that's wanted, even if a slightly larger one within the tolerance would be open. A neck is
  measured after the gauge's rounding and the lean, and the part below it has to be more than 0.01 mm
  wider. So an upright well in a stem, if it's under 1 mm wide, is a neck whenever it leans in.
- A form isn't scaled beyond 2 m, before the gauge's rounding and the lean. A pot that would be is
  told that it's too large, unless it's closed both at 2 m and at the size that's wanted, which is
  looked for up to 20 m.

### Cards
- Pieces are numbered in the file's order of forms and clays, and from the largest in each set.
- Lengths on a card go to the nearest millimeter, each by itself, so they may not add up. A lid's
  flange is rounded down and its cover up, at each stage.
- A weight is for the trimmed shape at its wet size, with a solid foot. With its waste or without, it's
  rounded up to a gram before it goes to a step of the scale.
- A card has belly rows if some mark of the outline is narrower than the one before it and, to the
  nearest millimeter, the wet inside is wider somewhere than its mouth.
- "Belly, outside" is the widest that the fired outside gets within a wall's thickness above or below
  the height where the inside is widest, worked back to each stage. If the inside is equally wide at
  several heights, they all count.
- A foot's hollow is upright, and as deep as the foot is high. Its ring is as thick as the wall if
  that leaves at least the wall less 0.1 mm of fired clay to the outside, in every direction.
  Otherwise it's the widest hollow that leaves a whole wall. With no room for one, the foot is solid.

### Lids
- A lid is a low dome with no knob, as thick as its jar's wall. It rests on the rim, and has a flange
  that drops into the mouth. Both the flange and the mouth count as glazed.
- A flange is sized to the narrowest of the mouth, down to 1 mm, both glazes and the play below its
  end. A loose lid's shift is measured down to `flange_mm` itself, and not to the card's rounded depth.
- A jar is refused if it's too shallow for the flange, if its mouth is too narrow for one with a 1 mm
  bore, or if its lid could slide far enough to uncover the mouth. It may also be refused if the lid
  would only just stay on.

### Nesting
- Nesting is judged within one form and one clay, and only for two or more bowls. A set that doesn't
  nest still gets its templates, unless its form has `nest`.
- A nested bowl rests where its bare foot ring first meets the next larger one's glaze, on the floor
  or wedged above it. Rims, going halfway in and a stack's height are judged there. The gap is judged
  for everything above the foot, with each bowl standing as low as it might, and in slices of 0.02 mm
  that each have their worst radius. So a set that only just clears may be turned down.
- If a bowl has no foot, or one that's lower than its glaze is thick, its glaze is taken to be wiped
  level with its bare base. The base may touch the next bowl's floor, and all else has to clear, so
  such a bowl doesn't nest if it would stand on the wall.
- Bowls don't nest if more than half of one's body stands above the rim of the next.
- `above_rim_mm` is measured from each bowl to the next larger one alone, so a set's rises add up. A
  rim that's exactly at the limit is allowed.
- A form with `nest` is refused for the first of these that applies: `nest` itself is wrong, a listed
  capacity is over 1,000 steps, a listed bowl can't be made in one of the clays, the listed bowls
  don't fit together, too few are found inside, or too few outside. The first two are mistakes in
  the file, so they're looked for in every form before any form is sized.
- When the listed bowls don't fit together, they're named by capacity, since they have no numbers. If
  in one clay they neither nest nor keep the limit on rims, the reason that's given is the nesting.
