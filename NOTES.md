# Notes

## Open questions
- **Should a pot that's only just closed be made a little larger?** You said that a pot that's closed
  at the size that's wanted is refused, so it is, even if a slightly larger one would be open and within
  the tolerance. A cone whose floor closes at 54.4 ml, and opens at 55.3, needs a thicker floor.

## Rules that must always hold
1. A pot that's made to its template, shrunk by my figures and glazed holds what I asked for, within
   the tolerance. If it wouldn't, I get no template.
2. Bowls are called a nesting set only if they clear each other at every height, glaze included,
   both where they stand and on the way in.
3. Each lid fits its own jar: it goes in without jamming, and it can't fall through or slide off.
4. Every length on a card is a whole number of millimeters, and agrees with the template. A card's
   belly is its template's belly, and a foot that's hollowed by its card keeps its wall.
5. Templates print at full size, however large the pot is.
6. The weight on a card is enough clay to make the piece: it's never less than the piece's own clay.
7. A piece's card warns of a thin lip exactly when its own trimming template has one, by the rule in
   README.md.
8. A lid whose card has no warning shifts, by the rule in README.md, no more than twice its play plus
   2 mm.
9. A form with `nest` gives only nesting sets, and no rim really stands higher than I allowed.
10. Each found bowl is the closest that fits: no capacity that was passed over would have.
11. Every card and template is just as if I had listed the found capacities myself.
12. Every weight on a card is a whole number of the scale's steps.
13. The scale's step changes nothing but the weights. The same pieces are made, with the same lengths,
    capacities, warnings, verdicts and templates.
14. A pot is refused only for a reason that's true at the size that I asked for.

## Other rules
- An outline is the outside of the fired clay, under the glaze and above the foot. The inside follows
  from the wall's thickness.
- Capacity is measured inside the glaze and with the lid off, to the bare rim, since celadon draws
  back from a rim. A form may ask for headroom below that. The tolerance is 2% of the capacity,
  unless the studio's file gives another.
- The wet gauge is rounded first. The pot's width, and a lean of up to 1 mm in its wall, make up for
  that, so the capacity is all but exact. The depth is rounded up if no width would make up for
  rounding it down, and down if rounding it up would lift a stem through the floor. So a flat dish's
  width gives way to a whole-millimeter depth. A refusal's "closest pot" is the closest with that gauge.
- The lean stops short of cutting through a thin stem or a point. If the pot would then miss the
  tolerance, the wall leans on, and the solid clay below the floor is kept as wide as the outline's
  narrowest.
- A pot that would be over 2 m is told that it's too large, unless it's closed both at 2 m and at the
  size that's wanted, which is looked for up to 20 m.
- A pot is hollow from its floor to its rim. If the wall and glaze close a pointed base, a stem or a
  neck at the size that's wanted, the pot is refused as closed, even if a larger one within the
  tolerance would be open. The floor is always as thick as the file says, so a pointed base or a stem
  stays refused until the master thickens it.
- A neck is measured on the pot that would be made, after the gauge's rounding and the lean. The part
  below it has to be more than 0.01 mm wider, since less than that may be only rounding. So an
  upright well in a stem, if it's under 1 mm wide, is a neck whenever it leans in.
- A rim is cut level at the outline's top mark, so a flared wall tapers to an edge there. It isn't
  built up, since a feather edge is sometimes wanted.
- If no mark of an outline is narrower than the one before it, its pieces' cards have no belly rows.
  Any other piece has both if, to the nearest millimeter, its wet inside is wider somewhere than its
  mouth.
- "Belly, outside" is the widest that the fired outside gets within a wall's thickness above or below
  the height where the inside is widest, worked back to each stage. If the inside is equally wide at
  several heights, they all count.
- Lengths on a card go to the nearest millimeter, each by itself, so they may not add up. A lid's
  flange is rounded down and its cover up, at each stage.
- A weight is for the trimmed shape at its wet size, with a solid foot, plus the waste. It's rounded up
  to a gram, and then to the nearest step of the scale, with a half going up. If that's less than the
  same shape weighs with no waste, it's the step above instead, and the card doesn't remark on it.
  None of the waste is held back from rounding.
- `scale_step_g` is written without a point, as the counts in `nest` are, so `10.0` is refused.
- A foot's hollow is upright, and as deep as the foot is high. Its ring is as thick as the wall if
  that leaves at least the wall less 0.1 mm of fired clay to the outside, in every direction.
  Otherwise it's the widest hollow that leaves a whole wall. With no room for one, the foot is solid.
  Its figures then go to the nearest millimeter, like the card's others.
- A nested bowl stands on its bare foot ring in the next larger one. Everything above the foot has
  to clear by the nesting gap, which is measured sideways. The glaze on top of a rim counts here.
- If a bowl has no foot, or one that's lower than its glaze is thick, its glaze is taken to be wiped
  level with its bare base. The base may touch the next bowl's floor, and all else has to clear, so
  such a bowl doesn't nest if it would stand on the wall.
- Bowls don't nest if more than half of one's body stands above the rim of the next.
- Rims, going halfway in and a stack's height are judged where each bowl really comes to rest, in
  listed sets too. That's where its bare foot first meets the next bowl's glaze, on the floor or wedged
  above it. A foot needs no gap.
- The gap between bowls is worked out in slices of 0.02 mm, each at its worst radius, and with each
  bowl standing as low as it might. So a set that only just clears may be turned down. Nesting is
  judged within one form and one clay, and only for two or more bowls. A set that doesn't nest still
  gets its templates, unless its form has `nest`.
- `above_rim_mm` is measured from each bowl to the next larger one alone, so a set's rises add up. A
  rim that's exactly at the limit is allowed.
- A form with `nest` is refused for the first of these that applies: `nest` itself is wrong, a listed
  capacity is over 1,000 steps, a listed bowl can't be made in one of the clays, the listed bowls
  don't fit together, too few are found inside, or too few outside. The first two are mistakes in
  the file, so they're looked for in every form before any form is sized.
- When the listed bowls don't fit together, they're named by capacity, since they have no numbers. If
  in one clay they neither nest nor keep the limit on rims, the reason that's given is the nesting.
- A lid is a low dome with no knob, which rests on the rim and has a flange that drops into the
  mouth. It's made of its jar's clay.
- Every jar has a lid, as thick as its wall. Both the flange and the mouth count as glazed. A jar is
  refused if it's too shallow for the flange, or its mouth is too narrow for one with a 1 mm bore.
- A flange is sized to the narrowest of the mouth, down to 1 mm, both glazes and the play below its
  end. So it has more than its play in a mouth that flares. A jar is refused if its lid could slide
  far enough to uncover the mouth, and may be if the lid would only just stay on.
- A lid's shift is measured down to `flange_mm` itself, and not to the card's rounded depth.
- Pieces are numbered in the file's order of forms and clays, and from the largest in each set.
- Names are compared without regard to case. A repeated name or capacity is refused, and so is a
  field that the program doesn't know.
- Numbers are refused outside these ranges: a capacity from 1 ml to 1,000 liters, shrinkage to 50%, a
  tolerance from 0.01 to 50%, waste to 500%, density from 1 to 3, a wall, floor or flange from 1 to
  100 mm, glaze to 10 mm, play from 0.1 to 10 mm, a nesting gap from 0.1 to 100 mm, other lengths
  to 500 mm, and an outline's marks to 100,000. A percentage may have two decimal places, and the
  rest three. A form isn't scaled beyond 2 m, before the gauge's rounding and the lean.
