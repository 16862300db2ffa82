# wetsize

Works back from a finished pot's outline and capacity to its wet and trimming sizes. For each cup,
bowl, jar and lid, it gives a measuring card, the weight of clay, and full-size templates to print.

    stet build -o tmp/wetsize
    tmp/wetsize examples/studio.json                       # prints the cards
    tmp/wetsize examples/studio.json --out tmp/page.html   # and saves the page to print

Open the page in a browser, and print it at 100% on A4 or Letter. Its grid has 10 mm squares, so a
ruler shows whether the printer kept the size. A large template comes in overlapping parts.

    No. 5: Temple bowl (발우), 900 ml, in Gangjin
      Weigh out 630 g of clay.
      Fired and glazed, it holds 900 ml to the brim.
      Millimeters           Wet  Trimming  Fired
      Gauge: mouth, inside  181       171    156
      Gauge: depth, inside   79        74     67
      Rim, outside          190       180    164
      ...

Widths are diameters, and every length is of the bare clay. Each piece has a rib for its wet inside
and a template for trimming its outside. A jar also has one for its wet outside. A set of bowls is
told whether it nests, and if not, why. The program can also [find the bowls that
nest](#finding-bowls-that-nest).

It exits with 1 for a mistake in the studio's file, a piece that can't be made or a nesting set that
can't be found, and then writes nothing. It exits with 2 for a wrong option, or a file that can't be
read or saved.

## The studio's file
Start from [examples/studio.json](examples/studio.json). A field with no default is required.

| In the file | Default | Meaning |
|-|-|-|
| `clays`, `forms` | | Lists of what's described below |
| `tolerance_percent` | 2 | How far a capacity may be from the one that's wanted |
| `waste_percent` | 20 | Clay that's added to each weight, for slurry and trimmings |
| `scale_step_g` | 1 | The step that your scale reads in, a whole number of grams from 1 to 1,000. See [Weights](#weights) |
| `nesting_gap_mm` | 1 | The least gap between glazed bowls, measured sideways |

| In a clay | Default | Meaning |
|-|-|-|
| `name` | | |
| `shrinkage` | | `trimming_percent` and `fired_percent`, **both from wet**. A 100 mm bar that's 95 mm when leather-hard and 86 mm when fired gives 5 and 14 |
| `height_shrinkage` | `shrinkage` | The same, if height shrinks differently from width |
| `wet_grams_per_ml` | 1.9 | The wet clay's density |

| In a form | Default | Meaning |
|-|-|-|
| `name`, `kind` | | The kind is `cup`, `bowl` or `jar` |
| `clays` | | The names of the clays to make a set in |
| `capacities_ml` | | One for each piece of a set |
| `outline` | | The outside, as a `height` and a `diameter` at two or more rising marks, from the top of the foot to the rim. Only its proportions count |
| `lines` | `smooth` | How the marks are joined: `smooth` or `straight` |
| `wall_mm`, `glaze_mm` | | Fired thicknesses, which stay the same throughout a set |
| `floor_mm` | `wall_mm` | The floor's fired thickness. A pointed base or a stem needs a thicker one, or the wall closes it |
| `foot_mm` | 0 | The height of a foot that's as wide as the outline's lowest mark |
| `headroom_mm` | 0 | How far below the bare rim the capacity is measured |
| `lid` | | Optional, for a jar: `play_mm` on each side of the flange (0.5), the flange's depth `flange_mm` (6), `overhang_mm` past the rim (2), and the dome's `rise_mm` (8) |
| `nest` | | Optional, for a bowl: asks for more bowls that nest with the listed ones, as below |

## Weights
With `"scale_step_g": 10`, each piece's and lid's weight goes to the nearest 10 g, and exactly halfway
goes up. So 154 g becomes 150, and 95 becomes 100.

Rounding down can use up the allowance for waste, but **a card never gives less clay than the piece
itself has.** Where the nearest step would, you get the step above. A cup that's 114 g of clay, and
137 g with its waste, gets 200 g in steps of 100. That happens with a step that's coarse for the
piece, or with little `waste_percent`.

## Finding bowls that nest
List the sizes that you know, and say how many more you want. With this in place of its capacities,
the example's temple bowl becomes a set of four:

    "capacities_ml": [510],
    "nest": {"inside": 1, "outside": 2, "step_ml": 25},

Found bowls are ordinary pieces, and each of the form's sets gets a line that you can copy them from:

    == Temple bowl (발우) in Gangjin ==
    A nesting set: the glazed bowls clear each other, and stack 93 mm high.
    Found to nest: 850, 675, 375 ml.

| In `nest` | Default | Meaning |
|-|-|-|
| `inside`, `outside` | 0 | How many bowls to add inside the smallest listed one, and around the largest. Each is from 0 to 12, and they can't both be 0 |
| `step_ml` | 10 | A whole number from 1 to 1,000. A found capacity is from 1 to 1,000 whole steps. A listed one needn't be whole steps, but can't be more than 1,000 of them |
| `above_rim_mm` | no limit | How far a fired, bare rim may stand above that of the bowl that it sits in, from 0 to 500. Use 0 for a set that goes under one flat lid |

Capacities fit together if, in every one of the form's clays, they can all be made, are a nesting set
and keep any limit on rims. Bowls are added one at a time, the inside ones first, and each is the
closest that fits together with all those so far. Gauges are rounded, so one that's further off
doesn't always fit too. Every step is tried in turn, which can take some seconds.

The run is refused if the listed bowls don't fit together, and you're told in which clay and why. It's
also refused if too few are found, and you're given the ones that were.

## Warnings on a card
A piece with a warning is still made, and the exit code is still 0. Lengths are compared before
they're rounded, and printed to the nearest millimeter.

    Thin lip: fired, its outer 30 mm is under half as thick as the wall.

A flared wall tapers to an edge at the rim. The figure is how far in from that edge the fired, bare
outside lies, measured level on one side, at half the wall's thickness below the rim (or at the
outline's lowest mark, if the body isn't that deep). A cup, bowl or jar is warned if that's more than
twice the wall's thickness. **To cure it, end the outline with an upright edge:** after a last mark of
`{"height": 30, "diameter": 200}`, add `{"height": 34, "diameter": 200}`. The edge is scaled with the
outline, so make it tall enough to be half a wall high on the smallest piece.

    Loose lid: fired, it can shift 5 mm from side to side.

A flange is kept clear of the wall just below its end, so it has more than its play in a mouth that
flares. The figure is the jar's narrowest fired, bare inside diameter from its rim down to the
flange's depth, less the card's fired "Flange, at most" and four thicknesses of glaze. A lid is warned
if that's more than twice the play, plus 2 mm. **The usual cure is a flange that's long enough to reach
the neck,** as with `"lid": {"flange_mm": 10}`. A set's largest jar needs the longest one.

## Limits
- **Capacity is measured to the bare rim,** since celadon draws back from a rim. A glaze that stays
  on the rim raises the brim, and a shallow pot can then hold more than the tolerance allows: about
  2.6% more in the example's 250 ml bowl. Nesting still counts glaze on the rim, so it asks for room
  that a bare rim doesn't need.
- **A pointed base or a stem is refused until you thicken its floor.** It isn't left solid for you.
  Raise `floor_mm` to a height at which there's room inside the wall and glaze. Every piece of the
  form then has that floor.
- **A flat dish's width gives way to a whole-millimeter depth.** It holds its capacity, but a plate of
  100 to 400 ml can be 4 to 9% too wide or narrow for its height, so a set may not quite match.
- **The nesting gap is measured sideways,** so flat dishes come much closer than the figure. Where the
  wall rises at 10°, a gap of 1 mm leaves 0.17 mm between the glazes. Raise `nesting_gap_mm` for them.

## What's proved, checked and tested
**Proved**
- A length that's worked back to its wet or trimming size shrinks to that length again.
- What's printed and saved is made from the plan for the studio that was read, with its own waste and
  scale. Each set in that plan has one piece for each listed or found capacity, all in the set's clay.
  Choosing each form's clays for its sets, and laying out the cards and the page, are only tested.
- Every piece's rib is drawn to a wet mouth and depth in whole millimeters. A lid's rib isn't.
- Every jar has a lid in its own clay, and nothing else has one. Made to any of its card's three
  figures, the flange leaves room for both glazes and the play at every height that it reaches in
  that jar, and the cover overhangs the rim and can't fall through the mouth. The lid's trimming
  template has that flange and that cover. Shrinking the jar's templates to its fired profile, and
  hollowing the lid, are only tested.
- A lid's card warns that it's loose exactly when, by the rule above, it shifts more than twice its
  play plus 2 mm in its own jar. The warning's figure is only tested.
- A set is called "A nesting set" only if its own bowls, cut into thin slices, keep the studio's
  gap: above its foot, every slice of each clears every larger bowl, where it stands and on its way
  in. Sliced bowls are only turned down for a fault that they have. The slices leave out no height,
  and only the bare foot is let off. Each slice's radius, and the floor's height and the foot's width
  that decide where a bowl stands, are only tested.
- Every set of a form with `nest` is called a nesting set, and has no rim higher than was allowed,
  with each bowl standing where that verdict has it. The verdict errs low, so a real rim may be
  slightly higher.
- Such a set has the listed bowls, and as many more on each side as were asked for. Each found one is
  a whole number of steps, and is the closest that fitted together with those before it, in all of
  the form's clays. It's sized just as a listed one is. That its card and templates then match those
  of a form without `nest` is only tested, and so are the "Found to nest" line and the refusals.
- A piece's card warns of a thin lip exactly when its own trimming template, shrunk to the micron,
  has one. A lid's card never does. The warning's figure is only tested, and so is the upright foot
  that stands in for the lowest mark of a very shallow body.
- A card has no rows for a belly unless its outline narrows somewhere. That a pot with a belly gets
  them is only tested.
- A large template is divided into parts that overlap and leave nothing out. Drawing is only tested.
- The weight on a piece's or a lid's card is a whole number of the scale's steps, and is never less
  than its own clay with no waste. It's the nearest step to its whole grams with the waste, a half
  going up, or if that's too little, the lowest step that's enough. Whole grams are rounded up, by
  less than a gram. The volume of clay behind them is only tested.

**Checked on every run**
- Each piece's template, shrunk and glazed, holds that piece's capacity within the studio's
  tolerance, or the run is refused. It's proved that no piece misses this check. The volume that the
  check works out is only tested: to 0.1% on usual pots, and to 0.01% on some sharply angled ones.
- Each lid still covers its jar's mouth when it's pushed sideways as far as it goes, or the run is
  refused. It's proved that no lid misses this check. Its bore has to be at least 1 mm wide, too.

**Only tested**
- Usual pots and lids aren't refused, and a pot that's refused is given a true reason.
- Lids are snug in an upright neck. They're looser in a mouth that flares.
- Pots keep their proportions, to a millimeter of depth. On a flat dish that's several percent.
- The two templates of a pot or a lid leave its wall between them, to a tenth of a millimeter on
  usual pots and a few tenths on very flat ones. A flared lip tapers to an edge at the rim.
- Cards agree with their templates, in whole millimeters, and their weights are enough.
- The scale's step changes nothing but the weights, in the terminal and on the page.
- Templates are full size, and their parts have the whole shape.
- test/measure_page.py measures the saved page with arithmetic of its own: every row of every card,
  every template, and the capacities, weights and lids. test/measure_nesting.py measures pairs of
  bowls there, on either side of where they start to nest, for seven outlines, with and without feet.
  test/measure_warnings.py measures drawn rims and lids there, and checks each warning and its figure.
  test/measure_sets.py finds drawn sets by listing capacities run after run, measures their rims
  there, and checks that `nest` gives the same cards and page, or is refused where that fails.

The page's layout hasn't been tried in a browser or on a printer, so measure the grid before you cut.
