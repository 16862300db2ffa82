# wetsize

wetsize is a command for potters whose cups, bowls and jars have to come out of the kiln at a given
size. You describe each finished pot and say how much your clay shrinks, and it works back to the
sizes to throw and trim. For each piece and lid, it gives you a measuring card, the weight of clay,
and full-size templates to print.

## Making a cup
You describe your clays and forms in a studio's file. This one, [examples/cup.json](examples/cup.json),
asks for a cup that holds 200 ml:

```json
{
  "clays": [
    { "name": "Icheon", "shrinkage": { "trimming_percent": 4.5, "fired_percent": 12 } }
  ],
  "forms": [
    {
      "name": "Cup",
      "kind": "cup",
      "clays": ["Icheon"],
      "capacities_ml": [200],
      "outline": [{ "height": 0, "diameter": 50 }, { "height": 70, "diameter": 80 }],
      "wall_mm": 4,
      "glaze_mm": 0.8,
      "foot_mm": 5
    }
  ]
}
```

From the top of this project, build the program and give it the file:

```sh
stet build -o tmp/wetsize
tmp/wetsize examples/cup.json --out tmp/page.html
```

The second command prints the cup's card:

```text
== Cup in Icheon ==

No. 1: Cup, 200 ml, in Icheon
  Weigh out 265 g of clay.
  Fired and glazed, it holds 200 ml to the brim.
  Millimeters           Wet  Trimming  Fired
  Gauge: mouth, inside   87        83     77
  Gauge: depth, inside   80        76     70
  Rim, outside           96        92     85
  Whole height           90        86     79
  Wall                    5         4      4
  Floor                   5         4      4
  Floor and foot         10        10      9
  Foot, height            6         5      5
  Foot, outside          60        57     53
  Foot, inside           51        48     45
```

Throw the cup to the first column, and trim it to the second when it's leather-hard. The third is
what it measures once it's fired. Widths are diameters, and every length is of the bare clay.

With `--out`, the program also saves a page that has the cards and the templates. Each piece has a rib
for its wet inside and a template for trimming its outside, and a jar also has one for its wet outside.
Open the page in a browser, and print it at 100% on A4 or Letter. Its grid has 10 mm squares, so a
ruler shows whether the printer kept the size. A large template comes in overlapping parts.

A form can have several capacities and clays, and gives a set in each clay. Every jar gets a lid. A
set of bowls is told whether it nests, and if not, why. The program can also [find the bowls that
nest](#finding-bowls-that-nest).

The program exits with 1 for a mistake in the studio's file, a piece that can't be made or a nesting
set that can't be found, and then writes nothing. It exits with 2 for a wrong option, or a file that
can't be read or saved. It refuses to save the page over the studio's file.

## The studio's file
[examples/studio.json](examples/studio.json) is a fuller example, with tea cups, temple bowls and
honey jars. A field with no default is required.

| In the file | Default | Meaning |
|-|-|-|
| `clays`, `forms` | | Lists of what's described below |
| `tolerance_percent` | 2 | How far a capacity may be from the one that's wanted |
| `waste_percent` | 20 | Clay that's added to each weight, for slurry and trimmings |
| `scale_step_g` | 1 | The step that your scale reads in, a whole number of grams from 1 to 1,000. See [Weights](#weights) |
| `nesting_gap_mm` | 1 | The least gap between glazed bowls, measured sideways |

| In a clay | Default | Meaning |
|-|-|-|
| `name` | | |
| `shrinkage` | | `trimming_percent` and `fired_percent`, **both from wet**. A 100 mm bar that's 95 mm when leather-hard and 86 mm when fired gives 5 and 14 |
| `height_shrinkage` | `shrinkage` | The same, if height shrinks differently from width |
| `wet_grams_per_ml` | 1.9 | The wet clay's density |

| In a form | Default | Meaning |
|-|-|-|
| `name`, `kind` | | The kind is `cup`, `bowl` or `jar` |
| `clays` | | The names of the clays to make a set in |
| `capacities_ml` | | One for each piece of a set |
| `outline` | | The fired outside, under the glaze, as a `height` and a `diameter` at two or more rising marks, from the top of the foot to the rim. Only its proportions count, and the inside follows from the wall |
| `lines` | `smooth` | How the marks are joined: `smooth` or `straight` |
| `wall_mm`, `glaze_mm` | | Fired thicknesses, which stay the same throughout a set |
| `floor_mm` | `wall_mm` | The floor's fired thickness. A pointed base or a stem needs a thicker one, or the wall closes it |
| `foot_mm` | 0 | The height of a foot that's as wide as the outline's lowest mark |
| `headroom_mm` | 0 | How far below the bare rim the capacity is measured |
| `lid` | | Optional, for a jar: `play_mm` on each side of the flange (0.5), the flange's depth `flange_mm` (6), `overhang_mm` past the rim (2), and the dome's `rise_mm` (8) |
| `nest` | | Optional, for a bowl: asks for more bowls that nest with the listed ones, as below |

## Weights
With `"scale_step_g": 10`, each piece's and lid's weight goes to the nearest 10 g, and exactly halfway
goes up. So 154 g becomes 150, and 95 becomes 100.

Rounding down can use up the allowance for waste, but **a card never gives less clay than the piece
itself has.** Where the nearest step would, you get the step above. A cup that's 114 g of clay, and
137 g with its waste, gets 200 g in steps of 100. That happens with a step that's coarse for the
piece, or with little `waste_percent`.

## Finding bowls that nest
List the sizes that you know, and say how many more you want. With this in place of its capacities,
the fuller example's temple bowl becomes a set of four:

    "capacities_ml": [510],
    "nest": {"inside": 1, "outside": 2, "step_ml": 25},

Found bowls are ordinary pieces, and each of the form's sets gets a line that you can copy them from:

    == Temple bowl (발우) in Gangjin ==
    A nesting set: the glazed bowls clear each other, and stack 93 mm high.
    Found to nest: 850, 675, 375 ml.

| In `nest` | Default | Meaning |
|-|-|-|
| `inside`, `outside` | 0 | How many bowls to add inside the smallest listed one, and around the largest. Each is from 0 to 12, and they can't both be 0 |
| `step_ml` | 10 | A whole number from 1 to 1,000. A found capacity is from 1 to 1,000 whole steps. A listed one needn't be whole steps, but can't be more than 1,000 of them |
| `above_rim_mm` | no limit | How far a fired, bare rim may stand above that of the bowl that it sits in, from 0 to 500. Use 0 for a set that goes under one flat lid |

Capacities fit together if, in every one of the form's clays, they can all be made, are a nesting set
and keep any limit on rims. Bowls are added one at a time, the inside ones first, and each is the
closest that fits together with all those so far. Gauges are rounded, so one that's further off
doesn't always fit too. Every step is tried in turn, which can take some seconds.

The run is refused if the listed bowls don't fit together, and you're told in which clay and why. It's
also refused if too few are found, and you're given the ones that were.

## Warnings on a card
A piece with a warning is still made, and the exit code is still 0. Lengths are compared before
they're rounded, and printed to the nearest millimeter.

    Thin lip: fired, its outer 30 mm is under half as thick as the wall.

A rim is cut level at the outline's top mark, so a flared wall tapers to an edge there. The figure is
how far in from that edge the fired, bare outside lies, measured level on one side, at half the wall's
thickness below the rim (or at the outline's lowest mark, if the body isn't that deep). A cup, bowl or
jar is warned if that's more than twice the wall's thickness. **To cure it, end the outline with an
upright edge:** after a last mark of `{"height": 30, "diameter": 200}`, add
`{"height": 34, "diameter": 200}`. The edge is scaled with the outline, so make it tall enough to be
half a wall high on the smallest piece.

    Loose lid: fired, it can shift 5 mm from side to side.

A flange is kept clear of the wall just below its end, so it has more than its play in a mouth that
flares. The figure is the jar's narrowest fired, bare inside diameter from its rim down to the
flange's depth, less the card's fired "Flange, at most" and four thicknesses of glaze. A lid is warned
if that's more than twice the play, plus 2 mm. **The usual cure is a flange that's long enough to reach
the neck,** as with `"lid": {"flange_mm": 10}`. A set's largest jar needs the longest one.

## Limits
- **Capacity is measured to the bare rim,** inside the glaze and with the lid off, since celadon draws
  back from a rim. A glaze that stays on the rim raises the brim, and a shallow pot can then hold more
  than the tolerance allows: about 2.6% more in the 250 ml temple bowl. Nesting still counts glaze
  on the rim, so it asks for room that a bare rim doesn't need.
- **A pointed base or a stem is refused until you thicken its floor.** It isn't left solid for you.
  Raise `floor_mm` to a height at which there's room inside the wall and glaze. Every piece of the
  form then has that floor. The solid clay below it may be as narrow as you like.
- **A neck that's under 1 mm wide, fired and glazed, counts as closed,** and the pot is refused. A neck
  is any part of the hollow that has a wider part below it, so the mouth may be one, but a pointed
  floor isn't.
- **A flat dish's width gives way to a whole-millimeter depth.** It holds its capacity, but a plate of
  100 to 400 ml can be 4 to 9% too wide or narrow for its height, so a set may not quite match.
- **The nesting gap is measured sideways,** so flat dishes come much closer than the figure. Where the
  wall rises at 10°, a gap of 1 mm leaves 0.17 mm between the glazes. Raise `nesting_gap_mm` for them.
- **A nested foot gets no gap.** Rims and the stack's height are measured where the templates have each
  foot come to rest. In an upright well, a foot that's trimmed a hair wider wedges much higher.

## What's proved and what's only tested
A rule that's **proved** holds whenever the program gives an answer, whatever the studio. For one
that's **checked**, the program measures its own work on every run and refuses what fails, and it's
proved that no piece misses the check. One that's **tested** has only been tried on examples and on
pots drawn at random.

The proofs start from the shapes that the program draws. Reading your file, finding each form's clay,
drawing and shrinking whole templates, and laying out the cards and the page are only tested. The
last column has whatever else a rule relies on.

| Rule | How sure | What's only tested |
|-|-|-|
| **Pots** | | |
| Shrunk and glazed, a template holds its capacity within your tolerance. | Checked | Working out the volume, to 0.1% on usual pots and 0.01% on some sharply angled ones |
| No glazed neck is under 1 mm wide. | Checked | Drawing the glaze |
| A length that's worked back to its wet or trimming size shrinks to that length again. | Proved | |
| A piece's rib has a wet mouth and depth in whole millimeters. A lid's needn't. | Proved | |
| Each set has one piece for each listed or found capacity, in the set's clay. | Proved | |
| Pots keep their proportions to a millimeter of depth, and pots and lids keep their walls to 0.1 mm, or a few tenths if they're very flat. | Tested | All of it |
| Usual pots and lids are made, as are stems and points under a floor that's thick enough. A refusal gives a true reason. | Tested | All of it |
| **Lids** | | |
| Every jar has a lid in its own clay, and nothing else has one. | Proved | |
| Made to any column of its card, the flange leaves room for both glazes and the play, and the cover overhangs the rim and can't fall through. The trimming template has the card's figures for both. | Proved | Hollowing the lid, and that it's snug in an upright neck |
| A lid that's pushed sideways still covers the mouth, and its bore is at least 1 mm wide. | Checked | |
| **Nesting** | | |
| In "A nesting set", each bowl above its foot keeps your gap from every larger one, in place and on its way in. This is judged in thin slices, which leave out no height. A set is only turned down if its slices come too close, or a bowl doesn't go halfway in. | Proved | Measuring the slices, the floor and the foot, where each bowl rests, and the stack's height |
| A form with `nest` gives only nesting sets, with no rim higher than you allowed. | Proved | Where each bowl rests |
| Such a set has the listed bowls and as many more as you asked for. Each found bowl is sized as a listed one is, and is the closest whole number of steps that fits, of those that the program will make. | Proved | That its card and templates match a listed bowl's |
| **Cards and templates** | | |
| The cards and the page are made from the studio that was read, with its own waste and scale. | Proved | |
| A weight goes to the scale's steps as [Weights](#weights) says, and is never less than the piece's or lid's own clay. | Proved | Working out the clay's weight, and that the step changes nothing else |
| A card warns of a thin lip or a loose lid exactly when [its rule](#warnings-on-a-card) says to. | Proved | The warning's figure, and the lip of a body under half a wall deep |
| A card has no belly rows unless its outline narrows. | Proved | That a pot with a belly gets them |
| A card's lengths agree with its templates, and "Foot, inside" leaves a wall of clay, to 0.1 mm before rounding. | Tested | All of it |
| A large template's sheet is divided into parts that overlap and leave no gap. | Proved | That the sheet holds the whole template, at full size |

The page's layout hasn't been tried in a browser or on a printer, so measure the grid before you cut.

To run the proofs and the tests, use `stet prove --thorough` and `stet test --thorough --scripts`.
[NOTES.md](NOTES.md) has the rules that a change has to keep.
