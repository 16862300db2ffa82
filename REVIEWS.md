# Reviews

## 2027-01-09, of 58e3c64
Two bugs. The program wasn't changed.

**Tried**
- 3,000 drawn studios, half of them with extreme figures: no panic, and no negative figure.
- 600 drawn jars and `nest` sets, with the 485 that were made measured on the saved page. Capacities,
  walls, weights in steps, nesting gaps and limits on rims were all right.
- Stems, pointed bases, pedestals, flared rims, tall lids and flat plates, by hand.
- Wrong values of `scale_step_g`. Names with markup, a card's own words or decomposed Hangul.
- Files that were empty, cut short, doubled, not UTF-8, or with a BOM or CR LF. `--out` as a link or a
  hard link to the studio's file, a folder or a dangling link. Pipes, and a full disk for the cards.
- Searches in steps of 1 ml: 2 to 3 s for five marks, and up to 47 s for a traced outline of 3,000.
- Not tried: the page in a browser or on a printer.

### Bugs
**1. "Belly, outside" gives the rim or the base, when that's wider than the belly.**

    {"clays": [{"name": "G", "shrinkage": {"trimming_percent": 5, "fired_percent": 14}}],
     "forms": [{"name": "Jar", "kind": "jar", "clays": ["G"], "capacities_ml": [1000],
       "outline": [{"height": 0, "diameter": 70}, {"height": 50, "diameter": 140},
         {"height": 95, "diameter": 90}, {"height": 105, "diameter": 90},
         {"height": 116, "diameter": 148}],
       "lines": "straight", "wall_mm": 5, "glaze_mm": 0.8, "lid": {"flange_mm": 20}}]}

- Right: `Belly, outside  173  164  149`. That's the belly on this jar's own trimming template, and
  rule 4 in NOTES.md says that a card agrees with its template.
- Got: `Belly, outside  183  174  157`, the same as "Rim, outside", with exit 0 and no warning. Beside
  `Belly, inside  159  151  137`, that makes a fired wall of 10 mm, where 5 was asked for. A potter
  who sets calipers by the card throws the belly 10 mm too wide.
- A pedestal does it too. Make it a `cup` of 150 ml, with no `lid` or `lines`, `wall_mm` 4, `floor_mm`
  38, and marks (height, diameter) of (0, 100), (10, 30), (30, 30), (55, 80), (90, 70). The template's
  belly is 92, 88 and 79. The card has 116, 111 and 100, the same as "Base, outside".

**2. A stem or a pointed base is refused, for a false reason, though its floor is thick enough.**

    {"clays": [{"name": "G", "shrinkage": {"trimming_percent": 5, "fired_percent": 14}}],
     "forms": [{"name": "Stem cup", "kind": "cup", "clays": ["G"], "capacities_ml": [100],
       "outline": [{"height": 0, "diameter": 50}, {"height": 6, "diameter": 8},
         {"height": 35, "diameter": 8}, {"height": 50, "diameter": 60},
         {"height": 85, "diameter": 90}],
       "lines": "straight", "wall_mm": 5, "glaze_mm": 0.8, "floor_mm": 45}]}

- Right: a cup about 83 mm high and 87 mm wide. README.md says to raise `floor_mm` to a height at which
  there's room inside the wall and glaze. At that size the stem ends at 34 mm, and there's about 25 mm
  of room across the glazed floor. Worked out separately, the outline at 98% holds 102.6 ml. With the
  stem 14 wide in place of 8, which only changes solid clay below the floor, the program makes this cup.
- Got: exit 1, no cards, and "with this wall and glaze, the closest pot holds 391.428 ml, which isn't
  within 2%". A floor of 40 is refused too. One of 50 is made.
- A pointed base does it too. Take 150 ml, no `lines`, `floor_mm` 38, and marks of (0, 1), (15, 4),
  (30, 53), (80, 80). The floor is then where the cup is over 53 mm wide, but "the closest pot holds
  301626.369 ml".

### For the owner to decide
These are all stated in README.md or NOTES.md, and were seen.
- **A weight can be left with no waste.** The example's Gangjin cup at 78 ml is 100 g of clay, and 120 g
  with waste. In steps of 50 its card says 100 g, which leaves nothing for slurry or trimmings.
- **A weight isn't always the nearest step,** as the ticket asked. With `waste_percent` 0 and steps of
  10, every weight goes up: 361 g becomes 370. In steps of 100, the example's 137 g becomes 200.
- **A belly goes unmeasured under a wide mouth.** Make the last mark of the jar above (120, 150). Its
  card then has no belly rows, though the belly is half as wide again as the neck. No card gives a neck.
- **Flat dishes are called a nesting set when they all but touch.** A dish of (0, 60), (12, 200) with a
  1 mm foot, at 400 and 380 ml, keeps the 1 mm gap sideways, but its glazes are about 0.3 mm apart.
- **Glaze that stays on the rim can break the tolerance.** The example's 250 ml bowl then holds 256.4 ml.
- **Flat plates of one set differ in shape.** With (0, 150), (12, 220), the 130 ml plate is 200 mm wide
  and the 160 ml one is 222 mm, though both are 12 mm high.
