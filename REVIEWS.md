# Reviews
Each review describes the commit that it names. The four bugs below have since been mended, and so have
the points on a neck's width and a pedestal's foot. The owner has let the other points stand.

## 2027-01-09, of 58e3c64
Two bugs. The program wasn't changed.

**Tried**
- 3,000 drawn studios, half of them with extreme figures: no panic, and no negative figure.
- 600 drawn jars and `nest` sets, with the 485 that were made measured on the saved page. Capacities,
  walls, weights in steps, nesting gaps and limits on rims were all right.
- Stems, pointed bases, pedestals, flared rims, tall lids and flat plates, by hand.
- Wrong values of `scale_step_g`. Names with markup, a card's own words or decomposed Hangul.
- Files that were empty, cut short, doubled, not UTF-8, or with a BOM or CR LF. `--out` as a link or a
  hard link to the studio's file, a folder or a dangling link. Pipes, and a full disk for the cards.
- Searches in steps of 1 ml: 2 to 3 s for five marks, and up to 47 s for a traced outline of 3,000.
- Not tried: the page in a browser or on a printer.

### Bugs
**1. "Belly, outside" gives the rim or the base, when that's wider than the belly.**

    {"clays": [{"name": "G", "shrinkage": {"trimming_percent": 5, "fired_percent": 14}}],
     "forms": [{"name": "Jar", "kind": "jar", "clays": ["G"], "capacities_ml": [1000],
       "outline": [{"height": 0, "diameter": 70}, {"height": 50, "diameter": 140},
         {"height": 95, "diameter": 90}, {"height": 105, "diameter": 90},
         {"height": 116, "diameter": 148}],
       "lines": "straight", "wall_mm": 5, "glaze_mm": 0.8, "lid": {"flange_mm": 20}}]}

- Right: `Belly, outside  173  164  149`. That's the belly on this jar's own trimming template, and
  rule 4 in NOTES.md says that a card agrees with its template.
- Got: `Belly, outside  183  174  157`, the same as "Rim, outside", with exit 0 and no warning. Beside
  `Belly, inside  159  151  137`, that makes a fired wall of 10 mm, where 5 was asked for. A potter
  who sets calipers by the card throws the belly 10 mm too wide.
- A pedestal does it too. Make it a `cup` of 150 ml, with no `lid` or `lines`, `wall_mm` 4, `floor_mm`
  38, and marks (height, diameter) of (0, 100), (10, 30), (30, 30), (55, 80), (90, 70). The template's
  belly is 92, 88 and 79. The card has 116, 111 and 100, the same as "Base, outside".

**2. A stem or a pointed base is refused, for a false reason, though its floor is thick enough.**

    {"clays": [{"name": "G", "shrinkage": {"trimming_percent": 5, "fired_percent": 14}}],
     "forms": [{"name": "Stem cup", "kind": "cup", "clays": ["G"], "capacities_ml": [100],
       "outline": [{"height": 0, "diameter": 50}, {"height": 6, "diameter": 8},
         {"height": 35, "diameter": 8}, {"height": 50, "diameter": 60},
         {"height": 85, "diameter": 90}],
       "lines": "straight", "wall_mm": 5, "glaze_mm": 0.8, "floor_mm": 45}]}

- Right: a cup about 83 mm high and 87 mm wide. README.md says to raise `floor_mm` to a height at which
  there's room inside the wall and glaze. At that size the stem ends at 34 mm, and there's about 25 mm
  of room across the glazed floor. Worked out separately, the outline at 98% holds 102.6 ml. With the
  stem 14 wide in place of 8, which only changes solid clay below the floor, the program makes this cup.
- Got: exit 1, no cards, and "with this wall and glaze, the closest pot holds 391.428 ml, which isn't
  within 2%". A floor of 40 is refused too. One of 50 is made.
- A pointed base does it too. Take 150 ml, no `lines`, `floor_mm` 38, and marks of (0, 1), (15, 4),
  (30, 53), (80, 80). The floor is then where the cup is over 53 mm wide, but "the closest pot holds
  301626.369 ml".

### For the owner to decide
These are all stated in README.md or NOTES.md, and were seen.
- **A weight can be left with no waste.** The example's Gangjin cup at 78 ml is 100 g of clay, and 120 g
  with waste. In steps of 50 its card says 100 g, which leaves nothing for slurry or trimmings.
- **A weight isn't always the nearest step,** as the ticket asked. With `waste_percent` 0 and steps of
  10, every weight goes up: 361 g becomes 370. In steps of 100, the example's 137 g becomes 200.
- **A belly goes unmeasured under a wide mouth.** Make the last mark of the jar above (120, 150). Its
  card then has no belly rows, though the belly is half as wide again as the neck. No card gives a neck.
- **Flat dishes are called a nesting set when they all but touch.** A dish of (0, 60), (12, 200) with a
  1 mm foot, at 400 and 380 ml, keeps the 1 mm gap sideways, but its glazes are about 0.3 mm apart.
- **Glaze that stays on the rim can break the tolerance.** The example's 250 ml bowl then holds 256.4 ml.
- **Flat plates of one set differ in shape.** With (0, 150), (12, 220), the 130 ml plate is 200 mm wide
  and the 160 ml one is 222 mm, though both are 12 mm high.

## 2027-01-09, of 5826e7c
Two more bugs, both rare. The program wasn't changed, so the two above are still there.

**Tried**
- 18 Korean and everyday forms, such as a maebyeong, a moon jar, a gourd and a dished mouth, from 10 ml
  to 30 liters, looking at what's refused and why. Sweeps of capacity around where a base or neck closes.
- 2,500 drawn pots and lids, with headroom, thin floors and unequal shrinkage. The 2,188 that were made
  were measured on the saved page: capacities were right to about 0.01%, and no wall was 0.15 mm too thin.
- 400 `nest` sets with ledges, waists and inturned rims, and 6,800 with an upright base on a tall foot.
  Of the first, the 294 that were made kept their gaps. The second kind gave bug 1.
- JSON with repeated fields, exponents, quoted numbers, nulls and odd spaces in names. `-`, an empty
  `--out`, and `--out` as the cards' own output. The same outline in other units gives the same page.
- Sets of 25 bowls, six clays, 1,200 jars and searches that fail: 16 s at most.
- Not tried: the page in a browser or on a printer, since this machine has neither.

### Bugs
**1. A found bowl's foot can wedge above the floor, so its rim is well over `above_rim_mm`.**

    {"clays": [{"name": "G", "shrinkage": {"trimming_percent": 5, "fired_percent": 14}}],
     "forms": [{"name": "Bowl", "kind": "bowl", "clays": ["G"], "capacities_ml": [430],
       "outline": [{"height": 0, "diameter": 53}, {"height": 16, "diameter": 53},
         {"height": 60, "diameter": 169}],
       "lines": "straight", "wall_mm": 4, "glaze_mm": 0.8, "foot_mm": 20,
       "nest": {"inside": 1, "step_ml": 5, "above_rim_mm": 20}}]}

- Right: 235 ml is passed over. Shrunk from the saved templates, its foot is 46.212 mm wide, and the
  glazed well of the 430 ml bowl narrows to 46.199 mm. So it stops 12 mm above the floor, with its rim
  26.6 mm above the other's, and the stack is 110 mm high. Rule 9 in NOTES.md allows 20 mm, and
  README.md says only that a real rim may be "slightly higher". 225 ml does fit: its rim is 14.5 mm above.
- Got: exit 0, "A nesting set: the glazed bowls clear each other, and stack 98 mm high" and "Found to
  nest: 235 ml".
- It takes a tall foot and a nearly upright base. Of 3,896 such sets with limits from 5 to 20 mm, 9 were
  over by more than 1 mm. With a limit of 0, none of 2,000 was. The ticket measured rims "where the
  verdict on nesting has" each bowl, but here the verdict has it where it can't go.

**2. A narrow-necked pot is refused with a "closest pot" that isn't the closest.**

    {"clays": [{"name": "G", "shrinkage": {"trimming_percent": 5, "fired_percent": 14}}],
     "forms": [{"name": "Oil bottle", "kind": "cup", "clays": ["G"], "capacities_ml": [45.5],
       "outline": [{"height": 0, "diameter": 80}, {"height": 60, "diameter": 150},
         {"height": 140, "diameter": 90}, {"height": 220, "diameter": 30},
         {"height": 280, "diameter": 28}, {"height": 300, "diameter": 55}],
       "wall_mm": 4, "glaze_mm": 0.8}]}

- Right: a pot, or else a refusal that names the neck, since README.md promises a true reason. Asked for
  46 ml, the program makes this form, and that pot is within 1.1% of 45.5 ml. It makes 40 to 43 ml too.
- Got: exit 1, and "the closest pot holds 48.433 ml, which isn't within 2%". 44 and 45 ml are refused in
  the same words. I only saw this where the glazed neck is under 1 mm wide, so it matters least.

### For the owner to decide
These follow the rules in NOTES.md, and were seen.
- **A neck counts as open however narrow it is.** The bottle above is made at 40 ml, and "holds 40.3 ml",
  through a glazed neck of about 0.001 mm. At 60 ml the neck is 0.9 mm. The card has no warning, and its
  only opening is a mouth of 8 or 9 mm. Should a neck have a least width, as a lid's bore does?
- **A nested foot gets no gap at all.** In bug 1, a foot that was 0.02 mm narrower would truly reach the
  floor, but no potter could make it do so. Should a foot keep the nesting gap from an upright wall?
- **Hollowing a foot by its card can all but cut it off a pedestal.** Take a 400 ml bowl in the clay
  above, with `straight` marks of (0, 90), (5, 36), (20, 36), (45, 120), (70, 150), `wall_mm` 4,
  `glaze_mm` 0.8, `floor_mm` 25 and `foot_mm` 5. Trimmed to "Foot, inside" and "Foot, height", its ring
  hangs by 0.7 mm of clay, with no warning.
