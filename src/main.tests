// These tests run the real main on a simulated machine.
import server/scenarios { CommandResult, check_all_or_nothing, read_file, run_command, write_file }
import ./command/checks { is_on_page, printed_with }
import ./command/studios { StudioFile }
import ./weighing { ScaleStep }

pub fn with_studio(file: StudioFile, scene: fn()) { with_studio_text(file.text(), scene) }

fn with_studio_text(text: Str, scene: fn()) {
  scenarios.run(main, autostart: false, files: [("studio.json", text)], scene)
}

const example: Str = embed "../examples/studio.json"

const one_cup = `
  {"clays": [
    {"name": "Gangjin", "shrinkage": {"trimming_percent": 5, "fired_percent": 20}}
  ], "forms": [
    {"name": "Cup", "kind": "cup", "clays": ["Gangjin"], "capacities_ml": [377.491],
     "outline": [{"height": 0, "diameter": 88}, {"height": 84, "diameter": 88}],
     "wall_mm": 4, "glaze_mm": 1, "foot_mm": 4}
  ]}
  `

fn one_jar() -> Text { one_cup.replace(`"cup"`, `"jar"`) }

fn with_setting(studio: Str, setting: Str) -> Text {
  studio.replace(`"forms"`, "{setting}, \"forms\"")
}

test "the studio's own waste and density reach the weights" with scenarios {
  // With no waste the jar is 493.9 g, and its lid is just over 150.
  with_studio_text(with_setting(one_jar(), `"waste_percent": 140`), () => {
    expect printed_with("Weigh") == ["Weigh out 1186 g of clay.", "Weigh out 361 g of clay."]
    expect is_on_page("out 1186 g") and is_on_page("out 361 g")

    lighter = one_jar().replace(`"shrinkage"`, `"wet_grams_per_ml": 1.52, "shrinkage"`)
    write_file("studio.json", with_setting(lighter, `"waste_percent": 0`))
    expect printed_with("Weigh") == ["Weigh out 396 g of clay.", "Weigh out 121 g of clay."]
  })
}

test "each form makes a set in each of its clays, from the largest piece down" with scenarios {
  with_studio_text(example, () => {
    titles = run_command("studio.json").stdout.lines().filter(line => line.starts_with("No. "))
    expect titles[..5] == [
      "No. 1: Tea cup (찻잔), 120 ml, in Gangjin",
      "No. 2: Tea cup (찻잔), 60 ml, in Gangjin",
      "No. 3: Tea cup (찻잔), 120 ml, in Icheon",
      "No. 4: Tea cup (찻잔), 60 ml, in Icheon",
      "No. 5: Temple bowl (발우), 900 ml, in Gangjin",
    ]
  })
}

// Returns what's said about nesting, once a part of the example has been replaced.
fn nesting_notes(original: Str, replacement: Str) -> List<Text> {
  described = studio.read(example.replace(original, replacement))
  report(plan(described), described.weighing())
    .lines()
    .filter(line => line.contains("nest"))
    .map(line => Text(line))
}

test "a set of several bowls is told whether it nests, and why not" {
  sizes = "[250, 500, 900]"
  expect nesting_notes(sizes, sizes)
    == ["A nesting set: the glazed bowls clear each other, and stack 78 mm high."]
  expect nesting_notes(sizes, "[250, 860, 900]")
    == ["These bowls don't nest: 66 mm above its base, No. 6 runs into No. 5."]
  expect nesting_notes(`"foot_mm": 5,`, `"foot_mm": 60,`)
    == ["These bowls don't nest: No. 6 goes less than halfway into No. 5."]
  expect nesting_notes(`"forms"`, `"nesting_gap_mm": 12, "forms"`)
    == ["These bowls don't nest: 56 mm above its base, No. 6 comes too close to No. 5."]
  expect nesting_notes(sizes, "[500]").is_empty()
}

test "a mistake in the file exits with 1, and says where it is" with scenarios {
  with_studio_text(one_cup.replace("20", "70"), () => {
    stderr = "wetsize: line 2: \"clays[0].shrinkage.fired_percent\": must be 0 to 50\n"
    expect run_command("studio.json") == CommandResult { exit_code: 1, stderr }
  })
}

test "a file that can't be read exits with 2" with scenarios {
  with_studio_text(one_cup, () => {
    expect run_command("x")
      == CommandResult { exit_code: 2, stderr: "wetsize: \"x\": no such file or folder\n" }
  })
}

test "--out saves a jar's cards and templates, with its name escaped" with scenarios {
  with_studio_text(one_cup.replace(`"cup"`, `"jar"`).replace("Cup", "<b>Jar & lid"), () => {
    expect run_command("studio.json --out page.html") == run_command("studio.json")

    page = read_file("page.html") else panic("it was saved")
    captions = page.split_text("<figcaption>").list()[1..].map(rest => rest.cut('<').0)
    expect captions == [
      "No. 1, wet inside",
      "No. 1, wet outside",
      "No. 1, trimming",
      "No. 1 lid, wet inside",
      "No. 1 lid, trimming",
    ]

    expect page.contains("<tr><td>Flange, at most</td><td>93</td><td>89</td><td>75</td></tr>")
    expect page.contains("&lt;b&gt;Jar &amp; lid") and not page.contains("<b>")
  })
}

test "the page says whether a set nests" with scenarios {
  with_studio_text(one_cup.replace(`"cup"`, `"bowl"`).replace("377.491", "380, 370"), () => {
    expect run_command("studio.json -o page.html").exit_code == 0
    expect read_file("page.html") is some(page)
      and page.contains("goes less than halfway into No. 1")
  })
}

test "--out never replaces the studio's file" with scenarios {
  with_studio_text(one_cup, () => {
    expect run_command("studio.json --out ./studio.json")
      == CommandResult { exit_code: 2, stderr: "wetsize: --out names the studio's own file\n" }
    expect read_file("studio.json") == one_cup
  })
}

test "whatever fails, the page is the old one or the new one" with scenarios {
  with_studio_text(one_cup, () => {
    write_file("page.html", "old")
    check_all_or_nothing("studio.json --out page.html")
  })
}

// A studio with one clay, and these forms.
fn gangjin_studio(forms: [Str]) -> Text {
  clay = `{"name": "Gangjin", "shrinkage": {"trimming_percent": 5, "fired_percent": 14}}`
  "\{\"clays\": [{clay}], \"forms\": [{forms.join(", ")}]}"
}

const flat_lipped_dish = `
  {"name": "Dish", "kind": "bowl", "clays": ["Gangjin"], "capacities_ml": [120, 250],
   "outline": [{"height": 0, "diameter": 70}, {"height": 10, "diameter": 110},
               {"height": 28, "diameter": 140}, {"height": 30, "diameter": 200}],
   "wall_mm": 4, "glaze_mm": 0.8, "foot_mm": 5, "lines": "straight"}
  `

const flared_jar = `
  {"name": "Jar", "kind": "jar", "clays": ["Gangjin"], "capacities_ml": [1500, 4000],
   "outline": [{"height": 0, "diameter": 80}, {"height": 45, "diameter": 132},
               {"height": 95, "diameter": 160}, {"height": 126, "diameter": 128},
               {"height": 138, "diameter": 84}, {"height": 144, "diameter": 84},
               {"height": 154, "diameter": 110}],
   "wall_mm": 5, "glaze_mm": 0.8, "foot_mm": 5}
  `

const temple_bowls = `
  {"clays": [
    {"name": "Gangjin", "shrinkage": {"trimming_percent": 5.5, "fired_percent": 14},
     "height_shrinkage": {"trimming_percent": 6, "fired_percent": 15.5}},
    {"name": "Icheon", "shrinkage": {"trimming_percent": 4.5, "fired_percent": 12},
     "wet_grams_per_ml": 1.85}
  ], "forms": [
    {"name": "Temple bowl", "kind": "bowl", "clays": CLAYS, "capacities_ml": CAPACITIES,
     "outline": [{"height": 0, "diameter": 60}, {"height": 10, "diameter": 104},
                 {"height": 35, "diameter": 142}, {"height": 70, "diameter": 160}],
     "wall_mm": 4, "floor_mm": 5, "foot_mm": 5, "glaze_mm": 0.8, "nest": NEST}
  ]}
  `

const gangjin = `["Gangjin"]`
const both_clays = `["Gangjin", "Icheon"]`

fn temple_studio(clays: Str, capacities: Str, nest: Str) -> Text {
  temple_bowls.replace("CLAYS", clays).replace("CAPACITIES", capacities).replace("NEST", nest)
}

// Checks that a studio is refused with this message, and that nothing is printed or saved.
fn check_refused(studio: Str, message: Str) {
  with_studio_text(studio, () => {
    expect run_command("studio.json --out page.html")
      == CommandResult { exit_code: 1, stderr: "wetsize: {message}\n" }
    expect read_file("page.html") is none
  })
}

test "a listed capacity of more than 1,000 steps is refused" with scenarios {
  check_refused(
    temple_studio(gangjin, "[12000]", `{"inside": 2}`),
    "Temple bowl: 12000 ml is more than 1,000 steps of 10 ml: raise step_ml",
  )
}

test "listed bowls are refused in the first clay in which they don't nest" with scenarios {
  check_refused(
    temple_studio(both_clays, "[900, 710]", `{"inside": 1}`),
    "Temple bowl in Icheon: the listed bowls don't fit together: 66 mm above its base, the 710 ml bowl comes too close to the 900 ml bowl",
  )
}

test "listed bowls are refused if one is perched on another" with scenarios {
  check_refused(
    temple_studio(both_clays, "[500, 900]", `{"inside": 1}`)
      .replace(`"foot_mm": 5`, `"foot_mm": 60`),
    "Temple bowl in Gangjin: the listed bowls don't fit together: the 500 ml bowl goes less than halfway into the 900 ml bowl",
  )
}

test "listed bowls are refused for a rim that's too high" with scenarios {
  // By hand: the 710 ml bowl stands 10.8 mm up, and is 6 mm less deep when wet, or 5.07 when fired.
  check_refused(
    temple_studio(gangjin, "[280, 900, 710]", `{"outside": 1, "above_rim_mm": 5}`),
    "Temple bowl in Gangjin: the listed bowls don't fit together: the rim of the 710 ml bowl stands 5.73 mm above that of the 900 ml bowl, and above_rim_mm is 5",
  )
}

test "a form is refused if too few bowls are found" with scenarios {
  check_refused(
    temple_studio(gangjin, "[900]", `{"inside": 12}`),
    "Temple bowl: found only 9 of 12 inside: 710, 540, 400, 290, 200, 130, 80, 40, 20 ml",
  )
}

// Checks the two lines under each set's title, in the terminal and on the page. Without the second,
// both have to be just what they are when the found bowls are listed and there's no `nest`.
fn check_found(clays: Str, nest: Str, stack_mm: Int, found: Str) {
  verdict = "A nesting set: the glazed bowls clear each other, and stack {stack_mm} mm high."
  line = "Found to nest: {found} ml."
  with_studio_text(temple_studio(clays, "[900]", nest), () => {
    write_file("by_hand.json", temple_studio(clays, "[900, {found}]", "null"))
    cards = run_command("by_hand.json --out by_hand.html").stdout
    page = read_file("by_hand.html") else panic("it was saved")
    expect cards.count(verdict) == cards.count("== Temple") and cards.contains(verdict)

    expect run_command("studio.json --out page.html")
      == CommandResult { stdout: cards.replace(verdict, "{verdict}\n{line}") }
    expect read_file("page.html") == page.replace(verdict, "{verdict}</p><p>{line}")
  })
}

test "found bowls are named, and are just as if they'd been listed" with scenarios {
  check_found(gangjin, `{"inside": 3}`, 94, "710, 540, 400")
}

test "each of a form's clays has the same found bowls" with scenarios {
  check_found(both_clays, `{"inside": 3}`, 93, "700, 520, 380")
}

test "bowls are found to the milliliter" with scenarios {
  check_found(`["Icheon"]`, `{"inside": 1, "step_ml": 1}`, 83, "701")
}

test "a set is found to go under one flat lid" with scenarios {
  check_found(gangjin, `{"inside": 3, "above_rim_mm": 0}`, 78, "540, 280, 120")
}

const tea_cup = `
  {"name": "Tea cup", "kind": "cup", "clays": ["Gangjin"], "capacities_ml": [120],
   "outline": [{"height": 0, "diameter": 34}, {"height": 8, "diameter": 56},
               {"height": 26, "diameter": 69}, {"height": 42, "diameter": 72},
               {"height": 50, "diameter": 77}],
   "wall_mm": 3, "floor_mm": 4, "foot_mm": 5, "glaze_mm": 0.7, "headroom_mm": 5}
  `

const found_cards = """
  == Temple bowl in Gangjin ==
  A nesting set: the glazed bowls clear each other, and stack 93 mm high.
  Found to nest: 850, 675, 375 ml.

  No. 1: Temple bowl, 850 ml, in Gangjin
    Weigh out 609 g of clay.
    Fired and glazed, it holds 850 ml to the brim.
    Millimeters           Wet  Trimming  Fired
    Gauge: mouth, inside  178       168    153
    Gauge: depth, inside   77        72     65
    Rim, outside          187       177    161
    Whole height           89        84     75
    Wall                    5         4      4
    Floor                   6         6      5
    Floor and foot         12        11     10
    Foot, height            6         6      5
    Foot, outside          70        66     60
    Foot, inside           61        58     52

  No. 2: Temple bowl, 675 ml, in Gangjin
    Weigh out 526 g of clay.
    Fired and glazed, it holds 675 ml to the brim.
    Millimeters           Wet  Trimming  Fired
    Gauge: mouth, inside  164       155    141
    Gauge: depth, inside   72        68     61
    Rim, outside          173       164    149
    Whole height           84        79     71
    Wall                    5         4      4
    Floor                   6         6      5
    Floor and foot         12        11     10
    Foot, height            6         6      5
    Foot, outside          65        62     56
    Foot, inside           56        53     48

  No. 3: Temple bowl, 510 ml, in Gangjin
    Weigh out 441 g of clay.
    Fired and glazed, it holds 510 ml to the brim.
    Millimeters           Wet  Trimming  Fired
    Gauge: mouth, inside  150       142    129
    Gauge: depth, inside   65        61     55
    Rim, outside          159       151    137
    Whole height           77        72     65
    Wall                    5         4      4
    Floor                   6         6      5
    Floor and foot         12        11     10
    Foot, height            6         6      5
    Foot, outside          60        57     52
    Foot, inside           51        48     44

  No. 4: Temple bowl, 375 ml, in Gangjin
    Weigh out 364 g of clay.
    Fired and glazed, it holds 375 ml to the brim.
    Millimeters           Wet  Trimming  Fired
    Gauge: mouth, inside  135       128    116
    Gauge: depth, inside   59        55     50
    Rim, outside          144       136    124
    Whole height           71        67     60
    Wall                    5         4      4
    Floor                   6         6      5
    Floor and foot         12        11     10
    Foot, height            6         6      5
    Foot, outside          55        52     47
    Foot, inside           46        43     39

  == Tea cup in Gangjin ==

  No. 5: Tea cup, 120 ml, in Gangjin
    Weigh out 154 g of clay.
    Fired and glazed, it holds 120 ml with its headroom.
    Millimeters           Wet  Trimming  Fired
    Gauge: mouth, inside   85        80     73
    Gauge: depth, inside   56        53     47
    Rim, outside           92        87     79
    Whole height           67        63     56
    Wall                    3         3      3
    Floor                   5         4      4
    Floor and foot         11        10      9
    Foot, height            6         6      5
    Foot, outside          41        38     35
    Foot, inside           34        32     29

  """

test "found bowls are numbered with the listed ones, and the next form follows on" with scenarios {
  bowls = temple_studio(gangjin, "[510]", `{"inside": 1, "outside": 2, "step_ml": 25}`)
  with_studio_text(bowls.replace("25}}", "25}}, {tea_cup}"), () => {
    expect run_command("studio.json --out page.html") == CommandResult { stdout: found_cards }
    expect is_on_page("93 mm high.</p><p>Found to nest: 850, 675, 375 ml.</p>\n")
    expect is_on_page("<h2>Tea cup in Gangjin</h2>\n")
  })
}

// A studio with the example's two clays, and this form.
fn two_clay_studio(form: Str) -> Text { "{temple_bowls.cut_text(`"forms"`).0}\"forms\": [{form}]}" }

fn tea_cups(clays: Str, capacities: Str) -> Text {
  two_clay_studio(tea_cup.replace(gangjin, clays).replace("[120]", capacities))
}

// Returns cards, printed or on the page, with these weights in place of their own.
fn with_weights(cards: Str, weights: [Int]) -> Text {
  parts = cards.split_text("Weigh out ").list()
  expect parts.size == weights.size + 1

  var text = Text(parts[0])
  for at, grams in weights {
    rest = parts[at + 1].cut_text(" g of clay.").1 else panic("a weight is in grams")
    text.add("Weigh out {grams} g of clay.{rest}")
  }

  text
}

// Checks the weights that a step gives, in the terminal and on the page. All else has to be just
// what it is without the step.
fn check_weights(studio: Str, step: Int, weights: [Int]) {
  with_studio_text(with_setting(studio, "\"scale_step_g\": {step}"), () => {
    write_file("plain.json", studio)
    cards = run_command("plain.json --out plain.html").stdout
    page = read_file("plain.html") else panic("it was saved")

    expect run_command("studio.json --out page.html")
      == CommandResult { stdout: with_weights(cards, weights) }
    expect read_file("page.html") == with_weights(page, weights)
  })
}

test "cups are weighed to the nearest step of the scale" with scenarios {
  check_weights(tea_cups(both_clays, "[60, 120]"), 10, [150, 100, 140, 90])
}

const honey_jars = `
  {"name": "Honey jar", "kind": "jar", "clays": ["Icheon"], "capacities_ml": [500, 4000],
   "outline": [{"height": 0, "diameter": 80}, {"height": 45, "diameter": 132},
               {"height": 95, "diameter": 160}, {"height": 128, "diameter": 128},
               {"height": 138, "diameter": 90}, {"height": 152, "diameter": 88}],
   "wall_mm": 5, "floor_mm": 6, "foot_mm": 6, "glaze_mm": 0.8}
  `

test "a jar and its lid are each weighed in steps by themselves" with scenarios {
  check_weights(two_clay_studio(honey_jars), 10, [2270, 250, 610, 100])
}

test "found bowls are weighed in steps, as listed ones are" with scenarios {
  check_weights(temple_studio(gangjin, "[900]", `{"inside": 3}`), 50, [650, 550, 450, 400])
}

test "the waste is added before a weight goes to its step" with scenarios {
  check_weights(with_setting(tea_cups(gangjin, "[60, 120]"), `"waste_percent": 10`), 2, [142, 96])
}

test "a step of 1 changes no weight" with scenarios {
  check_weights(tea_cups(`["Icheon"]`, "[120]"), 1, [137])
}

const basin = `
  {"name": "Basin", "kind": "bowl", "clays": ["Gangjin"], "capacities_ml": [20000],
   "outline": [{"height": 0, "diameter": 60}, {"height": 10, "diameter": 104},
               {"height": 35, "diameter": 142}, {"height": 70, "diameter": 160}],
   "wall_mm": 9, "floor_mm": 12, "foot_mm": 12, "glaze_mm": 0.8}
  `

test "a basin is weighed in whole kilograms" with scenarios {
  check_weights(two_clay_studio(basin), 1000, [11_000])
}

test "a coarse step never leaves a cup short of clay" with scenarios {
  // These are 154, 103, 137 and 92 g with their waste, and 128, 86, 114 and 77 g without it.
  check_weights(tea_cups(both_clays, "[60, 120]"), 100, [200, 100, 200, 100])
}

test "a lid that's under half a step still gets clay" with scenarios {
  // With their waste, the jars are 2,269 and 611 g, and the lids 253 and 95. The larger jar is
  // 1,891 g without it, so it can be rounded down.
  check_weights(two_clay_studio(honey_jars), 1000, [2000, 1000, 1000, 1000])
}

test "with no waste to use up, no weight is rounded down" with scenarios {
  // By hand, the jar is 493.9 g, and its lid is just over 150.
  check_weights(with_setting(one_jar(), `"waste_percent": 0`), 10, [500, 160])
}

test "a scale's step that isn't a whole number from 1 to 1,000 is refused" with scenarios {
  (step, reason) = each(("0", "must be 1 to 1000"), ("2.5", "must be a whole number"))
  check_refused(
    with_setting(tea_cups(`["Icheon"]`, "[120]"), "\"scale_step_g\": {step}"),
    "line 6: \"scale_step_g\": {reason}",
  )
}

// Returns the text around each weight's figure.
fn around_weights(cards: Str) -> List<Text> {
  cards.split_text("Weigh out ").map(part => Text(part.cut_text(" g of clay.").1 else part))
}

test "any step changes only the weights, whatever the warnings and verdicts" (
  step: ScaleStep,
  waste: studio.Waste,
) {
  set_time_limit(120s)
  plain = studio.read(gangjin_studio([flat_lipped_dish, flared_jar.replace("1500, 4000", "4000")]))
  stepped = studio.Studio { ..plain, scale_step_g: step, waste_percent: waste }
  cards = report(plan(stepped), stepped.weighing())
  expect cards.contains("Thin lip") and cards.contains("Loose lid") and cards.contains(" nest")
  expect around_weights(cards) == around_weights(report(plan(plain), plain.weighing()))
}

// Checks all that's printed for one form, and that the page has each of those rows too.
fn check_cards(form: Str, cards: Str) {
  with_studio_text(gangjin_studio([form]), () => {
    expect run_command("studio.json --out page.html") == CommandResult { stdout: cards }
    for line in cards.lines() {
      words = line.words().list()
      if words.size < 4 or words[words.size - 1].to_int() is none { continue }
      (label, figures) = (words[..words.size - 3].join(" "), words[words.size - 3..])
      expect is_on_page("<tr><td>{label}</td><td>{figures.join("</td><td>")}</td></tr>")
    }
  })
}

const well_bowl = `
  {"name": "Bowl", "kind": "bowl", "clays": ["Gangjin"], "capacities_ml": [430],
   "outline": [{"height": 0, "diameter": 53}, {"height": 16, "diameter": 53},
               {"height": 60, "diameter": 169}],
   "lines": "straight", "wall_mm": 4, "glaze_mm": 0.8, "foot_mm": 20,
   "nest": {"inside": 1, "step_ml": 5, "above_rim_mm": 20}}
  `

const well_bowl_cards = """
  == Bowl in Gangjin ==
  A nesting set: the glazed bowls clear each other, and stack 98 mm high.
  Found to nest: 225 ml.

  No. 1: Bowl, 430 ml, in Gangjin
    Weigh out 617 g of clay.
    Fired and glazed, it holds 430 ml to the brim.
    Millimeters           Wet  Trimming  Fired
    Gauge: mouth, inside  191       181    164
    Gauge: depth, inside   68        65     58
    Rim, outside          206       196    178
    Whole height           96        91     82
    Wall                    5         4      4
    Floor                   5         4      4
    Floor and foot         28        27     24
    Foot, height           23        22     20
    Foot, outside          65        62     56
    Foot, inside           56        53     48

  No. 2: Bowl, 225 ml, in Gangjin
    Weigh out 405 g of clay.
    Fired and glazed, it holds 225 ml to the brim.
    Millimeters           Wet  Trimming  Fired
    Gauge: mouth, inside  154       146    132
    Gauge: depth, inside   56        53     48
    Rim, outside          169       161    146
    Whole height           84        80     72
    Wall                    5         4      4
    Floor                   5         4      4
    Floor and foot         28        27     24
    Foot, height           23        22     20
    Foot, outside          52        50     45
    Foot, inside           43        41     37

  """

test "a bowl is passed over if its foot wedges and lifts its rim too high" with scenarios {
  check_cards(well_bowl, well_bowl_cards)
}

test "listed bowls are judged by where a wedged foot stops" with scenarios {
  // The 235 ml bowl's foot is 0.013 mm too wide for the well, and stops 12 mm above the floor.
  listed = well_bowl.replace("[430]", "[430, 235]")
  with_studio_text(gangjin_studio([listed]), () => {
    expect run_command("studio.json").stderr.contains("the rim of the 235 ml bowl stands 26.6")

    write_file("studio.json", gangjin_studio([listed.cut_text(`"nest"`).0 + `"nest": null}`]))
    verdict = "A nesting set: the glazed bowls clear each other, and stack 110 mm high."
    expect printed_with("nest") == [verdict] and is_on_page(verdict)
  })
}
