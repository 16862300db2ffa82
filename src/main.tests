// These tests run the real main on a simulated machine.
import server/scenarios { CommandResult, check_all_or_nothing, read_file, run_command, write_file }
import ./command/checks { is_on_page, printed_with }
import ./command/studios { StudioFile }
import ./weighing { ScaleStep }

pub fn with_studio(file: StudioFile, scene: fn()) { with_studio_text(file.text(), scene) }

fn with_studio_text(text: Str, scene: fn()) {
  scenarios.run(main, autostart: false, files: [("studio.json", text)], scene)
}

const example: Str = embed "../examples/studio.json"

const one_cup = `
  {"clays": [
    {"name": "Gangjin", "shrinkage": {"trimming_percent": 5, "fired_percent": 20}}
  ], "forms": [
    {"name": "Cup", "kind": "cup", "clays": ["Gangjin"], "capacities_ml": [377.491],
     "outline": [{"height": 0, "diameter": 88}, {"height": 84, "diameter": 88}],
     "wall_mm": 4, "glaze_mm": 1, "foot_mm": 4}
  ]}
  `

fn one_jar() -> Text { one_cup.replace(`"cup"`, `"jar"`) }

fn with_setting(studio: Str, setting: Str) -> Text {
  studio.replace(`"forms"`, "{setting}, \"forms\"")
}

test "the studio's own waste and density reach the weights" with scenarios {
  // With no waste the jar is 493.9 g, and its lid is just over 150.
  with_studio_text(with_setting(one_jar(), `"waste_percent": 140`), () => {
    expect printed_with("Weigh") == ["Weigh out 1186 g of clay.", "Weigh out 361 g of clay."]
    expect is_on_page("out 1186 g") and is_on_page("out 361 g")

    lighter = one_jar().replace(`"shrinkage"`, `"wet_grams_per_ml": 1.52, "shrinkage"`)
    write_file("studio.json", with_setting(lighter, `"waste_percent": 0`))
    expect printed_with("Weigh") == ["Weigh out 396 g of clay.", "Weigh out 121 g of clay."]
  })
}

test "each form makes a set in each of its clays, from the largest piece down" with scenarios {
  with_studio_text(example, () => {
    titles = run_command("studio.json").stdout.lines().filter(line => line.starts_with("No. "))
    expect titles[..5] == [
      "No. 1: Tea cup (찻잔), 120 ml, in Gangjin",
      "No. 2: Tea cup (찻잔), 60 ml, in Gangjin",
      "No. 3: Tea cup (찻잔), 120 ml, in Icheon",
      "No. 4: Tea cup (찻잔), 60 ml, in Icheon",
      "No. 5: Temple bowl (발우), 900 ml, in Gangjin",
    ]
  })
}

test "a mistake in the file exits with 1, and says where it is" with scenarios {
  with_studio_text(one_cup.replace("20", "70"), () => {
    stderr = "wetsize: line 2: \"clays[0].shrinkage.fired_percent\": must be 0 to 50\n"
    expect run_command("studio.json") == CommandResult { exit_code: 1, stderr }
  })
}

test "a file that can't be read exits with 2" with scenarios {
  with_studio_text(one_cup, () => {
    expect run_command("x")
      == CommandResult { exit_code: 2, stderr: "wetsize: \"x\": no such file or folder\n" }
  })
}

test "--out saves a jar's cards and templates, with its name escaped" with scenarios {
  with_studio_text(one_cup.replace(`"cup"`, `"jar"`).replace("Cup", "<b>Jar & lid"), () => {
    expect run_command("studio.json --out page.html") == run_command("studio.json")

    page = read_file("page.html") else panic("it was saved")
    captions = page.split_text("<figcaption>").list()[1..].map(rest => rest.cut('<').0)
    expect captions == [
      "No. 1, wet inside",
      "No. 1, wet outside",
      "No. 1, trimming",
      "No. 1 lid, wet inside",
      "No. 1 lid, trimming",
    ]

    expect page.contains("<tr><td>Flange, at most</td><td>93</td><td>89</td><td>75</td></tr>")
    expect page.contains("&lt;b&gt;Jar &amp; lid") and not page.contains("<b>")
  })
}

test "--out never replaces the studio's file" with scenarios {
  with_studio_text(one_cup, () => {
    expect run_command("studio.json --out ./studio.json")
      == CommandResult { exit_code: 2, stderr: "wetsize: --out names the studio's own file\n" }
    expect read_file("studio.json") == one_cup
  })
}

test "whatever fails, the page is the old one or the new one" with scenarios {
  with_studio_text(one_cup, () => {
    write_file("page.html", "old")
    check_all_or_nothing("studio.json --out page.html")
  })
}

// A studio with one clay, and these forms.
fn gangjin_studio(forms: [Str]) -> Text {
  clay = `{"name": "Gangjin", "shrinkage": {"trimming_percent": 5, "fired_percent": 14}}`
  "\{\"clays\": [{clay}], \"forms\": [{forms.join(", ")}]}"
}

const flat_lipped_dish = `
  {"name": "Dish", "kind": "bowl", "clays": ["Gangjin"], "capacities_ml": [120, 250],
   "outline": [{"height": 0, "diameter": 70}, {"height": 10, "diameter": 110},
               {"height": 28, "diameter": 140}, {"height": 30, "diameter": 200}],
   "wall_mm": 4, "glaze_mm": 0.8, "foot_mm": 5, "lines": "straight"}
  `

const flared_jar = `
  {"name": "Jar", "kind": "jar", "clays": ["Gangjin"], "capacities_ml": [1500, 4000],
   "outline": [{"height": 0, "diameter": 80}, {"height": 45, "diameter": 132},
               {"height": 95, "diameter": 160}, {"height": 126, "diameter": 128},
               {"height": 138, "diameter": 84}, {"height": 144, "diameter": 84},
               {"height": 154, "diameter": 110}],
   "wall_mm": 5, "glaze_mm": 0.8, "foot_mm": 5}
  `

const temple_bowls = `
  {"clays": [
    {"name": "Gangjin", "shrinkage": {"trimming_percent": 5.5, "fired_percent": 14},
     "height_shrinkage": {"trimming_percent": 6, "fired_percent": 15.5}},
    {"name": "Icheon", "shrinkage": {"trimming_percent": 4.5, "fired_percent": 12},
     "wet_grams_per_ml": 1.85}
  ], "forms": [
    {"name": "Temple bowl", "kind": "bowl", "clays": CLAYS, "capacities_ml": CAPACITIES,
     "outline": [{"height": 0, "diameter": 60}, {"height": 10, "diameter": 104},
                 {"height": 35, "diameter": 142}, {"height": 70, "diameter": 160}],
     "wall_mm": 4, "floor_mm": 5, "foot_mm": 5, "glaze_mm": 0.8, "nest": NEST}
  ]}
  `

const gangjin = `["Gangjin"]`
const both_clays = `["Gangjin", "Icheon"]`

fn temple_studio(clays: Str, capacities: Str, nest: Str) -> Text {
  temple_bowls.replace("CLAYS", clays).replace("CAPACITIES", capacities).replace("NEST", nest)
}

// Checks that a studio is refused with this message, and that nothing is printed or saved.
fn check_refused(studio: Str, message: Str) {
  with_studio_text(studio, () => {
    expect run_command("studio.json --out page.html")
      == CommandResult { exit_code: 1, stderr: "wetsize: {message}\n" }
    expect read_file("page.html") is none
  })
}

const tea_cup = `
  {"name": "Tea cup", "kind": "cup", "clays": ["Gangjin"], "capacities_ml": [120],
   "outline": [{"height": 0, "diameter": 34}, {"height": 8, "diameter": 56},
               {"height": 26, "diameter": 69}, {"height": 42, "diameter": 72},
               {"height": 50, "diameter": 77}],
   "wall_mm": 3, "floor_mm": 4, "foot_mm": 5, "glaze_mm": 0.7, "headroom_mm": 5}
  `

// A studio with the example's two clays, and this form.
fn two_clay_studio(form: Str) -> Text { "{temple_bowls.cut_text(`"forms"`).0}\"forms\": [{form}]}" }

fn tea_cups(clays: Str, capacities: Str) -> Text {
  two_clay_studio(tea_cup.replace(gangjin, clays).replace("[120]", capacities))
}

// Returns cards, printed or on the page, with these weights in place of their own.
fn with_weights(cards: Str, weights: [Int]) -> Text {
  parts = cards.split_text("Weigh out ").list()
  expect parts.size == weights.size + 1

  var text = Text(parts[0])
  for at, grams in weights {
    rest = parts[at + 1].cut_text(" g of clay.").1 else panic("a weight is in grams")
    text.add("Weigh out {grams} g of clay.{rest}")
  }

  text
}

// Checks the weights that a step gives, in the terminal and on the page. All else has to be just
// what it is without the step.
fn check_weights(studio: Str, step: Int, weights: [Int]) {
  with_studio_text(with_setting(studio, "\"scale_step_g\": {step}"), () => {
    write_file("plain.json", studio)
    cards = run_command("plain.json --out plain.html").stdout
    page = read_file("plain.html") else panic("it was saved")

    expect run_command("studio.json --out page.html")
      == CommandResult { stdout: with_weights(cards, weights) }
    expect read_file("page.html") == with_weights(page, weights)
  })
}

test "cups are weighed to the nearest step of the scale" with scenarios {
  check_weights(tea_cups(both_clays, "[60, 120]"), 10, [150, 100, 140, 90])
}

const honey_jars = `
  {"name": "Honey jar", "kind": "jar", "clays": ["Icheon"], "capacities_ml": [500, 4000],
   "outline": [{"height": 0, "diameter": 80}, {"height": 45, "diameter": 132},
               {"height": 95, "diameter": 160}, {"height": 128, "diameter": 128},
               {"height": 138, "diameter": 90}, {"height": 152, "diameter": 88}],
   "wall_mm": 5, "floor_mm": 6, "foot_mm": 6, "glaze_mm": 0.8}
  `

test "a jar and its lid are each weighed in steps by themselves" with scenarios {
  check_weights(two_clay_studio(honey_jars), 10, [2270, 250, 610, 100])
}

test "found bowls are weighed in steps, as listed ones are" with scenarios {
  check_weights(temple_studio(gangjin, "[900]", `{"inside": 3}`), 50, [650, 550, 450, 400])
}

test "the waste is added before a weight goes to its step" with scenarios {
  check_weights(with_setting(tea_cups(gangjin, "[60, 120]"), `"waste_percent": 10`), 2, [142, 96])
}

test "a step of 1 changes no weight" with scenarios {
  check_weights(tea_cups(`["Icheon"]`, "[120]"), 1, [137])
}

const basin = `
  {"name": "Basin", "kind": "bowl", "clays": ["Gangjin"], "capacities_ml": [20000],
   "outline": [{"height": 0, "diameter": 60}, {"height": 10, "diameter": 104},
               {"height": 35, "diameter": 142}, {"height": 70, "diameter": 160}],
   "wall_mm": 9, "floor_mm": 12, "foot_mm": 12, "glaze_mm": 0.8}
  `

test "a basin is weighed in whole kilograms" with scenarios {
  check_weights(two_clay_studio(basin), 1000, [11_000])
}

test "a coarse step never leaves a cup short of clay" with scenarios {
  // These are 154, 103, 137 and 92 g with their waste, and 128, 86, 114 and 77 g without it.
  check_weights(tea_cups(both_clays, "[60, 120]"), 100, [200, 100, 200, 100])
}

test "a lid that's under half a step still gets clay" with scenarios {
  // With their waste, the jars are 2,269 and 611 g, and the lids 253 and 95. The larger jar is
  // 1,891 g without it, so it can be rounded down.
  check_weights(two_clay_studio(honey_jars), 1000, [2000, 1000, 1000, 1000])
}

test "with no waste to use up, no weight is rounded down" with scenarios {
  // By hand, the jar is 493.9 g, and its lid is just over 150.
  check_weights(with_setting(one_jar(), `"waste_percent": 0`), 10, [500, 160])
}

test "a scale's step that isn't a whole number from 1 to 1,000 is refused" with scenarios {
  (step, reason) = each(("0", "must be 1 to 1000"), ("2.5", "must be a whole number"))
  check_refused(
    with_setting(tea_cups(`["Icheon"]`, "[120]"), "\"scale_step_g\": {step}"),
    "line 6: \"scale_step_g\": {reason}",
  )
}

// Returns the text around each weight's figure.
fn around_weights(cards: Str) -> List<Text> {
  cards.split_text("Weigh out ").map(part => Text(part.cut_text(" g of clay.").1 else part))
}

test "any step changes only the weights, whatever the warnings and verdicts" (
  step: ScaleStep,
  waste: studio.Waste,
) {
  set_time_limit(120s)
  plain = studio.read(gangjin_studio([flat_lipped_dish, flared_jar.replace("1500, 4000", "4000")]))
  stepped = studio.Studio { ..plain, scale_step_g: step, waste_percent: waste }
  cards = report(plan(stepped), stepped.weighing())
  expect cards.contains("Thin lip") and cards.contains("Loose lid") and cards.contains(" nest")
  expect around_weights(cards) == around_weights(report(plan(plain), plain.weighing()))
}
