// The weight of clay on a card: the studio's waste, its clays' density, and its scale's step.
import server/scenarios { CommandResult, read_file, run_command, write_file }
import ../main { with_studio }
import ../plan { plan }
import ../report { report }
import ../studio
import ../weighing { ScaleStep }
import ./checks { check_cards, check_refused, is_on_page, printed_with }
import ./studios {
  ClayEntry, FormEntry, Number, StudioFile, even_jar, flared_jars, flat_lipped_dishes,
  four_tea_cups, honey_jars, plain, studio_of, tea_cup, temple_bowl,
}

const icheon_tea_cup = FormEntry { ..tea_cup, clays: ["Icheon"] }

// Returns cards, printed or on the page, with these weights in place of their own.
fn with_weights(cards: Str, weights: [Int]) -> Text {
  parts = cards.split_text("Weigh out ").list()
  expect parts.size == weights.size + 1

  var text = Text(parts[0])
  for at, grams in weights {
    rest = parts[at + 1].cut_text(" g of clay.").1 else panic("a weight is in grams")
    text.add("Weigh out {grams} g of clay.{rest}")
  }

  text
}

// Checks the weights that a step gives, in the terminal and on the page. All else has to be just
// what it is without the step.
fn check_weights(file: StudioFile, step: Number, weights: [Int]) {
  with_studio(StudioFile { ..file, scale_step_g: step }, () => {
    write_file("plain.json", file.text())
    cards = run_command("plain.json --out plain.html").stdout
    page = read_file("plain.html") else panic("it was saved")

    expect run_command("studio.json --out page.html")
      == CommandResult { stdout: with_weights(cards, weights) }
    expect read_file("page.html") == with_weights(page, weights)
  })
}

test "the studio's own waste and density reach the weights" with scenarios {
  // With no waste the jar is 493.9 g, and its lid is just over 150.
  with_studio(StudioFile { forms: [even_jar], waste_percent: 140 }, () => {
    expect printed_with("Weigh") == ["Weigh out 1186 g of clay.", "Weigh out 361 g of clay."]
    expect is_on_page("out 1186 g") and is_on_page("out 361 g")
  })

  lighter = ClayEntry { ..plain, wet_grams_per_ml: 1.52 }
  with_studio(StudioFile { clays: [lighter], forms: [even_jar], waste_percent: 0 }, () => {
    expect printed_with("Weigh") == ["Weigh out 396 g of clay.", "Weigh out 121 g of clay."]
  })
}

// The nearest step

test "cups are weighed to the nearest step of the scale" with scenarios {
  check_weights(studio_of(four_tea_cups), 10, [150, 100, 140, 90])
}

test "a jar and its lid are each weighed in steps by themselves" with scenarios {
  check_weights(studio_of(honey_jars), 10, [2270, 250, 610, 100])
}

test "found bowls are weighed in steps, as listed ones are" with scenarios {
  bowls = FormEntry { ..temple_bowl, nest: `{"inside": 3}` }
  check_weights(studio_of(bowls), 50, [650, 550, 450, 400])
}

test "the waste is added before a weight goes to its step" with scenarios {
  cups = FormEntry { ..tea_cup, capacities_ml: [60, 120] }
  check_weights(StudioFile { forms: [cups], waste_percent: 10 }, 2, [142, 96])
}

test "a step of 1 changes no weight" with scenarios {
  check_weights(studio_of(icheon_tea_cup), 1, [137])
}

test "a basin is weighed in whole kilograms" with scenarios {
  basin = FormEntry {
    ..temple_bowl,
    name: "Basin",
    capacities_ml: [20_000],
    wall_mm: 9,
    floor_mm: 12,
    foot_mm: 12,
  }

  check_weights(studio_of(basin), 1000, [11_000])
}

// Never too little

test "a coarse step never leaves a cup short of clay" with scenarios {
  // These are 154, 103, 137 and 92 g with their waste, and 128, 86, 114 and 77 g without it.
  check_weights(studio_of(four_tea_cups), 100, [200, 100, 200, 100])
}

const stepped_up_card = """
  == Tea cup in Icheon ==

  No. 1: Tea cup, 120 ml, in Icheon
    Weigh out 200 g of clay.
    Fired and glazed, it holds 120 ml with its headroom.
    Millimeters           Wet  Trimming  Fired
    Gauge: mouth, inside   83        79     73
    Gauge: depth, inside   54        52     48
    Rim, outside           90        86     79
    Whole height           64        61     57
    Wall                    3         3      3
    Floor                   5         4      4
    Floor and foot         10        10      9
    Foot, height            6         5      5
    Foot, outside          39        38     35
    Foot, inside           33        31     29

  """

test "a card doesn't remark on a weight that went to the step above" with scenarios {
  check_cards(StudioFile { forms: [icheon_tea_cup], scale_step_g: 100 }, stepped_up_card)
}

test "a lid that's under half a step still gets clay" with scenarios {
  // With their waste, the jars are 2,269 and 611 g, and the lids 253 and 95. The larger jar is
  // 1,891 g without it, so it can be rounded down.
  check_weights(studio_of(honey_jars), 1000, [2000, 1000, 1000, 1000])
}

test "with no waste to use up, no weight is rounded down" with scenarios {
  // By hand, the jar is 493.9 g, and its lid is just over 150.
  check_weights(StudioFile { forms: [even_jar], waste_percent: 0 }, 10, [500, 160])
}

// Any step

test "a scale's step that isn't a whole number from 1 to 1,000 is refused" with scenarios {
  wrong: (Number, Str) = each((0, "must be 1 to 1000"), (2.5, "must be a whole number"))
  (step, reason) = wrong
  check_refused(
    StudioFile { forms: [icheon_tea_cup], scale_step_g: step },
    "line 6: \"scale_step_g\": {reason}",
  )
}

// Returns the text around each weight's figure.
fn around_weights(cards: Str) -> List<Text> {
  cards.split_text("Weigh out ").map(part => Text(part.cut_text(" g of clay.").1 else part))
}

test "any step changes only the weights, whatever the warnings and verdicts" (
  step: ScaleStep,
  waste: studio.Waste,
) {
  set_time_limit(120s)
  jar = FormEntry { ..flared_jars, capacities_ml: [4000] }
  usual = studio.read(StudioFile { forms: [flat_lipped_dishes, jar] }.text())
  stepped = studio.Studio { ..usual, scale_step_g: step, waste_percent: waste }
  cards = report(plan(stepped), stepped.weighing())
  expect cards.contains("Thin lip") and cards.contains("Loose lid") and cards.contains(" nest")
  expect around_weights(cards) == around_weights(report(plan(usual), usual.weighing()))
}
