// Whether a set of bowls nests, and finding the bowls that do.
import server/scenarios { CommandResult, read_file, run_command, write_file }
import ../main { with_studio }
import ./checks { check_cards, check_refused, is_on_page, printed_with }
import ./studios {
  FormEntry, Number, StudioFile, even_cup, four_tea_cups, honey_jars, studio_of, tea_cup,
  temple_bowl, written,
}

const temple_bowl_in_two_clays = FormEntry { ..temple_bowl, clays: ["Gangjin", "Icheon"] }

// Verdicts

// Checks all that's said about nesting when the bowls come between cups and jars, from No. 5.
fn check_verdicts(bowls: FormEntry, verdicts: [Text], nesting_gap_mm: Number? = none) {
  with_studio(StudioFile { forms: [four_tea_cups, bowls, honey_jars], nesting_gap_mm }, () => {
    expect printed_with("nest") == verdicts and is_on_page("Temple bowl in Gangjin")
  })
}

test "a set of several bowls is told whether it nests, and why not" with scenarios {
  bowls = FormEntry { ..temple_bowl, capacities_ml: [250, 500, 900] }
  check_verdicts(bowls, ["A nesting set: the glazed bowls clear each other, and stack 78 mm high."])
  check_verdicts(FormEntry { ..bowls, capacities_ml: [250, 860, 900] }, [
    "These bowls don't nest: 66 mm above its base, No. 6 runs into No. 5.",
  ])
  check_verdicts(FormEntry { ..bowls, foot_mm: 60 }, [
    "These bowls don't nest: No. 6 goes less than halfway into No. 5.",
  ])
  check_verdicts(
    bowls,
    ["These bowls don't nest: 56 mm above its base, No. 6 comes too close to No. 5."],
    nesting_gap_mm: 12,
  )
  check_verdicts(FormEntry { ..bowls, capacities_ml: [500] }, [])
}

test "the page says whether a set nests" with scenarios {
  with_studio(studio_of(FormEntry { ..even_cup, kind: "bowl", capacities_ml: [380, 370] }), () => {
    expect run_command("studio.json -o page.html").exit_code == 0
    expect is_on_page("goes less than halfway into No. 1")
  })
}

// Found bowls

// Checks the two lines under each set's title, in the terminal and on the page. Without the second,
// both have to be just what they are when the found bowls are listed and there's no `nest`.
fn check_found(form: FormEntry, stack_mm: Int, found: List<Number>) {
  verdict = "A nesting set: the glazed bowls clear each other, and stack {stack_mm} mm high."
  line = "Found to nest: {found.map(capacity => written(capacity)).join(", ")} ml."
  by_hand = FormEntry { ..form, capacities_ml: form.capacities_ml + found, nest: "null" }
  with_studio(studio_of(form), () => {
    write_file("by_hand.json", studio_of(by_hand).text())
    cards = run_command("by_hand.json --out by_hand.html").stdout
    page = read_file("by_hand.html") else panic("it was saved")
    expect cards.count(verdict) == cards.count("== Temple") and cards.contains(verdict)

    expect run_command("studio.json --out page.html")
      == CommandResult { stdout: cards.replace(verdict, "{verdict}\n{line}") }
    expect read_file("page.html") == page.replace(verdict, "{verdict}</p><p>{line}")
  })
}

test "found bowls are named, and are just as if they'd been listed" with scenarios {
  check_found(FormEntry { ..temple_bowl, nest: `{"inside": 3}` }, 94, [710, 540, 400])
}

test "each of a form's clays has the same found bowls" with scenarios {
  check_found(FormEntry { ..temple_bowl_in_two_clays, nest: `{"inside": 3}` }, 93, [700, 520, 380])
}

test "bowls are found to the milliliter" with scenarios {
  form = FormEntry { ..temple_bowl, clays: ["Icheon"], nest: `{"inside": 1, "step_ml": 1}` }
  check_found(form, 83, [701])
}

test "a set is found to go under one flat lid" with scenarios {
  form = FormEntry { ..temple_bowl, nest: `{"inside": 3, "above_rim_mm": 0}` }
  check_found(form, 78, [540, 280, 120])
}

const found_cards = """
  == Temple bowl in Gangjin ==
  A nesting set: the glazed bowls clear each other, and stack 93 mm high.
  Found to nest: 850, 675, 375 ml.

  No. 1: Temple bowl, 850 ml, in Gangjin
    Weigh out 609 g of clay.
    Fired and glazed, it holds 850 ml to the brim.
    Millimeters           Wet  Trimming  Fired
    Gauge: mouth, inside  178       168    153
    Gauge: depth, inside   77        72     65
    Rim, outside          187       177    161
    Whole height           89        84     75
    Wall                    5         4      4
    Floor                   6         6      5
    Floor and foot         12        11     10
    Foot, height            6         6      5
    Foot, outside          70        66     60
    Foot, inside           61        58     52

  No. 2: Temple bowl, 675 ml, in Gangjin
    Weigh out 526 g of clay.
    Fired and glazed, it holds 675 ml to the brim.
    Millimeters           Wet  Trimming  Fired
    Gauge: mouth, inside  164       155    141
    Gauge: depth, inside   72        68     61
    Rim, outside          173       164    149
    Whole height           84        79     71
    Wall                    5         4      4
    Floor                   6         6      5
    Floor and foot         12        11     10
    Foot, height            6         6      5
    Foot, outside          65        62     56
    Foot, inside           56        53     48

  No. 3: Temple bowl, 510 ml, in Gangjin
    Weigh out 441 g of clay.
    Fired and glazed, it holds 510 ml to the brim.
    Millimeters           Wet  Trimming  Fired
    Gauge: mouth, inside  150       142    129
    Gauge: depth, inside   65        61     55
    Rim, outside          159       151    137
    Whole height           77        72     65
    Wall                    5         4      4
    Floor                   6         6      5
    Floor and foot         12        11     10
    Foot, height            6         6      5
    Foot, outside          60        57     52
    Foot, inside           51        48     44

  No. 4: Temple bowl, 375 ml, in Gangjin
    Weigh out 364 g of clay.
    Fired and glazed, it holds 375 ml to the brim.
    Millimeters           Wet  Trimming  Fired
    Gauge: mouth, inside  135       128    116
    Gauge: depth, inside   59        55     50
    Rim, outside          144       136    124
    Whole height           71        67     60
    Wall                    5         4      4
    Floor                   6         6      5
    Floor and foot         12        11     10
    Foot, height            6         6      5
    Foot, outside          55        52     47
    Foot, inside           46        43     39

  == Tea cup in Gangjin ==

  No. 5: Tea cup, 120 ml, in Gangjin
    Weigh out 154 g of clay.
    Fired and glazed, it holds 120 ml with its headroom.
    Millimeters           Wet  Trimming  Fired
    Gauge: mouth, inside   85        80     73
    Gauge: depth, inside   56        53     47
    Rim, outside           92        87     79
    Whole height           67        63     56
    Wall                    3         3      3
    Floor                   5         4      4
    Floor and foot         11        10      9
    Foot, height            6         6      5
    Foot, outside          41        38     35
    Foot, inside           34        32     29

  """

test "found bowls are numbered with the listed ones, and the next form follows on" with scenarios {
  nest = `{"inside": 1, "outside": 2, "step_ml": 25}`
  bowls = FormEntry { ..temple_bowl, capacities_ml: [510], nest }
  with_studio(StudioFile { forms: [bowls, tea_cup] }, () => {
    expect run_command("studio.json --out page.html") == CommandResult { stdout: found_cards }
    expect is_on_page("93 mm high.</p><p>Found to nest: 850, 675, 375 ml.</p>\n")
    expect is_on_page("<h2>Tea cup in Gangjin</h2>\n")
  })
}

// Refusals

test "a listed capacity of more than 1,000 steps is refused" with scenarios {
  check_refused(
    studio_of(FormEntry { ..temple_bowl, capacities_ml: [12_000], nest: `{"inside": 2}` }),
    "Temple bowl: 12000 ml is more than 1,000 steps of 10 ml: raise step_ml",
  )
}

test "listed bowls are refused in the first clay in which they don't nest" with scenarios {
  form = FormEntry { ..temple_bowl_in_two_clays, capacities_ml: [900, 710], nest: `{"inside": 1}` }
  check_refused(
    studio_of(form),
    "Temple bowl in Icheon: the listed bowls don't fit together: 66 mm above its base, the 710 ml bowl comes too close to the 900 ml bowl",
  )
}

test "listed bowls are refused if one is perched on another" with scenarios {
  form = FormEntry {
    ..temple_bowl_in_two_clays,
    capacities_ml: [500, 900],
    foot_mm: 60,
    nest: `{"inside": 1}`,
  }

  check_refused(
    studio_of(form),
    "Temple bowl in Gangjin: the listed bowls don't fit together: the 500 ml bowl goes less than halfway into the 900 ml bowl",
  )
}

const high_rim_refusal = "Temple bowl in Gangjin: the listed bowls don't fit together: the rim of the 710 ml bowl stands 5.73 mm above that of the 900 ml bowl, and above_rim_mm is 5"

test "listed bowls are refused for a rim that's too high" with scenarios {
  // By hand: the 710 ml bowl stands 10.8 mm up, and is 6 mm less deep when wet, or 5.07 when fired.
  nest = `{"outside": 1, "above_rim_mm": 5}`
  form = FormEntry { ..temple_bowl, capacities_ml: [280, 900, 710], nest }
  check_refused(studio_of(form), high_rim_refusal)
}

test "a rim that's too high is refused before any bowl is looked for inside" with scenarios {
  nest = `{"inside": 1, "above_rim_mm": 5}`
  form = FormEntry { ..temple_bowl, capacities_ml: [900, 710], nest }
  check_refused(studio_of(form), high_rim_refusal)
}

test "a form is refused if too few bowls are found" with scenarios {
  check_refused(
    studio_of(FormEntry { ..temple_bowl, nest: `{"inside": 12}` }),
    "Temple bowl: found only 9 of 12 inside: 710, 540, 400, 290, 200, 130, 80, 40, 20 ml",
  )
}

// Feet that wedge

const well_bowl = FormEntry {
  name: "Bowl",
  kind: "bowl",
  clays: ["Buan"],
  capacities_ml: [430],
  outline: [(0, 53), (16, 53), (60, 169)],
  lines: "straight",
  wall_mm: 4,
  glaze_mm: 0.8,
  foot_mm: 20,
  nest: `{"inside": 1, "step_ml": 5, "above_rim_mm": 20}`,
}

const well_bowl_cards = """
  == Bowl in Buan ==
  A nesting set: the glazed bowls clear each other, and stack 98 mm high.
  Found to nest: 225 ml.

  No. 1: Bowl, 430 ml, in Buan
    Weigh out 617 g of clay.
    Fired and glazed, it holds 430 ml to the brim.
    Millimeters           Wet  Trimming  Fired
    Gauge: mouth, inside  191       181    164
    Gauge: depth, inside   68        65     58
    Rim, outside          206       196    178
    Whole height           96        91     82
    Wall                    5         4      4
    Floor                   5         4      4
    Floor and foot         28        27     24
    Foot, height           23        22     20
    Foot, outside          65        62     56
    Foot, inside           56        53     48

  No. 2: Bowl, 225 ml, in Buan
    Weigh out 405 g of clay.
    Fired and glazed, it holds 225 ml to the brim.
    Millimeters           Wet  Trimming  Fired
    Gauge: mouth, inside  154       146    132
    Gauge: depth, inside   56        53     48
    Rim, outside          169       161    146
    Whole height           84        80     72
    Wall                    5         4      4
    Floor                   5         4      4
    Floor and foot         28        27     24
    Foot, height           23        22     20
    Foot, outside          52        50     45
    Foot, inside           43        41     37

  """

test "a bowl is passed over if its foot wedges and lifts its rim too high" with scenarios {
  check_cards(studio_of(well_bowl), well_bowl_cards)
}

test "listed bowls are judged by where a wedged foot stops" with scenarios {
  // The 235 ml bowl's foot is 0.013 mm too wide for the well, and stops 12 mm above the floor.
  listed = FormEntry { ..well_bowl, capacities_ml: [430, 235] }
  with_studio(studio_of(listed), () => {
    expect run_command("studio.json").stderr.contains("the rim of the 235 ml bowl stands 26.6")
  })

  with_studio(studio_of(FormEntry { ..listed, nest: "null" }), () => {
    verdict = "A nesting set: the glazed bowls clear each other, and stack 110 mm high."
    expect printed_with("nest") == [verdict] and is_on_page(verdict)
  })
}

// Several sets in one studio

const three_verdicts_cards = """
  == Close bowl in Buan ==
  These bowls don't nest: 66 mm above its base, No. 2 runs into No. 1.

  No. 1: Close bowl, 900 ml, in Buan
    Weigh out 624 g of clay.
    Fired and glazed, it holds 900 ml to the brim.
    Millimeters           Wet  Trimming  Fired
    Gauge: mouth, inside  181       172    156
    Gauge: depth, inside   77        73     66
    Rim, outside          190       181    164
    Whole height           89        84     76
    Wall                    5         4      4
    Floor                   6         6      5
    Floor and foot         12        11     10
    Foot, height            6         6      5
    Foot, outside          72        69     62
    Foot, inside           63        60     54

  No. 2: Close bowl, 860 ml, in Buan
    Weigh out 601 g of clay.
    Fired and glazed, it holds 860 ml to the brim.
    Millimeters           Wet  Trimming  Fired
    Gauge: mouth, inside  179       170    154
    Gauge: depth, inside   76        72     65
    Rim, outside          188       179    162
    Whole height           88        83     75
    Wall                    5         4      4
    Floor                   6         6      5
    Floor and foot         12        11     10
    Foot, height            6         6      5
    Foot, outside          70        66     60
    Foot, inside           61        58     52

  == Tall-footed bowl in Buan ==
  These bowls don't nest: No. 4 goes less than halfway into No. 3.

  No. 3: Tall-footed bowl, 900 ml, in Buan
    Weigh out 1221 g of clay.
    Fired and glazed, it holds 900 ml to the brim.
    Millimeters           Wet  Trimming  Fired
    Gauge: mouth, inside  181       172    156
    Gauge: depth, inside   77        73     66
    Rim, outside          190       181    164
    Whole height          153       145    131
    Wall                    5         4      4
    Floor                   6         6      5
    Floor and foot         76        72     65
    Foot, height           70        66     60
    Foot, outside          72        69     62
    Foot, inside           63        60     54

  No. 4: Tall-footed bowl, 500 ml, in Buan
    Weigh out 820 g of clay.
    Fired and glazed, it holds 500 ml to the brim.
    Millimeters           Wet  Trimming  Fired
    Gauge: mouth, inside  149       142    128
    Gauge: depth, inside   64        61     55
    Rim, outside          158       150    136
    Whole height          140       133    120
    Wall                    5         4      4
    Floor                   6         6      5
    Floor and foot         76        72     65
    Foot, height           70        66     60
    Foot, outside          59        56     51
    Foot, inside           49        47     43

  == Well bowl in Buan ==
  A nesting set: the glazed bowls clear each other, and stack 110 mm high.

  No. 5: Well bowl, 430 ml, in Buan
    Weigh out 617 g of clay.
    Fired and glazed, it holds 430 ml to the brim.
    Millimeters           Wet  Trimming  Fired
    Gauge: mouth, inside  191       181    164
    Gauge: depth, inside   68        65     58
    Rim, outside          206       196    178
    Whole height           96        91     82
    Wall                    5         4      4
    Floor                   5         4      4
    Floor and foot         28        27     24
    Foot, height           23        22     20
    Foot, outside          65        62     56
    Foot, inside           56        53     48

  No. 6: Well bowl, 235 ml, in Buan
    Weigh out 422 g of clay.
    Fired and glazed, it holds 235 ml to the brim.
    Millimeters           Wet  Trimming  Fired
    Gauge: mouth, inside  157       149    135
    Gauge: depth, inside   56        53     48
    Rim, outside          172       164    148
    Whole height           84        80     72
    Wall                    5         4      4
    Floor                   5         4      4
    Floor and foot         28        27     24
    Foot, height           23        22     20
    Foot, outside          54        51     46
    Foot, inside           44        42     38

  """

test "each form's set gets its own verdict, and its cards whether or not it nests" with scenarios {
  bowl = FormEntry { ..temple_bowl, clays: ["Buan"] }
  forms: List<FormEntry> = [
    FormEntry { ..bowl, name: "Close bowl", capacities_ml: [860, 900] },
    FormEntry { ..bowl, name: "Tall-footed bowl", capacities_ml: [500, 900], foot_mm: 60 },
    FormEntry { ..well_bowl, name: "Well bowl", capacities_ml: [430, 235], nest: none },
  ]

  check_cards(StudioFile { forms }, three_verdicts_cards)
}
