// A lid's card, its warning, and the jars that are refused for their lids.
import server/scenarios { CommandResult, run_command }
import ../main { with_studio }
import ./cards { cup_card }
import ./checks { check_cards, check_refused, is_on_page, printed_with }
import ./studios { FormEntry, even_cup, even_jar, flared_jars, honey_jars, studio_of }

const lid_card = """
  Lid for No. 1: Cup, 377.491 ml, in Plain
    Weigh out 181 g of clay.
    Throw it upside down, and dry it with its jar.
    Millimeters           Wet  Trimming  Fired
    Flange, at most        93        89     75
    Cover, at least       115       110     92
    Flange, depth           8         7      6
    Whole height           23        21     18
    Wall                    5         5      4
    Gauge: mouth, inside   84        80     67
    Gauge: depth, inside   18        17     14

  """

test "a jar's card is followed by its lid's" with scenarios {
  check_cards(studio_of(even_jar), "{cup_card}\n{lid_card}")
}

test "the studio's own style of lid reaches the lid's card" with scenarios {
  // Fired, the flange may be 80 - 2 × (2 + 2) = 72 mm, and the cover must be 88 + 2 × 10 = 108.
  style = `{"play_mm": 2, "overhang_mm": 10, "flange_mm": 12, "rise_mm": 20}`
  with_studio(studio_of(FormEntry { ..even_jar, foot_mm: none, lid: style }), () => {
    expect printed_with("Flange") == ["Flange, at most 90 85 72", "Flange, depth 15 14 12"]
    expect printed_with("Cover") == ["Cover, at least 135 129 108"]
    expect printed_with("Whole height")[1] == "Whole height 45 43 36"
    expect is_on_page("<td>Flange, at most</td><td>90</td><td>85</td><td>72</td>")
    expect is_on_page("<td>Cover, at least</td><td>135</td><td>129</td><td>108</td>")
  })
}

// Refusals

test "a lid that can't be made, or that isn't on a jar, is refused" with scenarios {
  lidded_cup = FormEntry { ..even_cup, foot_mm: none, lid: `{"flange_mm": 90}` }
  check_refused(studio_of(lidded_cup), `line 7: "forms[0]": only a jar has a lid`)
  check_refused(
    studio_of(FormEntry { ..lidded_cup, kind: "jar" }),
    "Cup, 377.491 ml, in Plain: the jar is too shallow for its lid's flange",
  )
}

test "a mouth that's too narrow for its lid's play is refused" with scenarios {
  check_refused(
    studio_of(FormEntry { ..even_jar, capacities_ml: [10], foot_mm: none, lid: `{"play_mm": 8}` }),
    "Cup, 10 ml, in Plain: the mouth is too narrow for a flange as thick as the wall",
  )
}

const sliding_reason =
  "its lid could slide off the mouth: try a longer or shorter flange, less play or more overhang"

const dish_mouthed_jar = FormEntry {
  name: "Jar",
  kind: "jar",
  clays: ["Plain"],
  capacities_ml: [1300],
  outline: [(0, 80), (90, 160), (130, 60), (140, 56), (142, 96), (153, 98)],
  lines: "straight",
  wall_mm: 4,
  glaze_mm: 1,
  lid: `{"flange_mm": 6}`,
}

test "a lid that could slide off its jar's mouth is refused" with scenarios {
  // Fired, the mouth is 92 mm wide and 7 mm deep, over a neck of 49. A flange of 6 mm comes too
  // near the neck to be as wide as the mouth, and a narrow one would have nothing to hold it.
  check_refused(studio_of(dish_mouthed_jar), "Jar, 1300 ml, in Plain: {sliding_reason}")

  with_studio(studio_of(FormEntry { ..dish_mouthed_jar, lid: `{"flange_mm": 4}` }), () => {
    expect printed_with("at most") == ["Flange, at most 106 101 85"]
  })

  with_studio(studio_of(FormEntry { ..dish_mouthed_jar, lid: `{"flange_mm": 12}` }), () => {
    expect printed_with("at most") == ["Flange, at most 55 52 44"]
  })
}

test "the usual flange is refused in a dished mouth too" with scenarios {
  jar = FormEntry { ..dish_mouthed_jar, name: "Dish-mouthed jar", clays: ["Buan"], lid: none }
  check_refused(studio_of(jar), "Dish-mouthed jar, 1300 ml, in Buan: {sliding_reason}")
}

// Loose lids

const flared_jar_cards = """
  == Jar in Buan ==

  No. 1: Jar, 4000 ml, in Buan
    Weigh out 2520 g of clay.
    Fired and glazed, it holds 4000 ml to the brim.
    Millimeters           Wet  Trimming  Fired
    Gauge: mouth, inside  141       134    121
    Gauge: depth, inside  232       220    200
    Belly, inside         235       223    202
    Belly, outside        247       234    212
    Rim, outside          170       161    146
    Whole height          244       231    210
    Wall                    6         6      5
    Floor                   6         6      5
    Floor and foot         12        11     10
    Foot, height            6         6      5
    Foot, outside         123       117    106
    Foot, inside          111       106     96

  Lid for No. 1: Jar, 4000 ml, in Buan
    Weigh out 487 g of clay.
    Throw it upside down, and dry it with its jar.
    Loose lid: fired, it can shift 5 mm from side to side.
    Millimeters           Wet  Trimming  Fired
    Flange, at most       114       109     98
    Cover, at least       175       166    150
    Flange, depth           7         7      6
    Whole height           22        21     19
    Wall                    6         6      5
    Gauge: mouth, inside  103        98     89
    Gauge: depth, inside   16        15     14

  No. 2: Jar, 1500 ml, in Buan
    Weigh out 1345 g of clay.
    Fired and glazed, it holds 1500 ml to the brim.
    Millimeters           Wet  Trimming  Fired
    Gauge: mouth, inside   98        93     84
    Gauge: depth, inside  169       161    145
    Belly, inside         170       162    146
    Belly, outside        182       173    156
    Rim, outside          125       119    108
    Whole height          181       172    155
    Wall                    6         6      5
    Floor                   6         6      5
    Floor and foot         12        11     10
    Foot, height            6         6      5
    Foot, outside          91        86     78
    Foot, inside           79        75     68

  Lid for No. 2: Jar, 1500 ml, in Buan
    Weigh out 295 g of clay.
    Throw it upside down, and dry it with its jar.
    Millimeters           Wet  Trimming  Fired
    Flange, at most        79        75     68
    Cover, at least       130       124    112
    Flange, depth           7         7      6
    Whole height           22        21     19
    Wall                    6         6      5
    Gauge: mouth, inside   67        64     58
    Gauge: depth, inside   16        15     14

  """

test "a lid's card warns that it's loose, in the terminal and on the page" with scenarios {
  with_studio(studio_of(flared_jars), () => {
    expect run_command("studio.json --out page.html") == CommandResult { stdout: flared_jar_cards }
    warning = "Loose lid: fired, it can shift 5 mm from side to side."
    expect is_on_page("with its jar.</p><p>{warning}</p><table>")
  })
}

test "a flange that reaches the neck cures a loose lid" with scenarios {
  longer = FormEntry { ..flared_jars, capacities_ml: [4000], lid: `{"flange_mm": 10}` }
  with_studio(studio_of(longer), () => {
    expect printed_with("Flange") == ["Flange, at most 113 107 97", "Flange, depth 12 11 10"]
    expect printed_with("Loose lid").is_empty() and not is_on_page("Loose lid")
  })
}

test "a lid isn't called loose for the play that was asked for" with scenarios {
  jar = FormEntry {
    ..honey_jars,
    clays: ["Buan"],
    capacities_ml: [4000],
    floor_mm: none,
    foot_mm: 5,
    lid: `{"play_mm": 2}`,
  }

  with_studio(studio_of(jar), () => {
    expect printed_with("at most") == ["Flange, at most 114 108 98"]
    expect printed_with("Loose lid").is_empty()
  })
}
