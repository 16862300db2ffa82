// What a piece's card says, in the terminal and on the page.
import server/scenarios { CommandResult, run_command }
import ../main { with_studio }
import ./checks { check_cards, is_on_page, printed_with }
import ./studios { FormEntry, StudioFile, cylinder, even_cup, flat_lipped_dishes, studio_of }

// By hand: the wet clay is pi × (55² × 110 - 50² × 100) = 259.97 ml, at 1.9 g each and 20% waste.
pub const cup_card = """
  == Cup in Plain ==

  No. 1: Cup, 377.491 ml, in Plain
    Weigh out 593 g of clay.
    Fired and glazed, it holds 377.5 ml to the brim.
    Millimeters           Wet  Trimming  Fired
    Gauge: mouth, inside  100        95     80
    Gauge: depth, inside  100        95     80
    Rim, outside          110       105     88
    Whole height          110       105     88
    Wall                    5         5      4
    Floor                   5         5      4
    Floor and foot         10        10      8
    Foot, height            5         5      4
    Foot, outside         110       105     88
    Foot, inside          100        95     80

  """

test "prints a card that matches one worked out by hand" with scenarios {
  check_cards(studio_of(even_cup), cup_card)
}

// Thin lips

const dish_cards = """
  == Dish in Buan ==
  A nesting set: the glazed bowls clear each other, and stack 40 mm high.

  No. 1: Dish, 250 ml, in Buan
    Weigh out 415 g of clay.
    Fired and glazed, it holds 250 ml to the brim.
    Thin lip: fired, its outer 30 mm is under half as thick as the wall.
    Millimeters           Wet  Trimming  Fired
    Gauge: mouth, inside  160       152    138
    Gauge: depth, inside   31        29     27
    Rim, outside          240       228    206
    Whole height           41        39     36
    Wall                    5         4      4
    Floor                   5         4      4
    Floor and foot         10        10      9
    Foot, height            6         6      5
    Foot, outside          83        79     71
    Foot, inside           74        70     63

  No. 2: Dish, 120 ml, in Buan
    Weigh out 262 g of clay.
    Fired and glazed, it holds 120 ml to the brim.
    Thin lip: fired, its outer 25 mm is under half as thick as the wall.
    Millimeters           Wet  Trimming  Fired
    Gauge: mouth, inside  126       120    108
    Gauge: depth, inside   24        23     21
    Rim, outside          193       183    166
    Whole height           34        33     30
    Wall                    5         4      4
    Floor                   5         4      4
    Floor and foot         10        10      9
    Foot, height            6         6      5
    Foot, outside          68        65     58
    Foot, inside           59        56     50

  """

test "a card warns of a thin lip, in the terminal and on the page" with scenarios {
  with_studio(studio_of(flat_lipped_dishes), () => {
    expect run_command("studio.json --out page.html") == CommandResult { stdout: dish_cards }
    for width in [30, 25] {
      warning = "Thin lip: fired, its outer {width} mm is under half as thick as the wall."
      expect is_on_page("to the brim.</p><p>{warning}</p><table>")
    }
  })
}

test "an upright edge cures a thin lip" with scenarios {
  var edged = FormEntry { ..flat_lipped_dishes, capacities_ml: [250] }
  edged.outline.push((34, 200))
  with_studio(studio_of(edged), () => {
    expect printed_with("Rim") == ["Rim, outside 223 212 192"]
    expect printed_with("Thin lip").is_empty() and not is_on_page("Thin lip")
  })
}

test "a plate's edge is a thin lip only if the plate is flat enough" with scenarios {
  plate = FormEntry { ..flat_lipped_dishes, capacities_ml: [200] }
  flat = FormEntry { ..plate, name: "Flat plate", outline: [(0, 100), (14, 220)] }
  deep = FormEntry { ..plate, name: "Deep plate", outline: [(0, 100), (16, 220)] }
  with_studio(StudioFile { forms: [flat, deep] }, () => {
    expect printed_with(": ").filter(line => not line.starts_with("Gauge")) == [
      "No. 1: Flat plate, 200 ml, in Buan",
      "Thin lip: fired, its outer 9 mm is under half as thick as the wall.",
      "No. 2: Deep plate, 200 ml, in Buan",
    ]
  })
}

// Bellies

const cylinder_cards = """
  == Cylinder in Buan ==

  No. 1: Cylinder, 200 ml, in Buan
    Weigh out 337 g of clay.
    Fired and glazed, it holds 200 ml to the brim.
    Millimeters           Wet  Trimming  Fired
    Gauge: mouth, inside   70        67     60
    Gauge: depth, inside   86        82     74
    Rim, outside           79        75     68
    Whole height           96        92     83
    Wall                    5         4      4
    Floor                   5         4      4
    Floor and foot         10        10      9
    Foot, height            6         6      5
    Foot, outside          80        76     69
    Foot, inside           71        67     61

  == Tapered cup in Buan ==

  No. 2: Tapered cup, 200 ml, in Buan
    Weigh out 340 g of clay.
    Fired and glazed, it holds 200 ml to the brim.
    Millimeters           Wet  Trimming  Fired
    Gauge: mouth, inside   69        66     59
    Gauge: depth, inside   86        82     74
    Belly, inside          72        68     62
    Belly, outside         81        77     70
    Rim, outside           78        74     67
    Whole height           96        92     83
    Wall                    5         4      4
    Floor                   5         4      4
    Floor and foot         10        10      9
    Foot, height            6         6      5
    Foot, outside          81        77     70
    Foot, inside           72        69     62

  """

test "a cylinder has no belly, but a cup that tapers to its rim has" with scenarios {
  tapered = FormEntry { ..cylinder, name: "Tapered cup", outline: [(0, 72), (80, 70)] }
  with_studio(StudioFile { forms: [cylinder, tapered] }, () => {
    expect run_command("studio.json -o page.html") == CommandResult { stdout: cylinder_cards }
    expect is_on_page("<td>74</td></tr>\n<tr><td>Rim, outside</td><td>79</td>")
    expect is_on_page("<td>74</td></tr>\n<tr><td>Belly, inside</td><td>72</td>")
  })
}

const wide_rimmed_jar = FormEntry {
  name: "Jar",
  kind: "jar",
  clays: ["Buan"],
  capacities_ml: [1000],
  outline: [(0, 70), (50, 140), (95, 90), (105, 90), (116, 148)],
  lines: "straight",
  wall_mm: 5,
  glaze_mm: 0.8,
  lid: `{"flange_mm": 20}`,
}

const wide_rimmed_jar_cards = """
  == Jar in Buan ==

  No. 1: Jar, 1000 ml, in Buan
    Weigh out 1051 g of clay.
    Fired and glazed, it holds 1000 ml to the brim.
    Millimeters           Wet  Trimming  Fired
    Gauge: mouth, inside  150       143    129
    Gauge: depth, inside  138       131    119
    Belly, inside         159       151    137
    Belly, outside        173       164    149
    Rim, outside          183       174    157
    Whole height          144       137    124
    Wall                    6         6      5
    Floor                   6         6      5
    Base, outside          86        82     74

  Lid for No. 1: Jar, 1000 ml, in Buan
    Weigh out 688 g of clay.
    Throw it upside down, and dry it with its jar.
    Millimeters           Wet  Trimming  Fired
    Flange, at most        94        89     81
    Cover, at least       188       178    162
    Flange, depth          23        22     20
    Whole height           38        36     33
    Wall                    6         6      5
    Gauge: mouth, inside   82        78     71
    Gauge: depth, inside   33        31     28

  """

test "a rim that's wider than the belly isn't given as the belly" with scenarios {
  check_cards(studio_of(wide_rimmed_jar), wide_rimmed_jar_cards)
}

const pedestal_cup = FormEntry {
  name: "Pedestal cup",
  kind: "cup",
  clays: ["Buan"],
  capacities_ml: [150],
  outline: [(0, 100), (10, 30), (30, 30), (55, 80), (90, 70)],
  wall_mm: 4,
  glaze_mm: 0.8,
  floor_mm: 38,
}

const pedestal_cup_card = """
  == Pedestal cup in Buan ==

  No. 1: Pedestal cup, 150 ml, in Buan
    Weigh out 314 g of clay.
    Fired and glazed, it holds 150 ml to the brim.
    Millimeters           Wet  Trimming  Fired
    Gauge: mouth, inside   71        67     61
    Gauge: depth, inside   59        56     51
    Belly, inside          83        79     71
    Belly, outside         92        88     79
    Rim, outside           80        76     69
    Whole height          103        98     89
    Wall                    5         4      4
    Floor                  44        42     38
    Base, outside         116       111    100

  """

test "a pedestal that's wider than the belly isn't given as the belly" with scenarios {
  check_cards(studio_of(pedestal_cup), pedestal_cup_card)
}

// Feet

const pedestal_bowl = FormEntry {
  name: "Pedestal bowl",
  kind: "bowl",
  clays: ["Buan"],
  capacities_ml: [400],
  outline: [(0, 90), (5, 36), (20, 36), (45, 120), (70, 150)],
  lines: "straight",
  wall_mm: 4,
  glaze_mm: 0.8,
  floor_mm: 25,
  foot_mm: 5,
}

const pedestal_bowl_card = """
  == Pedestal bowl in Buan ==

  No. 1: Pedestal bowl, 400 ml, in Buan
    Weigh out 600 g of clay.
    Fired and glazed, it holds 400 ml to the brim.
    Millimeters           Wet  Trimming  Fired
    Gauge: mouth, inside  166       158    143
    Gauge: depth, inside   54        51     46
    Rim, outside          177       168    152
    Whole height           89        84     76
    Wall                    5         4      4
    Floor                  29        28     25
    Floor and foot         35        33     30
    Foot, height            6         6      5
    Foot, outside         108       102     92
    Foot, inside           57        54     49

  """

test "hollowing a foot by its card doesn't cut it off a pedestal" with scenarios {
  check_cards(studio_of(pedestal_bowl), pedestal_bowl_card)
}

const pointed_cup = FormEntry {
  name: "Pointed cup",
  kind: "cup",
  clays: ["Buan"],
  capacities_ml: [300],
  outline: [(0, 4), (60, 150)],
  lines: "straight",
  wall_mm: 4,
  glaze_mm: 0.8,
  floor_mm: 8,
  foot_mm: 4,
}

const solid_foot_card = """
  == Pointed cup in Buan ==

  No. 1: Pointed cup, 300 ml, in Buan
    Weigh out 328 g of clay.
    Fired and glazed, it holds 300 ml to the brim.
    Millimeters           Wet  Trimming  Fired
    Gauge: mouth, inside  167       159    144
    Gauge: depth, inside   63        60     54
    Rim, outside          182       173    156
    Whole height           77        73     66
    Wall                    5         4      4
    Floor                   9         9      8
    Floor and foot         14        13     12
    Foot, height            5         4      4
    Foot, outside           5         4      4

  """

test "a foot that's too narrow to hollow has no row for its inside" with scenarios {
  check_cards(studio_of(pointed_cup), solid_foot_card)
}
