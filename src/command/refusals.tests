// Which pots are made, and what the master is told of those that aren't.
import server/scenarios { run_command }
import ../main { with_studio }
import ./checks { check_cards, check_refused, printed_with }
import ./studios { FormEntry, Number, StudioFile, even_cup, studio_of, written }

const too_large_reason = "no pot of this form up to 2000 mm tall and wide holds that"

const closed_reason =
  "the wall and glaze close this form at its base or neck: widen it there, or thicken the floor"

fn check_holds(file: StudioFile, holds: Str) {
  with_studio(file, () => {
    expect printed_with("holds") == ["Fired and glazed, it holds {holds}."]
  })
}

// Too large

test "one piece that can't be made stops every card" with scenarios {
  tray = FormEntry { ..even_cup, capacities_ml: [377.491, 1_000_000], outline: [(0, 88), (8, 88)] }
  check_refused(studio_of(tray), "Cup, 1000000 ml, in Plain: {too_large_reason}")
}

test "a dish that would be over 2 m wide is told that it's too large" with scenarios {
  dishes = FormEntry {
    name: "Dish",
    kind: "bowl",
    clays: ["Buan"],
    capacities_ml: [400, 1_000_000],
    outline: [(0, 100), (8, 170), (25, 200)],
    wall_mm: 4,
    glaze_mm: 0.8,
  }

  check_refused(studio_of(dishes), "Dish, 1000000 ml, in Buan: {too_large_reason}")
}

test "a shallow dish with headroom isn't refused as too large" with scenarios {
  // Its wet depth is rounded down to less than its glaze and headroom.
  tray = FormEntry {
    ..even_cup,
    capacities_ml: [3],
    outline: [(0, 88), (6, 88)],
    foot_mm: none,
    headroom_mm: 8,
  }

  check_holds(studio_of(tray), "3 ml with its headroom")
}

// Out of tolerance

test "the studio's own tolerance decides whether a pot is made" with scenarios {
  // Over so thick a floor, no lean makes up for rounding the mouth, and it holds 2.97% too much.
  thimble = FormEntry {
    ..even_cup,
    name: "Thimble",
    capacities_ml: [3.5],
    outline: [(0, 20), (84, 20)],
    foot_mm: none,
    floor_mm: 90,
  }

  check_holds(StudioFile { forms: [thimble], tolerance_percent: 3 }, "3.6 ml to the brim")

  refusal = "Thimble, 3.5 ml, in Plain: with this wall and glaze, the closest pot holds 3.604 ml, which isn't within"
  check_refused(StudioFile { forms: [thimble], tolerance_percent: 2.9 }, "{refusal} 2.9%")
  check_refused(studio_of(thimble), "{refusal} 2%")
}

test "a pot that's refused for a near miss isn't said to hold just what was wanted" with scenarios {
  cone = FormEntry { ..even_cup, capacities_ml: [24], outline: [(0, 11), (84, 88)] }
  with_studio(StudioFile { forms: [cone], tolerance_percent: 0.1 }, () => {
    refusal = run_command("studio.json").stderr
    expect refusal.contains("the closest pot holds") and not refusal.contains("holds 24 ml")
  })
}

// Closed at a point or a stem

test "a pot that its wall and glaze close is told so" with scenarios {
  pointed = FormEntry { ..even_cup, outline: [(0, 0.001), (84, 88)] }
  check_refused(studio_of(pointed), "Cup, 377.491 ml, in Plain: {closed_reason}")

  thickened = FormEntry { ..pointed, foot_mm: none, floor_mm: 12 }
  check_holds(studio_of(thickened), "377.5 ml to the brim")
}

const pointed_cone = FormEntry {
  name: "Cone",
  kind: "cup",
  clays: ["Buan"],
  capacities_ml: [100],
  outline: [(0, 1), (50, 70)],
  lines: "straight",
  wall_mm: 4,
  glaze_mm: 0.8,
  foot_mm: 5,
}

test "a cone that needs a thicker floor isn't told of a larger one that's open" with scenarios {
  check_refused(studio_of(pointed_cone), "Cone, 100 ml, in Buan: {closed_reason}")
}

const stem_cup = FormEntry {
  name: "Stem cup",
  kind: "cup",
  clays: ["Buan"],
  capacities_ml: [100],
  outline: [(0, 50), (6, 8), (35, 8), (50, 60), (85, 90)],
  lines: "straight",
  wall_mm: 5,
  glaze_mm: 0.8,
  floor_mm: 45,
}

const stem_cup_card = """
  == Stem cup in Buan ==

  No. 1: Stem cup, 100 ml, in Buan
    Weigh out 210 g of clay.
    Fired and glazed, it holds 100 ml to the brim.
    Millimeters           Wet  Trimming  Fired
    Gauge: mouth, inside   89        85     77
    Gauge: depth, inside   44        42     38
    Rim, outside          102        97     87
    Whole height           96        92     83
    Wall                    6         6      5
    Floor                  52        50     45
    Base, outside          57        54     49

  """

test "a cup is made on a thin stem if its floor is above the stem" with scenarios {
  check_cards(studio_of(stem_cup), stem_cup_card)
}

const pointed_cup_card = """
  == Pointed cup in Buan ==

  No. 1: Pointed cup, 100 ml, in Buan
    Weigh out 263 g of clay.
    Fired and glazed, it holds 100 ml to the brim.
    Millimeters           Wet  Trimming  Fired
    Gauge: mouth, inside   79        75     68
    Gauge: depth, inside   48        46     41
    Rim, outside           91        86     78
    Whole height           92        88     79
    Wall                    6         6      5
    Floor                  44        42     38
    Base, outside           2         2      2

  """

test "a cup is made on a point if its floor is above the point" with scenarios {
  pointed_cup = FormEntry {
    ..stem_cup,
    name: "Pointed cup",
    outline: [(0, 1), (15, 4), (30, 53), (80, 80)],
    floor_mm: 38,
  }

  check_cards(studio_of(pointed_cup), pointed_cup_card)
}

// Closed at a neck

test "a pot that's closed at the size that's wanted is refused at any tolerance" with scenarios {
  // The wall and the glaze close this neck until the bottle holds 3.4% too much.
  bottle = FormEntry {
    ..even_cup,
    capacities_ml: [340],
    outline: [(0, 88), (84, 88), (85, 10), (90, 10)],
    lines: "straight",
  }

  tolerance_percent: Number = each(2, 3.5, 50)
  check_refused(
    StudioFile { forms: [bottle], tolerance_percent },
    "Cup, 340 ml, in Plain: {closed_reason}",
  )
}

fn oil_bottle(wanted: Number) -> FormEntry {
  FormEntry {
    name: "Oil bottle",
    kind: "cup",
    clays: ["Buan"],
    capacities_ml: [wanted],
    outline: [(0, 80), (60, 150), (140, 90), (220, 30), (280, 28), (300, 55)],
    wall_mm: 4,
    glaze_mm: 0.8,
  }
}

test "a bottle whose glazed neck is under 1 mm wide is told that it's closed" with scenarios {
  wanted: Number = each(45.5, 46, 40, 60)
  check_refused(
    studio_of(oil_bottle(wanted)),
    "Oil bottle, {written(wanted)} ml, in Buan: {closed_reason}",
  )
}

test "the same bottle is made once its neck is wide enough" with scenarios {
  check_holds(studio_of(oil_bottle(80)), "80 ml to the brim")
}
