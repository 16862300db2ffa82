import ./form { ClayNames }
import ./samples { outline_of }

const example: Str = embed "../examples/studio.json"

// Returns a studio that has just the example's bowls, with these clays and capacities.
fn bowl_studio(clays: ClayNames, listed: List<Capacity>, nest: Nest) -> Studio {
  given = studio.read(example)
  form = Form { ..given.forms[1], name: "Bowl", clays, capacities_ml: listed, nest }
  Studio { ..given, forms: [form] }
}

// Returns the capacities of a studio's first form, or the reason that it's refused.
fn outcome_in(given: Studio) -> Text {
  wording.capacity_list(capacities_of(given, given.forms[0])) catch mistake { mistake.message }
}

fn outcome(clays: ClayNames, listed: List<Capacity>, nest: Nest) -> Text {
  outcome_in(bowl_studio(clays, listed, nest))
}

test "each bowl is the closest that fits in every clay" {
  expect outcome(["Gangjin"], [900], Nest { inside: 3 }) == "900, 710, 540, 400 ml"
  expect outcome(["Gangjin", "Icheon"], [900], Nest { inside: 3 }) == "900, 700, 520, 380 ml"
}

test "a bowl is found though a smaller one doesn't fit" {
  nest = Nest { inside: 1, step_ml: 1 }
  expect outcome(["Icheon"], [900], nest) == "900, 701 ml"
  expect outcome(["Icheon"], [900, 695], nest).contains("don't fit together")
  expect outcome(["Icheon"], [900, 691], nest).starts_with("900, 691, ")
}

test "a limit on rims spreads the set out" {
  expect outcome(["Gangjin"], [900], Nest { inside: 3, above_rim_mm: 0 }) == "900, 540, 280, 120 ml"
}

test "a rim may stand exactly at the limit" {
  expect outcome(["Gangjin"], [900], Nest { inside: 1, above_rim_mm: 5.73 }) == "900, 710 ml"
  expect outcome(["Gangjin"], [900], Nest { inside: 1, above_rim_mm: 5.729 }) == "900, 700 ml"
}

test "bowls are added on both sides of listed ones that aren't whole steps" {
  nest = Nest { inside: 1, outside: 2, step_ml: 25 }
  expect outcome(["Gangjin"], [510], nest) == "850, 675, 510, 375 ml"
  expect outcome(["Gangjin"], [510, 3000.5], Nest { ..nest, outside: 0 }) == "3000.5, 510, 375 ml"
}

test "a found capacity is from 1 to 1,000 steps" {
  expect outcome(["Gangjin"], [900], Nest { inside: 1, step_ml: 700 }) == "900, 700 ml"
  expect outcome(["Gangjin"], [900], Nest { inside: 1, step_ml: 900 })
    == "Bowl: found only 0 of 1 inside"
  expect outcome(["Gangjin"], [7000], Nest { outside: 12 })
    == "Bowl: found only 3 of 12 outside: 9730, 8740, 7830 ml"
  expect outcome(["Gangjin"], [1000], Nest { outside: 1, step_ml: 1 })
    == "Bowl: found only 0 of 1 outside"
}

test "too few are reported for the inside first, with only that side's capacities" {
  expect outcome(["Gangjin"], [900], Nest { inside: 12, outside: 12 })
    == "Bowl: found only 9 of 12 inside: 710, 540, 400, 290, 200, 130, 80, 40, 20 ml"
  expect outcome(["Gangjin"], [510], Nest { inside: 1, outside: 3, step_ml: 1 })
    == "Bowl: found only 2 of 3 outside: 846, 661 ml"
}

// At this tolerance, these cones can't be made to hold 12 ml in Gangjin, or 11 ml in Icheon.
fn pointed_studio(clays: ClayNames, listed: List<Capacity>) -> Studio {
  var given = bowl_studio(clays, listed, Nest { inside: 1, step_ml: 1 })
  given.forms[0].outline = outline_of([(0, 11), (84, 88)])
  Studio { ..given, tolerance_percent: 0.1 }
}

test "a capacity that can't be made is passed over" {
  given = pointed_studio(["Gangjin"], [13])
  expect outcome_in(given) == "13, 11 ml"
  expect outcome_in(Studio { ..given, tolerance_percent: 50 }) == "13, 12 ml"
  expect outcome_in(pointed_studio(["Gangjin", "Icheon"], [13])) == "Bowl: found only 0 of 1 inside"
}

test "a listed bowl that can't be made is reported before a misfit in an earlier clay" {
  var given = pointed_studio(["Gangjin", "Icheon"], [500, 11.001])
  given.forms[0].foot_mm = 200
  expect outcome_in(given)
    == "Bowl, 11.001 ml, in Icheon: with this wall and glaze, the closest pot holds 11.145 ml, which isn't within 0.1%"

  given.forms[0].clays = ["Gangjin"]
  expect outcome_in(given).starts_with("Bowl in Gangjin: the listed bowls don't fit together: ")
}
