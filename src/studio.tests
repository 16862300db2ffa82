const example: Str = embed "../examples/studio.json"

// Returns what's said about the example once a part of it has been replaced.
fn mistake_with(original: Str, replacement: Str) -> Text {
  {
    studio = read(example.replace(original, replacement))
    for form in studio.forms { _ = studio.clays_for(form) }
  } catch mistake {
    return mistake.message
  }

  "no mistake"
}

test "the example is read, with its defaults" {
  studio = read(example)
  cup = studio.forms[0]
  expect studio.tolerance_percent == 2 and studio.forms.size == 3
  expect studio.clays_for(cup).map(clay => clay.wet_grams_per_ml) == [1.9, 1.85]
  expect [cup.wall(), cup.floor(), cup.foot(), cup.glaze(), cup.headroom()]
    == [3000, 4000, 5000, 700, 5000]
  expect read(example.replace(`"floor_mm": 4,`, "")).forms[0].floor() == 3000
}

test mistake_with {
  `["Icheon"]`, `[" icheon"]`                 => "no mistake"
  `["Icheon"]`, `["Buan"]`                    => `Honey jar (꿀단지): no clay is named "Buan"`
  `["Icheon"]`, `["Icheon", "ICHEON"]`        => "Honey jar (꿀단지): a clay is listed twice"
  `[60, 120]`, `[60, 60.0]`                   => "Tea cup (찻잔): a capacity is listed twice"
  `"name": "Icheon"`, `"name": "gangjin"`     => `more than one clay is named "gangjin"`
  `Honey jar (꿀단지)`, `Tea cup (찻잔)`      => `more than one form is named "Tea cup (찻잔)"`
  `[60, 120]`, `[]`                           => `line 19: "forms[0].capacities_ml": needs at least one capacity`
  `"wall_mm": 3`, `"wall_mm": 0`              => `line 27: "forms[0].wall_mm": must be 1 to 100`
  `"foot_mm": 6`, `"feet_mm": 6`              => `"forms[2]": line 64: the name at column 7 isn't allowed here`
  `"glaze_mm": 0.7,`, ""                      => `line 15: "forms[0].glaze_mm": is needed`
  `"height": 26`, `"height": 8`               => `line 20: "forms[0].outline": needs two or more marks, each higher than the one before`
  `"fired_percent": 12`, `"fired_percent": 4` => `line 10: "clays[1].shrinkage": fired_percent is the whole loss from wet, so it can't be less than trimming_percent`
  `"kind": "cup",`, `"kind": "cup"`           => `must be JSON, but has a syntax error at line 18, column 7`
}
