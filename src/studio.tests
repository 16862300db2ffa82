const example: Str = embed "../examples/studio.json"

// Returns what's said about the example once a part of it has been replaced.
fn mistake_with(original: Str, replacement: Str) -> Text {
  {
    studio = read(example.replace(original, replacement))
    for form in studio.forms { _ = studio.clays_for(form) }
  } catch mistake {
    return mistake.message
  }

  "no mistake"
}

test "the example is read, with its defaults" {
  studio = read(example)
  cup = studio.forms[0]
  expect studio.tolerance_percent == 2 and studio.forms.size == 3
  expect studio.clays_for(cup).map(clay => clay.wet_grams_per_ml) == [1.9, 1.85]
  expect [cup.wall(), cup.floor(), cup.foot(), cup.glaze(), cup.headroom()]
    == [3000, 4000, 5000, 700, 5000]
  expect read(example.replace(`"floor_mm": 4,`, "")).forms[0].floor() == 3000
}

test mistake_with {
  `["Icheon"]`, `[" icheon"]`                 => "no mistake"
  `["Icheon"]`, `["Buan"]`                    => `Honey jar (꿀단지): no clay is named "Buan"`
  `["Icheon"]`, `["Icheon", "ICHEON"]`        => "Honey jar (꿀단지): a clay is listed twice"
  `[60, 120]`, `[60, 60.0]`                   => "Tea cup (찻잔): a capacity is listed twice"
  `"name": "Icheon"`, `"name": "gangjin"`     => `more than one clay is named "gangjin"`
  `Honey jar (꿀단지)`, `Tea cup (찻잔)`      => `more than one form is named "Tea cup (찻잔)"`
  `[60, 120]`, `[]`                           => `line 19: "forms[0].capacities_ml": needs at least one capacity`
  `"wall_mm": 3`, `"wall_mm": 0`              => `line 27: "forms[0].wall_mm": must be 1 to 100`
  `"foot_mm": 6`, `"feet_mm": 6`              => `"forms[2]": line 64: the name at column 7 isn't allowed here`
  `"glaze_mm": 0.7,`, ""                      => `line 15: "forms[0].glaze_mm": is needed`
  `"height": 26`, `"height": 8`               => `line 20: "forms[0].outline": needs two or more marks, each higher than the one before`
  `"fired_percent": 12`, `"fired_percent": 4` => `line 10: "clays[1].shrinkage": fired_percent is the whole loss from wet, so it can't be less than trimming_percent`
  `"kind": "cup",`, `"kind": "cup"`           => `must be JSON, but has a syntax error at line 18, column 7`
}

// Returns what's said about the example once its bowls have these capacities and this `nest`.
fn mistake_in_nest(capacities: Str, nest: Str) -> Text {
  mistake_with("[250, 500, 900]", "[{capacities}], \"nest\": {nest}")
}

test mistake_in_nest {
  "900", `{"inside": 12, "outside": 12, "step_ml": 1000, "above_rim_mm": 500}` => "no mistake"
  "900", `{"outside": 1, "step_ml": 1, "above_rim_mm": 0}` => "no mistake"
  "900", `{}`                                     => `line 37: "forms[1].nest": inside and outside can't both be 0`
  "900", `{"inside": 0, "outside": 0}`            => `line 37: "forms[1].nest": inside and outside can't both be 0`
  "900", `{"inside": 13}`                         => `line 37: "forms[1].nest.inside": must be 0 to 12`
  "900", `{"inside": 2, "outside": -1}`           => `line 37: "forms[1].nest.outside": must be 0 to 12`
  "900", `{"inside": 1.5}`                        => `line 37: "forms[1].nest.inside": must be a whole number`
  "900", `{"inside": 1.0}`                        => `line 37: "forms[1].nest.inside": must be a whole number, without a point`
  "900", `{"inside": 1, "step_ml": 0}`            => `line 37: "forms[1].nest.step_ml": must be 1 to 1000`
  "900", `{"inside": 1, "step_ml": 1001}`         => `line 37: "forms[1].nest.step_ml": must be 1 to 1000`
  "900", `{"inside": 1, "step_ml": 2.5}`          => `line 37: "forms[1].nest.step_ml": must be a whole number`
  "900", `{"inside": 1, "above_rim_mm": -0.001}`  => `line 37: "forms[1].nest.above_rim_mm": must be 0 to 500`
  "900", `{"inside": 1, "above_rim_mm": 500.001}` => `line 37: "forms[1].nest.above_rim_mm": must be 0 to 500`
  "900", `{"inside": 1, "step": 5}`               => `"forms[1].nest": line 37: the name at column 53 isn't allowed here. Did you mean step_ml?`
  "10000", `{"inside": 1}`                        => "no mistake"
  "900, 10000.001", `{"inside": 1}`               => "Temple bowl (발우): 10000.001 ml is more than 1,000 steps of 10 ml: raise step_ml"
  "12000", `{"inside": 2, "step_ml": 12}`         => "no mistake"
  "12000", `{"inside": 13}`                       => `line 37: "forms[1].nest.inside": must be 0 to 12`
}

test "only a bowl can have nest" {
  nest = `"nest": {"inside": 1}`
  expect mistake_with(`"cup"`, "\"cup\", {nest}")
    == `line 15: "forms[0]": only a bowl can have nest`
  expect mistake_with(`"jar"`, "\"jar\", {nest}")
    == `line 49: "forms[2]": only a bowl can have nest`
}

fn mistake_in_scale_step(step: Str) -> Text {
  mistake_with(`"forms"`, "\"scale_step_g\": {step}, \"forms\"")
}

test mistake_in_scale_step {
  "1"    => "no mistake"
  "1000" => "no mistake"
  "0"    => `line 14: "scale_step_g": must be 1 to 1000`
  "-10"  => `line 14: "scale_step_g": must be 1 to 1000`
  "1001" => `line 14: "scale_step_g": must be 1 to 1000`
  "2.5"  => `line 14: "scale_step_g": must be a whole number`
  "10.0" => `line 14: "scale_step_g": must be a whole number, without a point`
  `"10"` => `line 14: "scale_step_g": must be a whole number`
  "null" => `line 14: "scale_step_g": is null`
}
