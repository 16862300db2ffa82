// Words what the master is told about a studio's pieces: their names, why one is refused, and the
// lines under a set's title. Mistakes in the file itself are worded beside the rules for its
// fields, and a card's own lines in card.stet.
import ./clay { Clay }
import ./form { Capacity, Form, Length }
import ./lid { LidMisfit }
import ./nesting { HighRim, Verdict, slice_height }
import ./sizing { Misfit, largest_mm }
import ./units { ExactMl, ExactMm, Percent, figure, nearest_mm }

pub fn set_name(form: Form, clay: Clay) -> Text { "{form.name} in {clay.name}" }

pub fn piece_name(form: Form, clay: Clay, wanted: Capacity) -> Text {
  "{form.name}, {figure(wanted)} ml, in {clay.name}"
}

// Writes capacities so that they can be copied into the studio's file.
pub fn capacity_list(capacities: [Capacity]) -> Text {
  "{capacities.map(each => figure(each)).join(", ")} ml"
}

pub fn pot_refusal(piece: Str, misfit: Misfit, tolerance: Percent) -> Text {
  reason: Text = match misfit {
    :too_large => "no pot of this form up to {largest_mm} mm tall and wide holds that"
    :closed => {
      "the wall and glaze close this form at its base or neck: widen it there, or thicken the floor"
    }
    :out_of_tolerance(closest) => {
      // To a tenth, a near miss would seem to be within the tolerance.
      held = figure(ExactMl.units(closest))
      "with this wall and glaze, the closest pot holds {held} ml, which isn't within {figure(tolerance)}%"
    }
  }

  "{piece}: {reason}"
}

pub fn lid_refusal(jar: Str, misfit: LidMisfit) -> Text {
  reason = match misfit {
    :jar_too_shallow => "the jar is too shallow for its lid's flange"
    :mouth_too_narrow => "the mouth is too narrow for a flange as thick as the wall"
    :too_loose => {
      "its lid could slide off the mouth: try a longer or shorter flange, less play or more overhang"
    }
  }

  "{jar}: {reason}"
}

// `why` is from `nesting_fault` or `rim_fault`.
pub fn listed_bowls_refusal(set: Str, why: Str) -> Text {
  "{set}: the listed bowls don't fit together: {why}"
}

pub fn too_few_refusal(form: Form, side: Str, asked_for: Int, found: [Capacity]) -> Text {
  sizes: Text = if found.is_empty() { "" } else { ": {capacity_list(found)}" }
  "{form.name}: found only {found.size} of {asked_for} {side}{sizes}"
}

// Names a bowl that has no number yet.
pub fn bowl_name(wanted: Capacity) -> Text { "the {figure(wanted)} ml bowl" }

// Says why bowls don't nest, given a name for each. Returns none if they do.
pub fn nesting_fault(verdict: Verdict, names: [Text]) -> Text? {
  claim (result is none) == (verdict is :nests(_))

  match verdict {
    :nests(_) => none
    :too_close(inner, outer, closest) => {
      fault = if closest.gap <= 0 { "runs into" } else { "comes too close to" }
      height = nearest_mm(closest.slice * slice_height)
      "{height} mm above its base, {names[inner]} {fault} {names[outer]}"
    }
    :perched(inner) => "{names[inner]} goes less than halfway into {names[inner - 1]}"
  }
}

pub fn rim_fault(high: HighRim, limit: Length, names: [Text]) -> Text {
  // To the nearest millimeter, a near miss would seem to be within the limit.
  rise = figure(ExactMm.units(high.rise))
  "the rim of {names[high.inner]} stands {rise} mm above that of {names[high.inner - 1]}, and above_rim_mm is {figure(limit)}"
}

// `numbers` are those on the bowls' cards. Returns none for a set that has no verdict.
pub fn nesting_note(verdict: Verdict?, numbers: [Int]) -> Text? {
  // These words are said of a set that was judged to nest, and of no other.
  claim (result is some(note) and note.starts_with("A nesting set")) == (verdict is some(:nests(_)))

  given = try verdict
  if given is :nests(height) {
    return "A nesting set: the glazed bowls clear each other, and stack {nearest_mm(height)} mm high."
  }

  "These bowls don't nest: {try nesting_fault(given, numbers.map(number => "No. {number}"))}."
}

pub fn found_note(found: [Capacity]) -> Text { "Found to nest: {capacity_list(found)}." }
