// Turns a studio's forms into numbered pieces, in a set for each form and clay.
import ./clay { Clay }
import ./form { Capacity, Form }
import ./lid { Lid }
import ./nesting { Bowl, Verdict }
import ./pot { Pot }
import ./sizing
import ./studio { Mistake, Studio }
import ./units { milliliters, nearest_mm }

pub data Piece { number: Int, wanted: Capacity, pot: Pot, lid: Lid? = none }

// One form in one clay, from its largest piece to its smallest. Only a set of several bowls has a
// verdict on nesting.
pub data PotSet { form: Form, clay: Clay, pieces: List<Piece>, verdict: Verdict? }

pub fn plan(studio: Studio) -> List<PotSet> {
  var sets = List<PotSet>(), number = 0
  for form in studio.forms {
    for clay in studio.clays_for(form) {
      var pieces = List<Piece>()
      for wanted in form.capacities_ml.sorted_by(capacity => -capacity.units) {
        number += 1
        pot = sized(studio, form, clay, wanted)
        pieces.push(Piece { number, wanted, lid: lid_for(form, pot, wanted), pot })
      }

      sets.push(PotSet { form, clay, verdict: verdict_on(studio, form, pieces), pieces })
    }
  }

  sets
}

fn verdict_on(studio: Studio, form: Form, pieces: [Piece]) -> Verdict? {
  if form.kind is not :bowl or pieces.size < 2 { return none }
  nesting.judge(pieces.map(piece => Bowl.of(form, piece.pot)), studio.nesting_gap_mm.units)
}

pub fn PotSet.title(self) -> Text { "{@form.name} in {@clay.name}" }

pub fn PotSet.nesting_note(self) -> Text? {
  match try @verdict {
    :nests(height) => {
      "A nesting set: the glazed bowls clear each other, and stack {nearest_mm(height)} mm high."
    }
    :too_close(inner, outer, pinch) => {
      fault = if pinch.gap <= 0 { "runs into" } else { "comes too close to" }
      height = nearest_mm(pinch.slice * nesting.slice_height)
      "These bowls don't nest: {height} mm above its base, No. {@pieces[inner].number} {fault} No. {@pieces[outer].number}."
    }
    :perched(inner) => {
      "These bowls don't nest: No. {@pieces[inner].number} goes less than halfway into No. {@pieces[inner - 1].number}."
    }
  }
}

pub fn piece_name(form: Form, clay: Clay, wanted: Capacity) -> Text {
  "{form.name}, {wanted.text().without_trailing_zeros()} ml, in {clay.name}"
}

fn sized(studio: Studio, form: Form, clay: Clay, wanted: Capacity) -> Pot {
  sizing.size(form, clay, wanted, studio.tolerance_percent.units) catch misfit {
    reason = match misfit {
      :too_large => "no pot of this form up to {sizing.largest_mm} mm tall and wide holds that"
      :out_of_tolerance(closest) => {
        tolerance = studio.tolerance_percent.text().without_trailing_zeros()
        "with this wall and glaze, the closest pot holds {milliliters(closest)} ml, which isn't within {tolerance}%"
      }
    }

    fail Mistake { message: "{piece_name(form, clay, wanted)}: {reason}" }
  }
}

fn lid_for(form: Form, pot: Pot, wanted: Capacity) -> Lid? {
  if form.kind is not :jar { return none }
  lid.fit(form, pot) catch misfit {
    reason = match misfit {
      :jar_too_shallow => "the jar is too shallow for its lid's flange"
      :mouth_too_narrow => "the mouth is too narrow for a flange as thick as the wall"
    }

    fail Mistake { message: "{piece_name(form, pot.clay, wanted)}: {reason}" }
  }
}
