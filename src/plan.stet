// Turns a studio's forms into numbered pieces, in a set for each form and clay.
import ./clay { Clay }
import ./form { Capacity, Form }
import ./pot { Pot }
import ./sizing
import ./studio { Mistake, Studio }
import ./units { milliliters }

pub data Piece { number: Int, wanted: Capacity, pot: Pot }

// One form in one clay, from its largest piece to its smallest.
pub data PotSet { form: Form, clay: Clay, pieces: List<Piece> }

pub fn plan(studio: Studio) -> List<PotSet> {
  var sets = List<PotSet>(), number = 0
  for form in studio.forms {
    for clay in studio.clays_for(form) {
      var pieces = List<Piece>()
      for wanted in form.capacities_ml.sorted_by(capacity => -capacity.units) {
        number += 1
        pieces.push(Piece { number, wanted, pot: sized(studio, form, clay, wanted) })
      }

      sets.push(PotSet { form, clay, pieces })
    }
  }

  sets
}

pub fn piece_name(form: Form, clay: Clay, wanted: Capacity) -> Text {
  "{form.name}, {wanted.text().without_trailing_zeros()} ml, in {clay.name}"
}

fn sized(studio: Studio, form: Form, clay: Clay, wanted: Capacity) -> Pot {
  sizing.size(form, clay, wanted, studio.tolerance_percent.units) catch misfit {
    reason = match misfit {
      :too_large => "no pot of this form up to {sizing.largest_mm} mm tall and wide holds that"
      :out_of_tolerance(closest) => {
        tolerance = studio.tolerance_percent.text().without_trailing_zeros()
        "with this wall and glaze, the closest pot holds {milliliters(closest)} ml, which isn't within {tolerance}%"
      }
    }

    fail Mistake { message: "{piece_name(form, clay, wanted)}: {reason}" }
  }
}
