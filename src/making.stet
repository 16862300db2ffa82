// Sizes one of a studio's pots, or tells the master why it can't be made.
import ./clay { Clay }
import ./closing
import ./form { Capacity, Form }
import ./pot { Pot }
import ./sizing
import ./studio { Mistake, Studio }
import ./wording { piece_name, pot_refusal }

pub fn sized(studio: Studio, form: Form, clay: Clay, wanted: Capacity) -> Pot {
  claim if succeeds {
    result.clay == clay
      and sizing.is_to_capacity(result, form, wanted, studio.tolerance_percent.units)
      and sizing.is_to_gauge(result.rib)
      and closing.is_open_at_neck(result, form)
  }

  sizing.size(form, clay, wanted, studio.tolerance_percent.units) catch misfit {
    piece = piece_name(form, clay, wanted)
    fail Mistake { message: pot_refusal(piece, misfit, studio.tolerance_percent) }
  }
}
