// Turns a piece's weight into one that the studio's scale can show.
import ./pot { Pot }

pub type ScaleStep = Int where 1 <= it <= 1000

pub data Weighing {
  waste: Int,       // In hundredths of a percent.
  step: ScaleStep,  // In grams.
}

// Returns the grams that go on a pot's card.
pub fn Weighing.grams_for(self, pot: Pot) -> Int {
  in_steps(pot.grams(@waste), pot.grams(0), @step)
}

// Rounds grams to the nearest step, and a half upward. That may use up the allowance for waste, but
// if it would leave less than the piece itself `needs`, the step above is taken.
fn in_steps(grams: Int, needs: Int, step: ScaleStep) -> Int {
  nearest = (grams + step / 2).floor_div(step) * step
  if nearest >= needs { nearest } else { grams.round_up(step) }
}
