// Turns a piece's weight into one that the studio's scale can show.
import ./pot { Pot }

pub type ScaleStep = Int where 1 <= it <= 1000

pub data Weighing {
  waste: Int,       // In hundredths of a percent.
  step: ScaleStep,  // In grams.
}

// The figure is no further than half a step from the grams, and above them if it's just that far.
spec fn is_nearest(figure: Int, grams: Int, step: Int) -> Bool {
  figure % step == 0 and -step < 2 * (figure - grams) <= step
}

// Returns the grams that go on a pot's card.
pub fn Weighing.grams_for(self, pot: Pot) -> Int {
  claim result % @step == 0

  // However coarse the scale, a thrower isn't given less clay than the piece has.
  claim result >= pot.grams(0)

  // It's the nearest step if that's enough, and otherwise the lowest that is.
  claim every figure: Int {
    if is_nearest(figure, pot.grams(@waste), @step) {
      if figure >= pot.grams(0) { result == figure } else { result - @step < pot.grams(0) }
    }
  }

  in_steps(pot.grams(@waste), pot.grams(0), @step)
}

// Rounds grams to the nearest step, and a half upward. That may use up the allowance for waste, but
// it never goes below what the piece itself `needs`.
fn in_steps(grams: Int, needs: Int, step: ScaleStep) -> Int {
  nearest = (grams + step / 2).floor_div(step) * step
  max(nearest, needs.round_up(step))
}
