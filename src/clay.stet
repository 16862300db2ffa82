// How a clay's size changes between the wheel and the end of the glaze firing.
import json { Json }
import ./units { Microns, Name, Percent, whole }

// A pot is thrown wet, trimmed when it's leather-hard, and then fired.
pub type Stage = wet | trimming | fired

pub type Loss = Percent where 0 <= it <= 50

// How much of its wet length a test bar has lost by each stage.
pub data Shrinkage { trimming_percent: Loss, fired_percent: Loss }
  where trimming_percent <= fired_percent,
    "fired_percent is the whole loss from wet, so it can't be less than trimming_percent"

pub type Density = Decimal(3) where 1 <= it <= 3

pub data Clay {
  name: Name,
  shrinkage: Shrinkage,
  height_shrinkage: Shrinkage? = none,  // Thrown clay often loses more height than width.
  wet_grams_per_ml: Density = 1.9,
}

pub Clay is Json

// Returns how much of a wet length is left at a stage, in hundredths of a percent.
pub fn Shrinkage.left_at(self, stage: Stage) -> Int {
  claim 5000 <= result <= 10_000
  claim if stage is :wet { result == 10_000 }
  claim if stage is :trimming { result + @trimming_percent.units == 10_000 }
  claim if stage is :fired { result + @fired_percent.units == 10_000 }

  match stage {
    :wet => whole
    :trimming => whole - @trimming_percent.units
    :fired => whole - @fired_percent.units
  }
}

// Returns what a length at one stage measures at another, to the nearest micron.
pub fn Shrinkage.resize(self, length: Microns, from: Stage, to: Stage) -> Microns {
  claim 2 * (result * @left_at(from) - length * @left_at(to)).abs() <= @left_at(from)

  (2 * length * @left_at(to) + @left_at(from)).floor_div(2 * @left_at(from))
}

// A size that was worked back to an earlier stage shrinks to exactly the size that was wanted.
pub proof fn shrinks_back(shrinkage: Shrinkage, length: Microns, stage: Stage) {
  claim shrinkage.resize(shrinkage.resize(length, :fired, stage), stage, :fired) == length
}

pub fn Clay.across(self) -> Shrinkage { @shrinkage }

pub fn Clay.upward(self) -> Shrinkage { @height_shrinkage else @shrinkage }
