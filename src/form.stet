// What the master says about one form. Every length is that of the fired pot.
import json { Json }
import ./outline { Lines, Outline }
import ./units { Microns, Name }

pub type Kind = cup | bowl | jar

// A length's `units` are microns, and a capacity's are microliters.
pub type Length = Decimal(3) where 0 <= it <= 500
pub type Thickness = Decimal(3) where 1 <= it <= 100
pub type Glaze = Decimal(3) where 0 <= it <= 10
pub type Capacity = Decimal(3) where 1 <= it <= 1_000_000

pub type Capacities = List<Capacity> where it.size > 0, "needs at least one capacity"
pub type ClayNames = List<Name> where it.size > 0, "needs at least one clay"

pub type Play = Decimal(3) where 0.1 <= it <= 10

pub data LidStyle {
  play_mm: Play = 0.5,       // Between the glazed flange and the glazed mouth, on each side.
  flange_mm: Thickness = 6,  // How far the flange drops into the mouth.
  overhang_mm: Length = 2,   // How far the cover reaches past the rim.
  rise_mm: Length = 8,       // How high the dome is.
}

pub type BowlCount = Int where 0 <= it <= 12
pub type Step = Int where 1 <= it <= 1000

// In a form with `nest`, no capacity is more than this many steps.
pub const most_steps = 1000

// Asks for bowls that nest with the listed ones.
pub data Nest {
  inside: BowlCount = 0,         // How many to add inside the smallest.
  outside: BowlCount = 0,        // How many to add around the largest.
  step_ml: Step = 10,            // A found capacity is a whole number of these.
  above_rim_mm: Length? = none,  // How far a rim may stand above that of the bowl that it sits in.
} where inside + outside > 0, "inside and outside can't both be 0"

// Returns a step's microliters.
pub fn Nest.step(self) -> Int { @step_ml * 1000 }

// The outline is scaled to each capacity. The lengths stay the same throughout a set.
pub data Form {
  name: Name,
  kind: Kind,
  clays: ClayNames,
  capacities_ml: Capacities,
  outline: Outline,
  lines: Lines = :smooth,
  wall_mm: Thickness,
  glaze_mm: Glaze,
  floor_mm: Thickness? = none,
  foot_mm: Length = 0,
  headroom_mm: Length = 0,
  lid: LidStyle? = none,
  nest: Nest? = none,
}
  where kind is :jar or lid is none, "only a jar has a lid",
    kind is :bowl or nest is none, "only a bowl can have nest"

pub Form is Json

pub fn Form.wall(self) -> Microns { @wall_mm.units }

pub fn Form.floor(self) -> Microns { (@floor_mm else @wall_mm).units }

pub fn Form.foot(self) -> Microns { @foot_mm.units }

pub fn Form.glaze(self) -> Microns { @glaze_mm.units }

pub fn Form.headroom(self) -> Microns { @headroom_mm.units }

pub fn Form.lid_style(self) -> LidStyle { @lid else LidStyle {} }
