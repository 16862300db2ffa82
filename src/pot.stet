// One piece of clay, known by its two templates. All that's said about a piece is worked out by
// shrinking these, so it's true of what the potter is handed.
import ./clay { Clay, Stage }
import ./profile { Profile }
import ./units { Microns, whole }

pub data Pot {
  clay: Clay,
  rib: Profile,      // The wet inside, from the top of the floor.
  trimmed: Profile,  // The leather-hard outside, from the table.
}

pub fn Pot.inside(self, stage: Stage) -> Profile { @rib.resized(@clay, :wet, stage) }

pub fn Pot.outside(self, stage: Stage) -> Profile { @trimmed.resized(@clay, :trimming, stage) }

// Returns the widest radius of the outside within a fired wall's thickness above or below where the
// inside is widest. The rim or the base may be wider still.
pub fn Pot.belly_radius(self, wall: Microns, stage: Stage) -> Microns {
  (inside, outside) = (@inside(:fired), @outside(:fired))
  (floor, widest) = (outside.height() - inside.height(), @rib.widest_radius())
  var fired = 0
  for at, point in @rib.points {
    if point.radius < widest { continue }
    fired = max(fired, outside.widest_near(floor + inside.points[at].height, wall))
  }

  // Going by the template rounds it as the rest of the outside is rounded.
  across = @clay.across()
  across.resize(across.resize(fired, :fired, :trimming), :trimming, stage)
}

// A foot ring that's as thick as the wall may leave this much less clay above it.
const foot_wall_allowance: Microns = 100

// Returns the fired radius of the upright hollow in a foot of this height, which is 0 or less if
// there's no room for one.
pub fn Pot.foot_hollow(self, foot: Microns, wall: Microns) -> Microns {
  outside = @outside(:fired)
  ring = outside.base_radius() - wall

  // The foot is upright, so the hollow comes closest to the outside at its top.
  keeps_wall = ring <= outside.coat_radius(foot, wall - foot_wall_allowance, :inward)
  if keeps_wall { ring } else { outside.coat_radius(foot, wall, :inward) }
}

// Returns the microliters that the pot holds once it's fired and glazed, when it's filled to
// `headroom` below its rim. Returns 0 if the glaze would fill or close it.
pub fn Pot.capacity(self, glaze: Microns, headroom: Microns) -> Int {
  glazed_capacity(@inside(:fired), glaze, headroom)
}

pub fn glazed_capacity(fired_inside: Profile, glaze: Microns, headroom: Microns) -> Int {
  glazed = fired_inside.hollow(glaze, glaze) else return 0
  glazed.volume_below(glazed.height() - headroom)
}

// Returns the grams of wet clay to weigh out. The foot counts as solid, since it's hollowed later.
// `waste` is what's added for slurry and trimmings, in hundredths of a percent.
pub fn Pot.grams(self, waste: Int) -> Int {
  microliters = @outside(:wet).volume() - @rib.volume()
  grams_to_weigh(microliters, @clay.wet_grams_per_ml.units, waste)
}

fn grams_to_weigh(microliters: Int, mg_per_ml: Int, waste: Int) -> Int {
  // The weight is never short, and is less than a gram over.
  claim result * 1_000_000 * 10_000 >= microliters * mg_per_ml * (10_000 + waste)
  claim (result - 1) * 1_000_000 * 10_000 < microliters * mg_per_ml * (10_000 + waste)

  micrograms = microliters * mg_per_ml
  micrograms.mul_div(whole + waste, 1_000_000 * whole, :ceiling) else panic("a weight fits an Int")
}
