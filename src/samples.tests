// Clays, forms and surfaces that several modules' tests use.
import ./clay { Clay, Loss, Shrinkage }
import ./form { Form }
import ./outline { Diameter, Height, Mark, Outline }
import ./profile { Point, Profile }
import ./units { Microns }

pub const plain_clay = Clay {
  name: "Plain",
  shrinkage: Shrinkage { trimming_percent: 5, fired_percent: 20 },
}

// Returns a clay that loses up to 25.5% of its width, and up to 5% more of its height.
pub fn clay_losing(width: u8, extra_height: u8) -> Clay {
  across = Int(width) * 10
  Clay {
    name: "Drawn",
    shrinkage: losing(across),
    height_shrinkage: losing(across + Int(extra_height) * 2),
  }
}

fn losing(loss: Int) -> Shrinkage {
  Shrinkage { trimming_percent: Loss.units(loss / 3), fired_percent: Loss.units(loss) }
}

// Takes each mark's height and diameter.
pub fn outline_of(marks: [(Int, Int)]) -> Outline {
  marks.map(((height, diameter)) => Mark {
    height: Height.units(height * 1000),
    diameter: Diameter.units(diameter * 1000),
  })
}

pub fn form_of(marks: [(Int, Int)]) -> Form {
  Form {
    name: "Sample",
    kind: :cup,
    clays: ["Plain"],
    capacities_ml: [300],
    outline: outline_of(marks),
    wall_mm: 4,
    glaze_mm: 1,
    foot_mm: 4,
  }
}

pub type Shape = beaker | cone | round_bowl | dish | moon_jar | plum_vase

pub fn Shape.form(self) -> Form {
  form_of(match self {
    :beaker => [(0, 10), (10, 10)][..]
    :cone => [(0, 40), (60, 150)][..]
    :round_bowl => [(0, 60), (10, 104), (35, 142), (70, 160)][..]
    :dish => [(0, 100), (8, 170), (25, 200)][..]
    :moon_jar => [(0, 80), (95, 190), (175, 100), (190, 96)][..]
    :plum_vase => [(0, 100), (60, 96), (220, 190), (280, 70), (300, 70)][..]
  })
}

// Takes each point's radius and height, in the order of a Point's fields.
pub fn profile_of(points: [(Microns, Microns)]) -> Profile {
  Profile { points: points.map(((radius, height)) => Point { radius, height }) }
}

pub fn cylinder(radius: Microns, height: Microns) -> Profile {
  profile_of([(radius, 0), (radius, height)])
}
