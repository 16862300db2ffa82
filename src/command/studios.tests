// Writes studios' files for the tests of the command. A test starts from a form, and names the
// fields that it changes. A field that's none is left out of the file, so it gets its default.
//
// These aren't the program's own types, so that a test spells each name itself, and can write a
// file that's wrong.

pub type Number = Decimal(3)

// Each shrinkage is a trimming and a fired percentage.
pub data ClayEntry {
  name: Text,
  shrinkage: (Number, Number),
  height_shrinkage: (Number, Number)? = none,
  wet_grams_per_ml: Number? = none,
}

pub data FormEntry {
  name: Text,
  kind: Text,
  clays: List<Text>,
  capacities_ml: List<Number>,
  outline: List<(Number, Number)>,  // Each mark's height and diameter.
  lines: Text? = none,
  wall_mm: Number,
  glaze_mm: Number,
  floor_mm: Number? = none,
  foot_mm: Number? = none,
  headroom_mm: Number? = none,
  lid: Text? = none,  // This is JSON, and so is `nest`.
  nest: Text? = none,
}

pub data StudioFile {
  clays: List<ClayEntry> = [plain, buan, gangjin, icheon],
  forms: List<FormEntry>,
  tolerance_percent: Number? = none,
  waste_percent: Number? = none,
  scale_step_g: Number? = none,
  nesting_gap_mm: Number? = none,
}

// This one's figures are easy to work by hand.
pub const plain = ClayEntry { name: "Plain", shrinkage: (5, 20) }

const buan = ClayEntry { name: "Buan", shrinkage: (5, 14) }

// These two are the example's.
const gangjin = ClayEntry { name: "Gangjin", shrinkage: (5.5, 14), height_shrinkage: (6, 15.5) }
const icheon = ClayEntry { name: "Icheon", shrinkage: (4.5, 12), wet_grams_per_ml: 1.85 }

// When it's wet, this is 110 mm wide and high, with a hollow that's 100 mm wide and deep.
pub const even_cup = FormEntry {
  name: "Cup",
  kind: "cup",
  clays: ["Plain"],
  capacities_ml: [377.491],
  outline: [(0, 88), (84, 88)],
  wall_mm: 4,
  glaze_mm: 1,
  foot_mm: 4,
}

pub const even_jar = FormEntry { ..even_cup, kind: "jar" }

// Both of these have a thin lip.
pub const flat_lipped_dishes = FormEntry {
  name: "Dish",
  kind: "bowl",
  clays: ["Buan"],
  capacities_ml: [120, 250],
  outline: [(0, 70), (10, 110), (28, 140), (30, 200)],
  lines: "straight",
  wall_mm: 4,
  glaze_mm: 0.8,
  foot_mm: 5,
}

pub const cylinder = FormEntry {
  name: "Cylinder",
  kind: "cup",
  clays: ["Buan"],
  capacities_ml: [200],
  outline: [(0, 70), (80, 70)],
  wall_mm: 4,
  glaze_mm: 0.8,
  foot_mm: 5,
}

// The larger of these has a loose lid.
pub const flared_jars = FormEntry {
  name: "Jar",
  kind: "jar",
  clays: ["Buan"],
  capacities_ml: [1500, 4000],
  outline: [(0, 80), (45, 132), (95, 160), (126, 128), (138, 84), (144, 84), (154, 110)],
  wall_mm: 5,
  glaze_mm: 0.8,
  foot_mm: 5,
}

pub const tea_cup = FormEntry {
  name: "Tea cup",
  kind: "cup",
  clays: ["Gangjin"],
  capacities_ml: [120],
  outline: [(0, 34), (8, 56), (26, 69), (42, 72), (50, 77)],
  wall_mm: 3,
  glaze_mm: 0.7,
  floor_mm: 4,
  foot_mm: 5,
  headroom_mm: 5,
}

// These are Nos. 1 to 4 in the example.
pub const four_tea_cups = FormEntry {
  ..tea_cup,
  clays: ["Gangjin", "Icheon"],
  capacities_ml: [60, 120],
}

pub const temple_bowl = FormEntry {
  name: "Temple bowl",
  kind: "bowl",
  clays: ["Gangjin"],
  capacities_ml: [900],
  outline: [(0, 60), (10, 104), (35, 142), (70, 160)],
  wall_mm: 4,
  glaze_mm: 0.8,
  floor_mm: 5,
  foot_mm: 5,
}

pub const honey_jars = FormEntry {
  name: "Honey jar",
  kind: "jar",
  clays: ["Icheon"],
  capacities_ml: [500, 4000],
  outline: [(0, 80), (45, 132), (95, 160), (128, 128), (138, 90), (152, 88)],
  wall_mm: 5,
  glaze_mm: 0.8,
  floor_mm: 6,
  foot_mm: 6,
}

pub fn studio_of(form: FormEntry) -> StudioFile { StudioFile { forms: [form] } }

// The first line opens the file. Each clay has a line, then the settings have one, and then each
// form.
pub fn StudioFile.text(self) -> Text {
  settings = [
    number_field("tolerance_percent", @tolerance_percent),
    number_field("waste_percent", @waste_percent),
    number_field("scale_step_g", @scale_step_g),
    number_field("nesting_gap_mm", @nesting_gap_mm),
  ]

  clays = @clays.map(clay => clay.text()).join(",\n")
  forms = @forms.map(form => form.text()).join(",\n")
  object([field("clays", "[\n{clays}\n]")][..] + settings + [field("forms", "[\n{forms}\n]")])
}

fn ClayEntry.text(self) -> Text {
  object([
    field("name", quoted(@name)),
    field("shrinkage", shrinkage_text(@shrinkage)),
    field("height_shrinkage", @height_shrinkage.map(pair => shrinkage_text(pair))),
    number_field("wet_grams_per_ml", @wet_grams_per_ml),
  ])
}

fn shrinkage_text(pair: (Number, Number)) -> Text {
  object([number_field("trimming_percent", pair.0), number_field("fired_percent", pair.1)])
}

fn FormEntry.text(self) -> Text {
  marks = @outline.map(((height, diameter)) => object([
    number_field("height", height),
    number_field("diameter", diameter),
  ]))

  object([
    field("name", quoted(@name)),
    field("kind", quoted(@kind)),
    field("clays", array(@clays.map(name => quoted(name)))),
    field("capacities_ml", array(@capacities_ml.map(capacity => written(capacity)))),
    field("outline", array(marks)),
    field("lines", @lines.map(lines => quoted(lines))),
    number_field("wall_mm", @wall_mm),
    number_field("glaze_mm", @glaze_mm),
    number_field("floor_mm", @floor_mm),
    number_field("foot_mm", @foot_mm),
    number_field("headroom_mm", @headroom_mm),
    field("lid", @lid),
    field("nest", @nest),
  ])
}

pub fn written(number: Number) -> Text { number.text().without_trailing_zeros() }

fn quoted(text: Str) -> Text { "\"{text}\"" }

fn field(name: Str, value: Text?) -> Text? { "{quoted(name)}: {try value}" }

fn number_field(name: Str, number: Number?) -> Text? { field(name, written(try number)) }

fn object(fields: [Text?]) -> Text { "\{{fields.filter_map(given => given).join(", ")}}" }

fn array(items: [Text]) -> Text { "[{items.join(", ")}]" }
