// The measuring card that goes with each piece.
import unicode
import ./clay { Clay, Stage }
import ./form { Form }
import ./lid { Calipers, Lid }
import ./lip
import ./outline
import ./plan { Piece }
import ./pot { Pot }
import ./units { Microns, WholeMm, milliliters, nearest_mm }
import ./weighing { Weighing }
import ./wording { piece_name }

pub data Row { label: Text, wet: WholeMm, trimming: WholeMm, fired: WholeMm }

pub data Card { title: Text, notes: List<Text>, rows: List<Row> }

pub const headings: List<Text> = ["Millimeters", "Wet", "Trimming", "Fired"]

pub fn Row.cells(self) -> List<Text> { [@label, "{@wet}", "{@trimming}", "{@fired}"] }

spec fn Card.says(self, words: Str) -> Bool {
  any note in @notes { note.starts_with(words) }
}

spec fn Card.gives_weight(self, grams: Int) -> Bool {
  @notes.size > 0 and @notes[0] == "Weigh out {grams} g of clay."
}

spec fn has_belly(rows: [Row]) -> Bool {
  any row in rows { row.label.starts_with("Belly") }
}

pub fn for_piece(form: Form, piece: Piece, weighing: Weighing) -> Card {
  // The card warns of a thin lip exactly when the piece's own trimming template has one.
  claim result.says("Thin lip")
    == lip.is_set_in(piece.pot.outside(:fired), form.wall_mm.units, 2 * form.wall_mm.units)

  // Only a form that narrows somewhere on its way up has a belly to measure.
  claim if has_belly(result.rows) {
    any i in 1..form.outline.size { form.outline[i].diameter < form.outline[i - 1].diameter }
  }

  claim result.gives_weight(weighing.grams_for(piece.pot))

  pot = piece.pot
  holds = milliliters(pot.capacity(form.glaze(), form.headroom()))
  level: Text = if form.headroom() == 0 { "to the brim" } else { "with its headroom" }
  var notes: List<Text> = [
    "Weigh out {weighing.grams_for(pot)} g of clay.",
    "Fired and glazed, it holds {holds} ml {level}.",
  ]

  if lip.thin_width(pot.outside(:fired), form.wall()) is some(width) {
    notes.push("Thin lip: fired, its outer {width} mm is under half as thick as the wall.")
  }

  Card {
    title: "No. {piece.number}: {piece_name(form, pot.clay, piece.wanted)}",
    notes,
    rows: gauge_rows(pot) + belly_rows(form, pot) + body_rows(form, pot) + foot_rows(form, pot),
  }
}

spec fn shows(row: Row, label: Str, calipers: Calipers) -> Bool {
  row.label == label
    and (row.wet, row.trimming, row.fired) == (calipers.wet, calipers.trimming, calipers.fired)
}

pub fn for_lid(form: Form, jar: Piece, lid: Lid, weighing: Weighing) -> Card {
  // The card has the very figures that were proved to fit the jar.
  claim result.rows.size >= 2
    and shows(result.rows[0], "Flange, at most", lid.flange)
    and shows(result.rows[1], "Cover, at least", lid.cover)

  claim not result.says("Thin lip")

  // The card warns of a lid that shifts by more than twice its play plus 2 mm, and of no other.
  claim result.says("Loose lid")
    == lid.shifts_over(jar.pot, form, 2 * form.lid_style().play_mm.units + 2000)

  claim result.gives_weight(weighing.grams_for(lid.pot))

  pot = lid.pot
  var notes: List<Text> = [
    "Weigh out {weighing.grams_for(pot)} g of clay.",
    "Throw it upside down, and dry it with its jar.",
  ]

  // Without this step, the proof takes a long search.
  prove not notes[0].starts_with("Loose lid") and not notes[1].starts_with("Loose lid")
  if lid.loose_shift(jar.pot, form) is some(shift) {
    notes.push("Loose lid: fired, it can shift {shift} mm from side to side.")
  }

  Card {
    title: "Lid for No. {jar.number}: {piece_name(form, pot.clay, jar.wanted)}",
    notes,
    rows: [
      calipers_row("Flange, at most", lid.flange),
      calipers_row("Cover, at least", lid.cover),
      upward_row("Flange, depth", pot.clay, form.lid_style().flange_mm.units),
      row("Whole height", stage => pot.outside(stage).height()),
      across_row("Wall", pot.clay, form.wall()),
    ] + gauge_rows(pot),
  }
}

// These were rounded to the safe side when the lid was sized, and not to the nearest.
fn calipers_row(label: Str, calipers: Calipers) -> Row {
  Row { label, wet: calipers.wet, trimming: calipers.trimming, fired: calipers.fired }
}

fn row(label: Str, length_at: fn(Stage) -> Microns) -> Row {
  Row {
    label,
    wet: nearest_mm(length_at(:wet)),
    trimming: nearest_mm(length_at(:trimming)),
    fired: nearest_mm(length_at(:fired)),
  }
}

fn across_row(label: Str, clay: Clay, fired: Microns) -> Row {
  row(label, stage => clay.across().resize(fired, :fired, stage))
}

fn upward_row(label: Str, clay: Clay, fired: Microns) -> Row {
  row(label, stage => clay.upward().resize(fired, :fired, stage))
}

fn gauge_rows(pot: Pot) -> List<Row> {
  claim not has_belly(result)

  [
    row("Gauge: mouth, inside", stage => 2 * pot.inside(stage).rim_radius()),
    row("Gauge: depth, inside", stage => pot.inside(stage).height()),
  ]
}

// A pot has a belly if its form narrows, and it's measurably wider somewhere than at its mouth. The
// rib alone can't tell, since an upright wall may lean in to meet the gauge.
fn belly_rows(form: Form, pot: Pot) -> List<Row> {
  claim result.is_empty() or outline.narrows(form.outline)

  if not outline.narrows(form.outline) { return [] }
  if nearest_mm(2 * pot.rib.widest_radius()) == nearest_mm(2 * pot.rib.rim_radius()) { return [] }
  [
    row("Belly, inside", stage => 2 * pot.inside(stage).widest_radius()),
    row("Belly, outside", stage => 2 * pot.belly_radius(form.wall(), stage)),
  ]
}

fn body_rows(form: Form, pot: Pot) -> List<Row> {
  claim not has_belly(result)

  [
    row("Rim, outside", stage => 2 * pot.outside(stage).rim_radius()),
    row("Whole height", stage => pot.outside(stage).height()),
    across_row("Wall", pot.clay, form.wall()),
    upward_row("Floor", pot.clay, form.floor()),
  ]
}

fn foot_rows(form: Form, pot: Pot) -> List<Row> {
  claim not has_belly(result)

  if form.foot() == 0 {
    return [row("Base, outside", stage => 2 * pot.outside(stage).base_radius())]
  }

  var rows: List<Row> = [
    upward_row("Floor and foot", pot.clay, form.floor() + form.foot()),
    upward_row("Foot, height", pot.clay, form.foot()),
    row("Foot, outside", stage => 2 * pot.outside(stage).base_radius()),
  ]

  // A foot that has no room for a hollow is left solid.
  hollow = 2 * pot.foot_hollow(form.foot(), form.wall())
  if nearest_mm(hollow) > 0 { rows.push(across_row("Foot, inside", pot.clay, hollow)) }
  rows
}

pub fn Card.plain_text(self) -> Text {
  grid = unicode.format_table([headings] + @rows.map(row => row.cells()), [
    :left,
    :right,
    :right,
    :right,
  ])
  var text = "{@title}\n"
  for note in @notes { text.add("  {note}\n") }
  for line in grid.lines() { text.add("  {line}\n") }
  text
}
