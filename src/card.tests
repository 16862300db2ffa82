import ./form { Capacity, LidStyle }
import ./lid
import ./samples { Shape, plain_clay }
import ./sizing

const no_waste = Weighing { waste: 0, step: 1 }

fn card_of(form: Form) -> Card {
  piece = Piece { number: 1, wanted: 300, pot: sizing.size(form, plain_clay, 300, 200) }
  for_piece(form, piece, no_waste)
}

fn has_row(form: Form, label: Str) -> Bool { card_of(form).rows.any(row => row.label == label) }

test "only a pot that swells has a belly" {
  expect has_row(Shape.moon_jar.form(), "Belly, inside")
  expect not has_row(Shape.cone.form(), "Belly, inside")
}

test "an upright wall has no belly at any size, however its rib leans" (
  size: u8,
  base: u8,
  is_smooth: Bool,
) {
  // The wall rises from a base that's as wide as it is, or narrower.
  marks = [(0, 70 - Int(base) % 4 * 10), (10, 70), (80, 70)]
  form = Form { ..samples.form_of(marks), lines: if is_smooth { :smooth } else { :straight } }
  wanted = Capacity.units(50_000 + Int(size) * 3000)
  piece = Piece { number: 1, wanted, pot: sizing.size(form, plain_clay, wanted, 200) }
  expect not for_piece(form, piece, no_waste).rows.any(row => row.label.starts_with("Belly"))
}

test "a form that narrows has a belly only if it's wider somewhere than at its mouth" {
  expect has_row(samples.form_of([(0, 50), (40, 90), (60, 70), (80, 80)]), "Belly, outside")
  expect not has_row(samples.form_of([(0, 70), (40, 60), (80, 90)]), "Belly, outside")
}

test "a pot with no foot has a base, and a narrow foot is left solid" {
  cone = Shape.cone.form()
  expect has_row(Form { ..cone, foot_mm: 0 }, "Base, outside")
  expect not has_row(Form { ..cone, foot_mm: 0 }, "Foot, outside")
  expect has_row(cone, "Foot, inside")

  pointed = Form { ..cone, outline: samples.outline_of([(0, 4), (60, 150)]), floor_mm: 8 }
  expect has_row(pointed, "Foot, outside") and not has_row(pointed, "Foot, inside")
}

test "a fraction of a millimeter in the form never reaches the card" (shape: Shape) {
  form = Form { ..shape.form(), wall_mm: 3.3, foot_mm: 4.4, glaze_mm: 0.7, headroom_mm: 2.5 }
  card = card_of(form)
  expect card.notes[1] == "Fired and glazed, it holds 300 ml with its headroom."
  expect card.rows.has(Row { label: "Wall", wet: 4, trimming: 4, fired: 3 })
  expect card.rows.has(Row { label: "Foot, height", wet: 6, trimming: 5, fired: 4 })
  expect card.rows.all(row => row.wet >= row.trimming >= row.fired > 0)
}

test "a lid's fired figures are rounded to the safe side too" {
  // Fired, the mouth is 80 mm and the rim 88. So the flange may be 75.8 mm, and the cover must be
  // 89.2. The nearest figures, 76 and 89, would leave no play and too little overhang.
  style = LidStyle { play_mm: 0.1, overhang_mm: 0.6 }
  form = Form { ..samples.form_of([(0, 88), (84, 88)]), kind: :jar, lid: style }
  jar = Piece { number: 1, wanted: 377.491, pot: sizing.size(form, plain_clay, 377.491, 200) }
  expect for_lid(form, jar, lid.fit(form, jar.pot), no_waste).rows[..2] == [
    Row { label: "Flange, at most", wet: 94, trimming: 90, fired: 75 },
    Row { label: "Cover, at least", wet: 112, trimming: 106, fired: 90 },
  ]
}
