import ./form { LidStyle }
import ./lid
import ./samples { Shape, plain_clay }
import ./sizing

fn card_of(form: Form) -> Card {
  for_piece(form, Piece { number: 1, wanted: 300, pot: sizing.size(form, plain_clay, 300, 200) }, 0)
}

fn has_row(form: Form, label: Str) -> Bool { card_of(form).rows.any(row => row.label == label) }

test "only a pot that swells has a belly" {
  expect has_row(Shape.moon_jar.form(), "Belly, inside")
  expect not has_row(Shape.cone.form(), "Belly, inside")
}

test "a pot with no foot has a base, and a narrow foot is left solid" {
  cone = Shape.cone.form()
  expect has_row(Form { ..cone, foot_mm: 0 }, "Base, outside")
  expect not has_row(Form { ..cone, foot_mm: 0 }, "Foot, outside")
  expect has_row(cone, "Foot, inside")

  pointed = Form { ..cone, outline: samples.outline_of([(0, 4), (60, 150)]), floor_mm: 8 }
  expect has_row(pointed, "Foot, outside") and not has_row(pointed, "Foot, inside")
}

test "a fraction of a millimeter in the form never reaches the card" (shape: Shape) {
  form = Form { ..shape.form(), wall_mm: 3.3, foot_mm: 4.4, glaze_mm: 0.7, headroom_mm: 2.5 }
  card = card_of(form)
  expect card.notes[1] == "Fired and glazed, it holds 300 ml with its headroom."
  expect card.rows.has(Row { label: "Wall", wet: 4, trimming: 4, fired: 3 })
  expect card.rows.has(Row { label: "Foot, height", wet: 6, trimming: 5, fired: 4 })
  expect card.rows.all(row => row.wet >= row.trimming >= row.fired > 0)
}

test "a lid's fired figures are rounded to the safe side too" {
  // Fired, the mouth is 80 mm and the rim 88. So the flange may be 75.8 mm, and the cover must be
  // 89.2. The nearest figures, 76 and 89, would leave no play and too little overhang.
  style = LidStyle { play_mm: 0.1, overhang_mm: 0.6 }
  form = Form { ..samples.form_of([(0, 88), (84, 88)]), kind: :jar, lid: style }
  jar = Piece { number: 1, wanted: 377.491, pot: sizing.size(form, plain_clay, 377.491, 200) }
  expect for_lid(form, jar, lid.fit(form, jar.pot), 0).rows[..2] == [
    Row { label: "Flange, at most", wet: 94, trimming: 90, fired: 75 },
    Row { label: "Cover, at least", wet: 112, trimming: 106, fired: 90 },
  ]
}
