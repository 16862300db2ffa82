import ./samples { Shape, plain_clay }
import ./sizing

fn card_of(form: Form) -> Card {
  for_piece(form, Piece { number: 1, wanted: 300, pot: sizing.size(form, plain_clay, 300, 200) }, 0)
}

fn has_row(form: Form, label: Str) -> Bool { card_of(form).rows.any(row => row.label == label) }

test "only a pot that swells has a belly" {
  expect has_row(Shape.moon_jar.form(), "Belly, inside")
  expect not has_row(Shape.cone.form(), "Belly, inside")
}

test "a pot with no foot has a base, and a narrow foot is left solid" {
  cone = Shape.cone.form()
  expect has_row(Form { ..cone, foot_mm: 0 }, "Base, outside")
  expect not has_row(Form { ..cone, foot_mm: 0 }, "Foot, outside")
  expect has_row(cone, "Foot, inside")

  pointed = Form { ..cone, outline: samples.outline_of([(0, 4), (60, 150)]), floor_mm: 8 }
  expect has_row(pointed, "Foot, outside") and not has_row(pointed, "Foot, inside")
}

test "a fraction of a millimeter in the form never reaches the card" (shape: Shape) {
  form = Form { ..shape.form(), wall_mm: 3.3, foot_mm: 4.4, glaze_mm: 0.7, headroom_mm: 2.5 }
  card = card_of(form)
  expect card.notes[1] == "Fired and glazed, it holds 300 ml with its headroom."
  expect card.rows.has(Row { label: "Wall", wet: 4, trimming: 4, fired: 3 })
  expect card.rows.has(Row { label: "Foot, height", wet: 6, trimming: 5, fired: 4 })
  expect card.rows.all(row => row.wet >= row.trimming >= row.fired > 0)
}
