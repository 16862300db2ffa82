import ./samples { Shape, plain_clay }
import ./sizing

fn attribute(svg: Html, name: Str) -> Text {
  rest = svg.text().cut_text(" {name}=\"").1 else panic("there's no {name}")
  rest.cut('"').0
}

fn beaker() -> Pot {
  sizing.size(samples.form_of([(0, 88), (84, 88)]), plain_clay, 377.491, 200)
}

test "a rib is drawn from the axis, in real millimeters" {
  [part] = draw("No. 1", beaker(), :wet_inside) else panic("it fits on a sheet")
  expect part.caption == "No. 1, wet inside"
  expect attribute(part.svg, "width") == "60mm" and attribute(part.svg, "height") == "110mm"
  expect attribute(part.svg, "viewBox") == "-5 -5 60 110"

  points = attribute(part.svg, "points")
  expect points.starts_with("50.000,100.000 ")
    and points.ends_with(" 50.000,0.000 0,0 0,100.000 50.000,100.000")
}

test "each outside template is drawn at its own stage" {
  expect attribute(draw("No. 1", beaker(), :wet_outside)[0].svg, "points")
    .starts_with("55.000,110.000 ")
  expect attribute(draw("No. 1", beaker(), :trimming_outside)[0].svg, "points")
    .starts_with("52.250,104.500 ")
}

test "a trimming template has a grip and a heel, which are both on the paper" {
  svg = draw("No. 1", beaker(), :trimming_outside)[0].svg
  expect attribute(svg, "points").ends_with(" 73,0 73,110.500 52.250,110.500")
  expect attribute(svg, "viewBox") == "47 -5 31 121"
}

test "a large template is cut into overlapping parts, and never scaled down" {
  parts = draw("No. 2", sizing.size(Shape.moon_jar.form(), plain_clay, 20_000, 200), :wet_inside)
  expect parts.map(part => attribute(part.svg, "viewBox")) == [
    "-5 -5 180 220", "165 -5 59 220", "-5 205 180 220", "165 205 59 220", "-5 415 180 32",
    "165 415 59 32",
  ]
  expect parts[2].caption == "No. 2, wet inside: row 2 of 3, column 1 of 2"
  expect attribute(parts[0].svg, "width") == "180mm"
    and attribute(parts[0].svg, "height") == "220mm"
  expect parts[0].svg.text().contains(`d="M165,-5V215M-5,205H175"`)
  expect parts[parts.size - 1].svg.text().contains(`d=""`)
}

test spans {
  180, 180 => [Span { start: 0, size: 180 }]
  181, 180 => [Span { start: 0, size: 180 }, Span { start: 170, size: 11 }]
}
