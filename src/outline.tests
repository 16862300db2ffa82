fn mark(height: Int, diameter: Int) -> Mark {
  Mark { height: Height.units(height * 1000), diameter: Diameter.units(diameter * 1000) }
}

test "straight lines keep just the marks, scaled and measured from the lowest" {
  curve = Curve.through([mark(5, 4), mark(6, 10), mark(9, 12)], :straight)
  expect curve.aspect() == 3.0
  expect curve.profile(40_000, 44_000).points == [
    Point { radius: 20_000, height: 0 },
    Point { radius: 50_000, height: 11_000 },
    Point { radius: 60_000, height: 44_000 },
  ]
}

test "a smooth curve through two marks is straight" {
  cone = Curve.through([mark(0, 20), mark(50, 120)], :smooth).profile(50_000, 50_000)
  expect cone.points.all(point => (point.radius - 10_000 - point.height).abs() <= 1)
}

test "a smooth curve rounds a belly out" {
  jar = Curve.through([mark(0, 40), mark(50, 100), mark(100, 40)], :smooth)
    .profile(100_000, 100_000)
  expect jar.coat_radius(25_000, 0, :outward) / 100 == 406  // A straight line gives 35 mm.
  expect jar.coat_radius(75_000, 0, :outward) / 100 == 406
}

test "a smooth curve meets every mark, and never bulges past its neighbors" (
  steps: List<(u8, u8)>,
) {
  var marks: List<Mark> = [mark(0, 30), mark(3, 60)]
  for (rise, diameter) in steps {
    marks.push(mark(marks[marks.size - 1].height.units / 1000 + 1 + rise, 1 + Int(diameter)))
  }

  top = marks[marks.size - 1].height.units
  points = Curve.through(marks, :smooth).profile(top, top).points
  for i in 1..marks.size {
    (low, high) = (marks[i - 1], marks[i])
    expect points.has(Point { radius: high.diameter.units / 2, height: high.height.units })
    for point in points.filter(point => low.height.units < point.height < high.height.units) {
      expect 2 * point.radius >= min(low.diameter.units, high.diameter.units)
      expect 2 * point.radius <= max(low.diameter.units, high.diameter.units)
    }
  }
}

expect not is_rising([mark(0, 1)]) and not is_rising([mark(1, 1), mark(1, 2)])
