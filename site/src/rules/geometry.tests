const path = Line { from: at(0, 0), to: at(100, 0) }

expect at(3, 4).length() == 5.0
expect at(3, 4).with_length(10) == at(6, 8)
expect at(0, 0).with_length(10) == at(0, 0)
expect at(3, 4).limited_to(10) == at(3, 4)
expect at(30, -40).limited_to(10) == at(6, -8)
expect at(0, -1).turned_right() == at(1, 0)

test "the nearest place on a line is never past its ends" {
  expect path.nearest_to(at(25, 40)) == at(25, 0)
  expect path.nearest_to(at(-30, 40)) == at(0, 0)
  expect path.nearest_to(at(130, 40)) == at(100, 0)
  expect path.distance_to(at(130, 40)) == 50.0
}

type Coordinate = Int where 0 <= it <= 200
data Place { x: Coordinate, y: Coordinate }

fn line_between(from: Place, to: Place) -> Line {
  Line { from: at(F64(from.x), F64(from.y)), to: at(F64(to.x), F64(to.y)) }
}

// Places along a line, less than 3 cm apart.
fn samples(line: Line) -> List<Vector> {
  List.filled_by(101, step => line.from + (line.to - line.from) * (F64(step) / 100.0))
}

test "the gap between two lines is what sampling finds" (a: Place, b: Place, c: Place, d: Place) {
  (first, second) = (line_between(a, b), line_between(c, d))
  others = samples(second)
  var sampled = F64.infinity()
  for place in samples(first) {
    for other in others { sampled = min(sampled, place.distance_to(other)) }
  }

  expect sampled - 3.0 < first.gap_to(second) < sampled + 0.001
}
