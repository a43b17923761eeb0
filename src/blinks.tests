import ./dots { Coordinate, Magnitude }
import ./heavens { Pointing }

const first = Dot { id: 10_001, night: 1, x: 1000, y: 2000, magnitude: 20.0 }

fn twin_among(others: [Dot]) -> Int? {
  mark(Logbook { fields: [], dots: [first] + others }, first).twin
}

test "a twin is from another night, alike, and within 8 units on each axis" {
  (dx, dy, tenths) = (each(-9, -8, 8, 9), each(-9, -8, 8, 9), each(-5, -4, 4, 5))
  magnitude = first.magnitude + Magnitude.units(tenths)
  other = Dot { id: 20_002, night: 2, x: first.x + dx, y: first.y + dy, magnitude }
  is_twin = dx.abs() == 8 and dy.abs() == 8 and tenths.abs() == 4
  expect twin_among([other]) == if is_twin { some(20_002) } else { none }
  expect twin_among([Dot { ..other, id: 10_002, night: 1 }]) is none
}

test "of several twins, the lowest id is named, and not the nearest" {
  (near, far) =
    (Dot { ..first, id: 30_001, night: 3 }, Dot { ..first, id: 20_009, night: 2, x: 993 })
  expect twin_among([near, far]) == 20_009 and twin_among([far, near]) == 20_009
}

fn field(night: Night, x: Coordinate, y: Coordinate, limit: Magnitude?) -> Field {
  Field { night, pointing: Pointing { x, y }, limit }
}

fn mark_after(fields: [Field], dot: Dot) -> Mark { mark(Logbook { fields, dots: [dot] }, dot).mark }

test "a dot is transient only if one field of another night would have shown a star there" {
  expect mark_after([field(2, each(758, 1242), each(1758, 2242), 20.4)], first) == :transient
  expect mark_after([field(2, 1000, 2000, each(some(20.3), none))], first) == :unchecked
  expect mark_after([field(1, 1000, 2000, 22.0)], first) == :unchecked

  // Together these cover the square, but none does alone.
  around = [(757, 2000), (1243, 2000), (1000, 1757), (1000, 2243)]
  expect mark_after(around.map(((x, y)) => field(2, x, y, 22.0)), first) == :unchecked
}

test "a dot within 8 units of the sky's edge is never transient" {
  (x, y) = (each(7, 8, 4991, 4992), each(7, 8, 4991, 4992))
  expected = if x is 8 | 4991 and y is 8 | 4991 { Mark.transient } else { :unchecked }
  expect mark_after([field(2, x, y, 22.0)], Dot { ..first, x, y }) == expected
}
