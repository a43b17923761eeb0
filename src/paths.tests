import ./dots { Coordinate }

fn dot(night: Night, x: Coordinate, y: Coordinate) -> Dot {
  Dot { id: night, night, x, y, magnitude: 20.0 }
}

test "two dots get the straight path through them" {
  expect best_path([dot(1, 1000, 2000), dot(3, 1100, 1940)]) == Path {
    x: Motion { start: 950, speed: 50, curve: 0 },
    y: Motion { start: 2030, speed: -30, curve: 0 },
  }
}

test "a third dot fits up to the limit of curve and tolerance, and no further" {
  // A curve of 5 bends it by 10, and missing each dot by 4 adds 16.
  for (third, does_fit) in [(1226, true), (1227, false), (1174, true), (1173, false)] {
    along_x = best_path([dot(1, 1000, 9), dot(2, 1100, 9), dot(3, third, 9)])
    along_y = best_path([dot(1, 9, 1000), dot(2, 9, 1100), dot(3, 9, third)])
    expect (along_x is not none) == does_fit and (along_y is not none) == does_fit
  }
}

test "the search area grows each night, and shrinks with each dot" {
  two = [dot(1, 1000, 2000), dot(2, 1100, 2000)]
  expect search_area(two, 3)
    == Area { x: Span { low: 1174, high: 1226 }, y: Span { low: 1974, high: 2026 } }

  expect search_area(two, 8)?.x == Span { low: 1434, high: 1966 }
  three = [dot(1, 1000, 2000), dot(2, 1100, 2000), dot(6, 1500, 2000)]
  expect search_area(three, 8)?.x == Span { low: 1664, high: 1736 }
}

test "dots at the ends of the sky and of the season are fitted" {
  (a, b) = (each(0, 4999), each(0, 4999))
  (first, second) = each((1, 2), (99, 100), (100, 99))
  dots = [dot(first, a, b), dot(second, b, a)]
  expect best_path(dots) is not none and search_area(dots, each(1, 100)) is not none
}

type EarlyNight = Int where 1 <= it <= 12
type Drift = Int where -60 <= it <= 60

// This is slow, and doesn't call the code that it checks.
fn plain_places(seen: [(Int, Int)], night: Int) -> List<Int> {
  var places = List<Int>()
  for curve in -5..=5 {
    for speed in -400..=400 {
      rests = seen.map(((n, at)) => at - speed * n - curve * n * n)
      for start in rests[0] - 4..=rests[0] + 4 {
        if rests.all(rest => (rest - start).abs() <= 4) {
          places.push(start + speed * night + curve * night * night)
        }
      }
    }
  }

  places
}

test "the search area is no larger than it has to be" (
  a: Drift,
  b: Drift,
  gap: EarlyNight,
  night: EarlyNight,
) {
  dots = [dot(2, 2000, 7), dot(3, 2000 + a, 7), dot(3 + gap, 2000 + a * (1 + gap) + b, 7)]
  places = plain_places(dots.map(it => (Int(it.night), Int(it.x))), night)
  area = search_area(dots, night)
  expect area?.x.low == places.min().map(it => it - 4)
  expect area?.x.high == places.max().map(it => it + 4)
}
