import ./fixtures { dot_at, track_of }

test "a pair of dots can be found again for five nights, and then is too vague" {
  track = track_of([dot_at(1, 1000), dot_at(2, 1100)])
  expect for_night(track, 3).aim == Pointing { x: 1200, y: 2000 }
  expect not for_night(track, 7).too_vague and for_night(track, 8).too_vague
}

test "the aim stays in the sky as the object leaves it" {
  track = track_of([dot_at(1, 190), dot_at(2, 90)])
  expect for_night(track, 3).x == FullSpan { low: -36, high: 16 }
  expect for_night(track, 3).aim == Pointing { x: 8, y: 2000 }
  expect for_night(track, 4).aim is none
}

// Returns the lowest and the highest place in the sky that a dot could be at on night n, after one
// at `first` on night 1 and one at `second` on night m. It calls none of the code that it checks.
fn plain_ends(first: Int, second: Int, m: Int, n: Int) -> (Int, Int)? {
  var places = List<Int>()
  for curve in -5..=5 {
    likely = (second - first) / (m - 1) - curve * (m + 1)
    for speed in likely - 9..=likely + 9 {
      for start in first - speed - curve - 4..=first - speed - curve + 4 {
        if (start + speed * m + curve * m * m - second).abs() > 4 { continue }
        for miss in -4..=4 { places.push(start + speed * n + curve * n * n + miss) }
      }
    }
  }

  places.retain(place => 0 <= place <= 4_999)
  (try places.min(), try places.max())
}

type Inset = Int where 0 <= it <= 400
type SecondNight = Int where 2 <= it <= 18

// Two places on one axis, by how far they are from one of its ends.
data NearEdge { is_high: Bool, first: Inset, second: Inset }

fn NearEdge.places(self) -> (Coordinate, Coordinate) {
  if @is_high { (4_999 - @first, 4_999 - @second) } else { (@first, @second) }
}

test "near any edge, the aim and the vagueness go by the places that a dot could be" (
  across: NearEdge,
  down: NearEdge,
  second_night: SecondNight,
) {
  ((x1, x2), (y1, y2)) = (across.places(), down.places())
  track = track_of([dot_at(1, x1, y1), dot_at(second_night, x2, y2)])
  for night in 1..=40 {
    search = for_night(track, night)
    if plain_ends(x1, x2, second_night, night) is some((left, right))
        and plain_ends(y1, y2, second_night, night) is some((top, bottom)) {
      expect search.aim == Pointing { x: (left + right) / 2, y: (top + bottom) / 2 }
      expect search.too_vague == (right - left > 500 or bottom - top > 500)
    } else {
      expect search.aim is none and not search.too_vague
    }
  }
}
