import ./fixtures { dot_at }

test "two dots get the straight path through them" {
  expect best_path([dot_at(1, 1000, 2000), dot_at(3, 1100, 1940)]) == Path {
    x: Motion { start: 950, speed: 50, curve: 0 },
    y: Motion { start: 2030, speed: -30, curve: 0 },
  }
}

test "a third dot fits up to the limit of curve and tolerance, and no further" {
  // A curve of 5 bends it by 10, and missing each dot by 4 adds 16.
  for (third, does_fit) in [(1226, true), (1227, false), (1174, true), (1173, false)] {
    along_x = best_path([dot_at(1, 1000, 9), dot_at(2, 1100, 9), dot_at(3, third, 9)])
    along_y = best_path([dot_at(1, 9, 1000), dot_at(2, 9, 1100), dot_at(3, 9, third)])
    expect (along_x is not none) == does_fit and (along_y is not none) == does_fit
  }
}

test "two dots that are 18 or more nights apart may fit no path, since speeds are whole" {
  for (gap, misfits) in [(17, 0), (18, 1), (99, 82)] {
    pairs = List.filled_by(gap, moved => [dot_at(1, 1000, 9), dot_at(1 + gap, 1000 + moved, 9)])
    expect pairs.count(pair => best_path(pair) is none) == misfits
  }
}

test "the search area grows each night, and shrinks with each dot" {
  two = [dot_at(1, 1000, 2000), dot_at(2, 1100, 2000)]
  expect search_area(two, 3) == Area {
    x: Extent {
      full: FullSpan { low: 1174, high: 1226 },
      in_sky: SpanInSky { low: 1174, high: 1226 },
    },
    y: Extent {
      full: FullSpan { low: 1974, high: 2026 },
      in_sky: SpanInSky { low: 1974, high: 2026 },
    },
  }

  expect search_area(two, 8)?.x.full == FullSpan { low: 1434, high: 1966 }
  three = [dot_at(1, 1000, 2000), dot_at(2, 1100, 2000), dot_at(6, 1500, 2000)]
  expect search_area(three, 8)?.x.full == FullSpan { low: 1664, high: 1736 }
}

test "an object can leave a dot in the sky from up to 4 units outside it" {
  expect span_in_sky([-5, 5_004]) is none
  expect span_in_sky([-4, 5_004]) == SpanInSky { low: 0, high: 0 }
  expect span_in_sky([5_003, -5]) == SpanInSky { low: 4_999, high: 4_999 }
  expect span_in_sky([516, -5, 25]) == SpanInSky { low: 21, high: 520 }
}

test "dots at the ends of the sky and of the season are fitted" {
  (a, b) = (each(0, 4999), each(0, 4999))
  (first, second) = each((1, 2), (99, 100), (100, 99))
  dots = [dot_at(first, a, b), dot_at(second, b, a)]
  expect best_path(dots) is not none and search_area(dots, each(1, 100)) is not none
}

type EarlyNight = Int where 1 <= it <= 12
type Drift = Int where -60 <= it <= 60

// This is slow, and doesn't call the code that it checks.
fn plain_motions(seen: [(Int, Int)]) -> List<Motion> {
  var motions = List<Motion>()
  for curve in -5..=5 {
    for speed in -400..=400 {
      rests = seen.map(((n, at)) => at - speed * n - curve * n * n)
      for start in rests[0] - 4..=rests[0] + 4 {
        if rests.all(rest => (rest - start).abs() <= 4) {
          motions.push(Motion { start, speed, curve })
        }
      }
    }
  }

  motions
}

fn plain_places(seen: [(Int, Int)], night: Int) -> List<Int> {
  plain_motions(seen).map(it => it.start + it.speed * night + it.curve * night * night)
}

test "the search area is no larger than it has to be" (
  a: Drift,
  b: Drift,
  gap: EarlyNight,
  night: EarlyNight,
) {
  dots = [dot_at(2, 2000, 7), dot_at(3, 2000 + a, 7), dot_at(3 + gap, 2000 + a * (1 + gap) + b, 7)]
  places = plain_places(dots.map(it => (Int(it.night), Int(it.x))), night)
  area = search_area(dots, night)
  expect area?.x.full.low == places.min().map(it => it - 4)
  expect area?.x.full.high == places.max().map(it => it + 4)
}

test "three dots that are exactly on a curve get that curve, though straighter paths fit" {
  expect best_path([dot_at(1, 1002, 1999), dot_at(2, 1108, 1996), dot_at(3, 1218, 1991)]) == Path {
    x: Motion { start: 900, speed: 100, curve: 2 },
    y: Motion { start: 2000, speed: 0, curve: -1 },
  }
}

type Misses = List<Miss> where 3 <= it.size <= 6

test "three or more dots get the closest of the paths that fit, and then the straightest" (
  speed: Drift,
  curve: Curve,
  misses: Misses,
) {
  seen = List.filled_by(misses.size, i => (i + 1, 2000 + speed * i + curve * i * i + misses[i]))
  along_x = best_path(seen.map(((night, at)) => dot_at(night, at, 7))) else panic("they fit")
  along_y = best_path(seen.map(((night, at)) => dot_at(night, 7, at))) else panic("they fit")
  expect along_x.x == along_y.y
  expect plain_motions(seen).map(it => plain_score(it, seen)).min() == plain_score(along_x.x, seen)
}

fn plain_score(motion: Motion, seen: [(Int, Int)]) -> (Int, Int) {
  misses = seen.map(((n, at)) => motion.start + motion.speed * n + motion.curve * n * n - at)
  (misses.sum(miss => miss * miss), motion.curve * motion.curve)
}
