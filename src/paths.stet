// Fits paths to dots, and predicts where to look next.
//
// The two axes are independent, and on each an object is at `start + speed·n + curve·n²` on night
// n. All three numbers are whole, so fewer than a thousand motions can pass near two dots. The fit
// lists every one of them, which makes both its verdict and the search area exact.
import json { Json }
import ./dots { Axis, Coordinate, Dot, Night, sky_size, tolerance }

// What "gently curving" means.
pub const max_curve = 5

pub type Curve = Int where -max_curve <= it <= max_curve

// These two are wide enough for any motion that's in the sky on two nights.
pub type Speed = Int where -10_000 <= it <= 10_000
pub type Start = Int where -2_000_000 <= it <= 2_000_000

pub data Motion is Json { start: Start, speed: Speed, curve: Curve }
pub data Path is Json { x: Motion, y: Motion }

pub fn Motion.at(self, night: Night) -> Int { @start + @speed * night + @curve * night * night }

// The claims' own definition of "within tolerance", which shares nothing with the code.
pub spec fn passes_near(motion: Motion, night: Int, at: Int) -> Bool {
  -4 <= motion.start + motion.speed * night + motion.curve * night * night - at <= 4
}

pub spec fn fits(path: Path, dots: [Dot]) -> Bool {
  every dot in dots {
    passes_near(path.x, dot.night, dot.x) and passes_near(path.y, dot.night, dot.y)
  }
}

spec fn fits_on(axis: Axis, motion: Motion, dots: [Dot]) -> Bool {
  every dot in dots { passes_near(motion, dot.night, dot.on(axis)) }
}

// Whether a motion that fits the dots could leave this night's dot at this place on the axis.
pub spec fn could_reach(dots: [Dot], axis: Axis, night: Int, at: Int) -> Bool {
  any motion: Motion {
    fits_on(axis, motion, dots) and passes_near(motion, night, at)
  }
}

// Whether no path that fits is closer to the dots, on either axis.
pub spec fn is_best(best: Path, dots: [Dot]) -> Bool {
  every path: Path {
    if fits(path, dots) {
      is_no_worse(best.x, path.x, dots, :x) and is_no_worse(best.y, path.y, dots, :y)
    }
  }
}

// By least squares, and among equals by which is straighter.
spec fn is_no_worse(a: Motion, b: Motion, dots: [Dot], axis: Axis) -> Bool {
  (a_error, b_error) = (squared_error(a, dots, axis), squared_error(b, dots, axis))
  a_error < b_error or (a_error == b_error and a.curve.abs() <= b.curve.abs())
}

spec fn squared_error(motion: Motion, dots: [Dot], axis: Axis) -> Int {
  dots.sum(dot => {
    miss =
      motion.start + motion.speed * dot.night + motion.curve * dot.night * dot.night - dot.on(axis)
    miss * miss
  })
}

// It takes two nights to see anything move.
pub fn can_be_fitted(dots: [Dot]) -> Bool { dots.size >= 2 and dots[0].night != dots[1].night }

// Returns the path that's closest to the dots, or none if no path is within tolerance of them all.
pub fn best_path(dots: [Dot]) -> Path? {
  require can_be_fitted(dots)
  claim if result is some(path) { fits(path, dots) }
  claim every path: Path {
    if fits(path, dots) { result is not none }
  }

  claim if result is some(path) { is_best(path, dots) }

  Path { x: try best_motion(dots, :x), y: try best_motion(dots, :y) }
}

// Goes by least squares, and among equals takes the straightest.
fn best_motion(dots: [Dot], axis: Axis) -> Motion? {
  require can_be_fitted(dots)
  claim every motion: Motion {
    if fits_on(axis, motion, dots) {
      result is some(best) and is_no_worse(best, motion, dots, axis)
    }
  }

  motions_near(dots, axis).min_by(motion => (motion.error(dots, axis), motion.curve.abs()))
}

fn Motion.error(self, dots: [Dot], axis: Axis) -> Int {
  claim result == squared_error(self, dots, axis)

  dots.sum(dot => @miss(dot, axis).pow(2))
}

fn Motion.miss(self, dot: Dot, axis: Axis) -> Int { @at(dot.night) - dot.on(axis) }

// Returns every motion that's within tolerance of all the dots. A motion is settled by its curve
// and by how far it misses the first two dots, so this tries each choice of those three.
fn motions_near(dots: [Dot], axis: Axis) -> List<Motion> {
  require can_be_fitted(dots)
  claim every motion in result { fits_on(axis, motion, dots) }
  claim every motion: Motion {
    if fits_on(axis, motion, dots) { result.has(motion) }
  }

  var found = List<Motion>()
  for curve in -max_curve..max_curve + 1 {
    for first_miss in -tolerance..tolerance + 1 {
      for second_miss in -tolerance..tolerance + 1 {
        invariant has_all_before(found, dots, axis, curve, first_miss, second_miss)

        motion =
          motion_through(dots[0], first_miss, dots[1], second_miss, axis, curve) else continue
        if dots.all(dot => motion.miss(dot, axis).abs() <= tolerance) { found.push(motion) }
      }
    }
  }

  found
}

// Whether `found` has each motion that fits, and that the search reaches before this choice.
spec fn has_all_before(
  found: [Motion],
  dots: [Dot],
  axis: Axis,
  curve: Int,
  first_miss: Int,
  second_miss: Int,
) -> Bool {
  dots.size >= 2 and every motion: Motion {
    (first, second) = (motion.miss(dots[0], axis), motion.miss(dots[1], axis))
    is_earlier = motion.curve < curve
      or (motion.curve == curve
        and (first < first_miss or (first == first_miss and second < second_miss)))
    if is_earlier and fits_on(axis, motion, dots) { found.has(motion) }
  }
}

type Miss = Int where -tolerance <= it <= tolerance

// Returns the motion with this curve that misses two dots by exactly these amounts, if there is
// one.
fn motion_through(a: Dot, a_miss: Miss, b: Dot, b_miss: Miss, axis: Axis, curve: Curve) -> Motion? {
  require a.night != b.night
  claim every motion: Motion {
    if motion.curve == curve and motion.miss(a, axis) == a_miss and motion.miss(b, axis) == b_miss {
      result == motion
    }
  }

  straight_a = a.on(axis) + a_miss - curve * a.night * a.night
  straight_b = b.on(axis) + b_miss - curve * b.night * b.night
  (distance, nights) = (straight_b - straight_a, b.night - a.night)
  if distance % nights != 0 { return none }
  speed = distance / nights
  Motion { start: straight_a - speed * a.night, speed, curve }
}

// The lowest and the highest place on one axis where a dot could be, if the sky had no edge.
pub data FullSpan is Json { low: Int, high: Int }

// The lowest and the highest of those places that are in the sky.
pub data SpanInSky { low: Coordinate, high: Coordinate }

// Where a dot could be on one axis. `in_sky` is none if all those places are past the sky's edge.
pub data Extent { full: FullSpan, in_sky: SpanInSky? }

pub data Area { x: Extent, y: Extent }

// The claims' own definition of an extent's `in_sky`.
pub spec fn is_span_in_sky(span: SpanInSky?, dots: [Dot], axis: Axis, night: Int) -> Bool {
  if span is some(ends) {
    could_reach(dots, axis, night, ends.low)
      and could_reach(dots, axis, night, ends.high)
      and every at: Coordinate {
        if could_reach(dots, axis, night, at) { ends.low <= at <= ends.high }
      }
  } else {
    every at: Coordinate { not could_reach(dots, axis, night, at) }
  }
}

// Returns where an object that made these dots could leave this night's dot, or none if they fit no
// path. The full spans make the smallest rectangle that's sure to hold it, and the spans in the sky
// are what a pointing would have to cover.
pub fn search_area(dots: [Dot], night: Night) -> Area? {
  require can_be_fitted(dots)
  claim every path: Path, x: Int, y: Int {
    if fits(path, dots) and passes_near(path.x, night, x) and passes_near(path.y, night, y) {
      result is some(area)
        and area.x.full.low <= x <= area.x.full.high
        and area.y.full.low <= y <= area.y.full.high
    }
  }

  claim if result is some(area) {
    is_span_in_sky(area.x.in_sky, dots, :x, night)
      and is_span_in_sky(area.y.in_sky, dots, :y, night)
  }

  Area { x: try search_axis(dots, :x, night), y: try search_axis(dots, :y, night) }
}

fn search_axis(dots: [Dot], axis: Axis, night: Night) -> Extent? {
  require can_be_fitted(dots)
  claim every motion: Motion {
    if fits_on(axis, motion, dots) {
      result is some(extent) and extent.full.low + 4 <= motion.at(night) <= extent.full.high - 4
    }
  }

  claim if result is some(extent) { is_span_in_sky(extent.in_sky, dots, axis, night) }

  places = motions_near(dots, axis).map(motion => motion.at(night))
  Extent { full: try full_span(places), in_sky: span_in_sky(places) }
}

// Returns the span of the dots that objects at these places could leave.
fn full_span(places: [Int]) -> FullSpan? {
  FullSpan { low: (try places.min()) - tolerance, high: (try places.max()) + tolerance }
}

// There are gaps between the places, and the sky's edge may be in one. So it isn't enough to cut
// the full span off at the edge.
fn span_in_sky(places: [Int]) -> SpanInSky? {
  span = try full_span(places.filter(place => -tolerance <= place < sky_size + tolerance))
  SpanInSky { low: max(span.low, 0), high: min(span.high, sky_size - 1) }
}
