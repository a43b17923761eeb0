// Tells a player where to look for a track on some night.
import json { Json }
import ./dots { Coordinate, Night }
import ./heavens { Detection, Heavens, Pointing, asteroid_has_a_path, field_reach }
import ./paths { FullSpan, SpanInSky }
import ./tracks { Track }

pub data Search {
  night: Int,
  x: FullSpan,
  y: FullSpan,
  aim: Pointing?,   // None if the object is sure to be off the sky.
  too_vague: Bool,  // Whether one pointing can no longer cover where it could be in the sky.
}

pub Search is Json { writes_null = true }

// Whether a path that fits the track could leave a dot here on this night.
spec fn could_be_at(track: Track, night: Int, x: Int, y: Int) -> Bool {
  paths.could_reach(track.dots(), :x, night, x) and paths.could_reach(track.dots(), :y, night, y)
}

spec fn could_be_in_sky(track: Track, night: Int) -> Bool {
  any x: Coordinate, y: Coordinate { could_be_at(track, night, x, y) }
}

// Whether the track's dot of this night could be in the sky, and the pointing covers each place
// there where it could be.
pub spec fn follows_up(pointing: Pointing, track: Track, night: Int) -> Bool {
  could_be_in_sky(track, night) and every x: Coordinate, y: Coordinate {
    if could_be_at(track, night, x, y) {
      -250 <= x - pointing.x <= 250 and -250 <= y - pointing.y <= 250
    }
  }
}

pub fn for_night(track: Track, night: Night) -> Search {
  // The area holds each place where an object that made the track's dots could leave another.
  claim every path: paths.Path, x: Int, y: Int {
    if paths.fits(path, track.detections.map(it => it.dot))
        and paths.passes_near(path.x, night, x)
        and paths.passes_near(path.y, night, y) {
      result.x.low <= x <= result.x.high
        and result.y.low <= y <= result.y.high
        and could_be_at(track, night, x, y)
    }
  }

  // So if the track really is one asteroid, the area doesn't miss that asteroid's dot.
  claim every sky: Heavens, number: Int, next: Detection {
    if next.dot.night == night and sky.asteroid_made(number, track.detections + [next]) {
      result.x.low <= next.dot.x <= result.x.high
        and result.y.low <= next.dot.y <= result.y.high
        and could_be_at(track, night, next.dot.x, next.dot.y)
    }
  } by {
    asteroid_could_be_at(sky, number, track, next)
  }

  // There's an aim just if the dot could be in the sky. Unless the search is too vague, a pointing
  // there covers each such place.
  claim (result.aim is not none) == could_be_in_sky(track, night)
  claim if result.aim is some(aim) {
    result.too_vague or follows_up(aim, track, night)
  } else {
    not result.too_vague
  }

  // A player isn't told to give up on a track that one pointing could follow up.
  claim every pointing: Pointing {
    if follows_up(pointing, track, night) { result.aim is not none and not result.too_vague }
  }

  // Nor are they sent to look outside the area, or on another night.
  claim result.night == night
  claim if result.aim is some(aim) {
    result.x.low <= aim.x <= result.x.high and result.y.low <= aim.y <= result.y.high
  }

  // The aim and the vagueness go by the lowest and the highest place in the sky, on each axis.
  claim every across: SpanInSky, down: SpanInSky {
    if paths.is_span_in_sky(across, track.dots(), :x, night)
        and paths.is_span_in_sky(down, track.dots(), :y, night) {
      result.aim is some(aim)
        and aim.x == (across.low + across.high) / 2
        and aim.y == (down.low + down.high) / 2
        and result.too_vague == (across.high - across.low > 500 or down.high - down.low > 500)
    }
  }

  area = paths.search_area(track.dots(), night) else panic("a track's dots fit its path")
  (x, y) = (area.x.full, area.y.full)
  if area.x.in_sky is some(across) and area.y.in_sky is some(down) {
    aim = Pointing { x: middle(across), y: middle(down) }
    Search { night, x, y, aim, too_vague: outgrows_field(across) or outgrows_field(down) }
  } else {
    Search { night, x, y, aim: none, too_vague: false }
  }
}

proof fn asteroid_could_be_at(sky: Heavens, number: Int, track: Track, next: Detection) {
  require sky.asteroid_made(number, track.detections + [next])
  claim could_be_at(track, next.dot.night, next.dot.x, next.dot.y)

  asteroid_has_a_path(sky, number, track.detections + [next])
}

fn middle(span: SpanInSky) -> Coordinate { (span.low + span.high) / 2 }

fn outgrows_field(span: SpanInSky) -> Bool { span.high - span.low > 2 * field_reach }
