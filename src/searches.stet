// Tells a player where to look for a track on some night.
import json { Json }
import ./dots { Coordinate, Night, sky_size }
import ./heavens { Detection, Heavens, Pointing, asteroid_has_a_path, field_reach }
import ./paths { Span }
import ./tracks { Track }

pub data Search {
  night: Int,
  x: Span,
  y: Span,
  aim: Pointing?,   // None if the object is sure to be off the sky.
  too_vague: Bool,  // Whether one pointing can no longer cover it.
}

pub Search is Json { writes_null = true }

// Whether a path that fits the track could leave a dot here on this night.
pub spec fn could_be_at(track: Track, night: Int, x: Int, y: Int) -> Bool {
  paths.could_reach(track.dots(), :x, night, x) and paths.could_reach(track.dots(), :y, night, y)
}

// Whether the track's dot of this night could be in the sky, and the pointing covers each place
// there where it could be.
pub spec fn follows_up(pointing: Pointing, track: Track, night: Int) -> Bool {
  (any x: Coordinate, y: Coordinate { could_be_at(track, night, x, y) })
    and every x: Coordinate, y: Coordinate {
      if could_be_at(track, night, x, y) {
        -250 <= x - pointing.x <= 250 and -250 <= y - pointing.y <= 250
      }
    }
}

pub fn for_night(track: Track, night: Night) -> Search {
  // The area holds each place where an object that made the track's dots could leave another.
  claim every path: paths.Path, x: Int, y: Int {
    if paths.fits(path, track.detections.map(it => it.dot))
        and paths.passes_near(path.x, night, x)
        and paths.passes_near(path.y, night, y) {
      result.x.low <= x <= result.x.high and result.y.low <= y <= result.y.high
    }
  }

  // So if the track really is one asteroid, the area doesn't miss that asteroid's dot.
  claim every sky: Heavens, number: Int, next: Detection {
    if next.dot.night == night and sky.asteroid_made(number, track.detections + [next]) {
      result.x.low <= next.dot.x <= result.x.high and result.y.low <= next.dot.y <= result.y.high
    }
  } by {
    asteroid_has_a_path(sky, number, track.detections + [next])
  }

  // Unless it's too vague, a pointing at `aim` covers all of it that's in the sky.
  claim every x: Coordinate, y: Coordinate {
    if result.x.low <= x <= result.x.high and result.y.low <= y <= result.y.high {
      result.aim is some(aim)
        and (result.too_vague or (-250 <= x - aim.x <= 250 and -250 <= y - aim.y <= 250))
    }
  }

  // A player isn't told to give up on a track that one pointing could follow up.
  claim every pointing: Pointing {
    if follows_up(pointing, track, night) { result.aim is not none and not result.too_vague }
  }

  claim if result.too_vague {
    min(result.x.high, 4_999) - max(result.x.low, 0) > 500
      or min(result.y.high, 4_999) - max(result.y.low, 0) > 500
  }

  // Nor are they sent to look outside it, or on another night.
  claim result.night == night
  claim if result.aim is some(aim) {
    result.x.low <= aim.x <= result.x.high and result.y.low <= aim.y <= result.y.high
  }

  area = paths.search_area(track.dots(), night) else panic("a track's dots fit its path")
  (x, y) = (area.x, area.y)
  (columns, rows) = (part_in_sky(x), part_in_sky(y))
  if columns is some(across) and rows is some(down) {
    aim = Pointing { x: across.middle(), y: down.middle() }
    Search { night, x, y, aim, too_vague: across.outgrows_field() or down.outgrows_field() }
  } else {
    Search { night, x, y, aim: none, too_vague: false }
  }
}

data Stretch { low: Coordinate, high: Coordinate }

fn part_in_sky(span: Span) -> Stretch? {
  Stretch {
    low: try Coordinate.of(max(span.low, 0)),
    high: try Coordinate.of(min(span.high, sky_size - 1)),
  }
}

fn Stretch.middle(self) -> Coordinate { (@low + @high) / 2 }

fn Stretch.outgrows_field(self) -> Bool { @high - @low > 2 * field_reach }
