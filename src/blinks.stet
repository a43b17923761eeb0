// The blink comparator, which tells a player's fixed dots from those that move or vanish.
import json { Json }
import ./dots { Dot, Night, are_alike, max_magnitude_gap, sky_size, tolerance }
import ./heavens { field_reach }
import ./logbooks { Field, Logbook }

// How far apart two dots of one star can be, on each axis.
const max_jitter = 2 * tolerance

pub type Mark = fixed | transient | unchecked
pub Mark is Json

// `twin` is the lowest id of the dots that make it fixed.
pub data Marked { dot: Dot, mark: Mark, twin: Int? }

// Returns the night's dots, brightest first.
pub fn blink(logbook: Logbook, night: Night) -> List<Marked> {
  claim every it in result {
    it.dot.night == night and logbook.dots.has(it.dot) and it == mark(logbook, it.dot)
  }

  claim every dot in logbook.dots {
    if dot.night == night { result.any(it => it.dot == dot) }
  }

  logbook.dots
    .filter(dot => dot.night == night)
    .sorted_by(dot => (dot.magnitude, dot.id))
    .map(dot => mark(logbook, dot))
}

// The claims' own definitions of what makes a dot fixed, and what makes it transient.
pub spec fn fixes(other: Dot, dot: Dot) -> Bool {
  other.night != dot.night
    and are_alike(dot, other)
    and -8 <= other.x - dot.x <= 8
    and -8 <= other.y - dot.y <= 8
}

pub spec fn checks(field: Field, dot: Dot) -> Bool {
  at = field.pointing
  field.night != dot.night
    and field.limit is some(limit)
    and limit.units - dot.magnitude.units >= 4
    and max(at.x - 250, 0) <= dot.x - 8
    and dot.x + 8 <= min(at.x + 250, 4_999)
    and max(at.y - 250, 0) <= dot.y - 8
    and dot.y + 8 <= min(at.y + 250, 4_999)
}

pub fn mark(logbook: Logbook, dot: Dot) -> Marked {
  claim result.dot == dot
  claim if logbook.dots.any(other => fixes(other, dot)) {
    result.mark is :fixed
      and result.twin is some(id)
      and logbook.dots.any(other => fixes(other, dot) and other.id == id)
      and logbook.dots.all(other => not fixes(other, dot) or id <= other.id)
  } else if logbook.fields.any(field => checks(field, dot)) {
    result.mark is :transient and result.twin is none
  } else {
    result.mark is :unchecked and result.twin is none
  }

  twin = logbook.dots.filter(other => are_twins(dot, other)).map(other => other.id).min()
  if twin is not none { return Marked { dot, mark: :fixed, twin } }
  is_transient = logbook.fields.any(field => would_show_again(field, dot))
  Marked { dot, mark: if is_transient { :transient } else { :unchecked }, twin }
}

fn are_twins(a: Dot, b: Dot) -> Bool {
  (a.x - b.x).abs() <= max_jitter
    and (a.y - b.y).abs() <= max_jitter
    and a.night != b.night
    and a.is_alike(b)
}

// Whether the field is sure to have another dot of a star that made this one.
fn would_show_again(field: Field, dot: Dot) -> Bool {
  field.night != dot.night
    and covers_jitter(field.pointing.x, dot.x)
    and covers_jitter(field.pointing.y, dot.y)
    and field.limit is some(limit)
    and dot.magnitude <= limit - max_magnitude_gap
}

// A dot that's measured outside the sky is lost, even if the field reaches there.
fn covers_jitter(center: Int, at: Int) -> Bool {
  (at - center).abs() + max_jitter <= field_reach and max_jitter <= at < sky_size - max_jitter
}
