// The blink comparator, which tells a player's fixed dots from those that move or vanish.
import json { Json }
import ./dots { Dot, Night, max_magnitude_gap, sky_size, tolerance }
import ./heavens { field_reach }
import ./logbooks { Field, Logbook }

// How far apart two dots of one star can be, on each axis.
const max_jitter = 2 * tolerance

pub type Mark = fixed | transient | unchecked
pub Mark is Json

// `twin` is the lowest id of the dots that make it fixed.
pub data Marked { dot: Dot, mark: Mark, twin: Int? }

// Returns the night's dots, brightest first.
pub fn blink(logbook: Logbook, night: Night) -> List<Marked> {
  logbook.dots
    .filter(dot => dot.night == night)
    .sorted_by(dot => (dot.magnitude, dot.id))
    .map(dot => mark(logbook, dot))
}

pub fn mark(logbook: Logbook, dot: Dot) -> Marked {
  twin = logbook.dots.filter(other => are_twins(dot, other)).map(other => other.id).min()
  if twin is not none { return Marked { dot, mark: :fixed, twin } }
  is_transient = logbook.fields.any(field => would_show_again(field, dot))
  Marked { dot, mark: if is_transient { :transient } else { :unchecked }, twin }
}

fn are_twins(a: Dot, b: Dot) -> Bool {
  (a.x - b.x).abs() <= max_jitter
    and (a.y - b.y).abs() <= max_jitter
    and a.night != b.night
    and a.is_alike(b)
}

// Whether the field is sure to have another dot of a star that made this one.
fn would_show_again(field: Field, dot: Dot) -> Bool {
  field.night != dot.night
    and covers_jitter(field.pointing.x, dot.x)
    and covers_jitter(field.pointing.y, dot.y)
    and field.limit is some(limit)
    and dot.magnitude <= limit - max_magnitude_gap
}

// A dot that's measured outside the sky is lost, even if the field reaches there.
fn covers_jitter(center: Int, at: Int) -> Bool {
  (at - center).abs() + max_jitter <= field_reach and max_jitter <= at < sky_size - max_jitter
}
