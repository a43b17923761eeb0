// The flat sky's measures, and the dots that players see on it.
import json { Json }

pub const sky_size = 5_000
pub const max_nights = 100

// How far a dot may be from the object that made it, on each axis.
pub const tolerance = 4

pub type Night = Int where 1 <= it <= max_nights
pub type Coordinate = Int where 0 <= it < sky_size

// As in astronomy, a larger magnitude is fainter.
pub type Magnitude = Decimal(1)

pub data Dot is Json { id: Int, night: Night, x: Coordinate, y: Coordinate, magnitude: Magnitude }

// How far apart the magnitudes of two dots of one object can be.
pub const max_magnitude_gap: Magnitude = 0.4

// The claims' own definition of "alike", which shares nothing with the code.
pub spec fn are_alike(a: Dot, b: Dot) -> Bool { -4 <= a.magnitude.units - b.magnitude.units <= 4 }

pub fn Dot.is_alike(self, other: Dot) -> Bool {
  claim result == are_alike(self, other)

  (@magnitude - other.magnitude).abs() <= max_magnitude_gap
}

pub type Axis = x | y

pub fn Dot.on(self, axis: Axis) -> Coordinate {
  match axis {
    :x => @x
    :y => @y
  }
}
