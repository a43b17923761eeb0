// The values that unit tests and scenes share.
import ./dots { Coordinate, Dot, Magnitude, Night }
import ./heavens { Detection, Heavens, Pointing, Seed, Source }
import ./state { Sky }
import ./tracks { Track }

// A practice sky of Olga's, with no timer.
pub fn olgas_sky(nights_ended: Int, heavens: Heavens = known_heavens()) -> Sky {
  Sky {
    name: "Spring",
    organizer: "olga",
    organizer_knows_seed: true,
    heavens,
    pointings_per_night: 2,
    nights_ended,
    night_began: Moment.epoch(),
  }
}

pub fn dot_at(
  night: Night,
  x: Coordinate,
  y: Coordinate = 2000,
  magnitude: Magnitude = 20.0,
) -> Dot {
  Dot { id: night * 10_000 + x, night, x, y, magnitude }
}

// The dots have to fit a path. `sources` says what each really is, and by default they're specks.
pub fn track_of(dots: [Dot], sources: [Source] = []) -> Track {
  detections =
    List.filled_by(dots.size, i => Detection { dot: dots[i], source: sources.get(i) else :speck })
  Track.fit(detections) catch _ { panic("the dots fit a path") }
}

// A sky whose contents the tests know. It's sparse, since some of them send thousands of requests.
pub const known_settings = `"seed":7,"stars":40,"asteroids":10,"specks_per_night":10,"cloud_percent":0,"pointings_per_night":10`

pub fn known_heavens() -> Heavens {
  Heavens {
    seed: Seed(7),
    nights: 20,
    stars: 40,
    asteroids: 10,
    specks_per_night: 10,
    cloud_percent: 0,
  }
}

// Returns the dots of nights 1 to 6, for each asteroid that shows on all of them.
pub fn known_asteroids() -> List<List<Dot>> {
  var seen = Map<Source, List<Dot>>()
  for night in 1..=6 {
    for found in known_heavens().detections(night) {
      if found.source is :asteroid(_) and found.dot.magnitude <= 22.0 {
        seen.get_or_insert(found.source, []).push(found.dot)
      }
    }
  }

  seen.values().filter(dots => dots.size == 6)
}

// Returns the dots of nights 1 to 6 of one bright star.
pub fn known_star() -> List<Dot> {
  first = known_heavens()
      .detections(1)
      .filter(it => it.source is :star)
      .min_by(it => it.dot.magnitude)
    else panic("the sky has stars")
  List.filled_by(6, i => {
    nearest = known_heavens()
      .detections(i + 1)
      .min_by(it => (it.dot.x - first.dot.x).abs() + (it.dot.y - first.dot.y).abs())
    nearest?.dot else panic("the sky has dots")
  })
}

// Returns one bright speck from each of nights 1 to 6.
pub fn known_specks() -> List<Dot> {
  List.filled_by(6, i => {
    specks = known_heavens().detections(i + 1).filter(it => it.source is :speck)
    specks.min_by(it => it.dot.magnitude)?.dot else panic("the sky has specks")
  })
}

pub fn aim_at(dot: Dot) -> Pointing { Pointing { x: dot.x, y: dot.y } }
