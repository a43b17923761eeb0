// What's really in a sky, and what a telescope sees of it.
//
// Nothing here is stored but the seed and the counts. Each night's dots and clouds are worked out
// from those again whenever they're needed, so a change to any number or draw in this file would
// rewrite the games that are under way. heavens.tests pins one sky to catch that.
import json { Json }
import random { Rng }
import server/store
import ./dots { Coordinate, Dot, Magnitude, Night, are_alike, max_nights, sky_size, tolerance }
import ./paths { Curve, Motion, Path, fits, max_curve, passes_near }

pub type SeasonLength = Int where 3 <= it <= max_nights
pub type StarCount = Int where 0 <= it <= 5_000
pub type AsteroidCount = Int where 1 <= it <= 1_000
pub type SpeckCount = Int where 0 <= it <= 2_000
pub type Percent = Int where 0 <= it <= 100

// Whoever has the number can work out the whole sky. So its field is private, and it can't be
// printed or written as JSON.
pub type Seed { number: Int }
pub Seed is store.Row

pub fn Seed.new(number: Int) -> Seed { Seed { number } }

// The objects, and each night's dots and clouds, have random streams of their own.
fn Seed.for_objects(self) -> Rng { random.stream(@number, 0) }
fn Seed.for_dots(self, night: Night) -> Rng { random.stream(@number, night) }
fn Seed.for_clouds(self, night: Night) -> Rng { random.stream(@number, max_nights + night) }

pub data Heavens {
  seed: Seed,
  nights: SeasonLength,
  stars: StarCount,
  asteroids: AsteroidCount,
  specks_per_night: SpeckCount,
  cloud_percent: Percent,
}

pub type Source = star | speck | asteroid(Int)

// A dot, and what made it. It has no JSON form, since players mustn't be sent the source.
pub data Detection { dot: Dot, source: Source }

data Object { source: Source, path: Path, magnitude: Magnitude } where 16.0 <= magnitude <= 22.3

// An asteroid's steady speed along its main axis.
const min_speed = 60
const max_speed = 150

fn Heavens.objects(self) -> List<Object> {
  claim result.size == @asteroids + @stars
  claim every i, it in result {
    if it.source is :asteroid(number) { number == i }
  }

  claim every it in result {
    if it.source is :star { is_still(it.path.x) and is_still(it.path.y) }
  }

  var rng = @seed.for_objects(), objects = List<Object>()
  for number in 0..@asteroids {
    path = asteroid_path(edit rng, @nights)
    objects.push(Object { source: :asteroid(number), path, magnitude: tenths(edit rng, 190, 219) })
  }

  for _ in 0..@stars {
    path = still_path(edit rng)
    objects.push(Object { source: :star, path, magnitude: tenths(edit rng, 160, 223) })
  }

  objects
}

spec fn is_still(motion: Motion) -> Bool { motion.speed == 0 and motion.curve == 0 }

inline fn tenths(edit rng: Rng, low: Int, high: Int) -> Magnitude {
  Magnitude.units(rng.between(low, high))
}

fn still_path(edit rng: Rng) -> Path {
  Path {
    x: Motion { start: rng.below(sky_size), speed: 0, curve: 0 },
    y: Motion { start: rng.below(sky_size), speed: 0, curve: 0 },
  }
}

// Each asteroid is placed in the sky on a night of its own, so that a long season doesn't empty it.
// It curves only across its main axis, and less if it's slow, so it never halts or turns sharply.
fn asteroid_path(edit rng: Rng, nights: SeasonLength) -> Path {
  night = rng.between(1, nights)
  speed = rng.between(min_speed, max_speed)
  bend = max_curve * speed / max_speed
  (drift, curve) = (rng.between(-speed, speed), rng.between(-bend, bend))
  direction = if rng.below(2) == 0 { 1 } else { -1 }
  along = motion_with(edit rng, night, speed * direction, 0)
  across = motion_with(edit rng, night, drift, curve)
  if rng.below(2) == 0 { Path { x: along, y: across } } else { Path { x: across, y: along } }
}

// Returns a motion that's somewhere in the sky on this night, and has this speed then.
fn motion_with(edit rng: Rng, night: Night, speed: Int, curve: Curve) -> Motion {
  start = rng.below(sky_size) - speed * night + curve * night * night
  Motion { start, speed: speed - 2 * curve * night, curve }
}

// A dot's id is its night times this, plus its place in that night's shuffled list.
const ids_per_night = 10_000

pub fn night_of(dot_id: Int) -> Night? { Night.of(dot_id / ids_per_night) }

// Returns every dot of this night, in the order of their ids, whether or not anyone could see it.
// An object makes one dot a night, so all the pointings that catch it get the same one.
pub fn Heavens.detections(self, night: Night) -> List<Detection> {
  claim never panics

  // An id names its night, and no two dots of a night share one.
  claim every it in result { it.dot.night == night and night_of(it.dot.id) == night }
  claim every i in 0..result.size, j in 0..i { result[j].dot.id < result[i].dot.id }

  // An asteroid makes at most one dot a night, on a path that's the same on every night.
  claim every i in 0..result.size, j in 0..i {
    not is_one_asteroid(result[j].source, result[i].source)
  }

  claim every it in result { is_on_its_path(it, @objects()) }

  // Each dot but a speck is of a lasting object, and each of those makes one unless it's at the
  // edge.
  claim every it in result {
    it.source is :speck or @objects().any(object => object.made(it))
  }

  claim every object in @objects() {
    if is_well_inside(object.path, night) { result.any(it => object.made(it)) }
  }

  var rng = @seed.for_dots(night), objects = @objects()
  spec lasting = objects
  for _ in 0..@specks_per_night {
    invariant every it in objects { it.source is :speck or lasting.has(it) }
    invariant every i, it in objects {
      if it.source is :asteroid(number) { number == i }
    }

    path = still_path(edit rng)
    objects.push(Object { source: :speck, path, magnitude: tenths(edit rng, 190, 219) })
  }

  rng.shuffle(edit objects)  // So that an id says nothing about its source.
  var found = List<Detection>()
  for place, object in objects {
    invariant every it in found, i in place..objects.size {
      not is_one_asteroid(it.source, objects[i].source)
    }

    invariant every i in 0..place {
      if is_well_inside(objects[i].path, night) { found.any(it => objects[i].made(it)) }
    }

    (x, y) = measure(edit rng, object.path, night) else continue
    magnitude = object.magnitude + tenths(edit rng, -2, 2)
    dot = Dot { id: night * ids_per_night + place, night, x, y, magnitude }
    found.push(Detection { dot, source: object.source })
  }

  found
}

spec fn is_one_asteroid(a: Source, b: Source) -> Bool { a is :asteroid(_) and a == b }

spec fn is_on_its_path(detection: Detection, lasting: [Object]) -> Bool {
  :asteroid(number) = detection.source else return true
  dot = detection.dot
  0 <= number < lasting.size
    and passes_near(lasting[number].path.x, dot.night, dot.x)
    and passes_near(lasting[number].path.y, dot.night, dot.y)
}

spec fn Object.made(self, detection: Detection) -> Bool {
  dot = detection.dot
  detection.source == @source
    and passes_near(@path.x, dot.night, dot.x)
    and passes_near(@path.y, dot.night, dot.y)
    and -2 <= dot.magnitude.units - @magnitude.units <= 2
}

spec fn is_well_inside(path: Path, night: Night) -> Bool {
  4 <= path.x.at(night) <= 4_995 and 4 <= path.y.at(night) <= 4_995
}

// Whether this sky really has this dot, from this source.
pub spec fn Heavens.has(self, detection: Detection) -> Bool {
  opaque

  claim if result { night_of(detection.dot.id) == detection.dot.night }

  @detections(detection.dot.night).has(detection)
}

// An id stands for one dot from one source, on whatever night.
pub proof fn id_names_one_dot(heavens: Heavens, a: Detection, b: Detection) {
  require heavens.has(a), heavens.has(b)
  claim if a.dot.id == b.dot.id { a == b }
}

// Whether these are all real dots of this one asteroid.
pub spec fn Heavens.asteroid_made(self, number: Int, detections: [Detection]) -> Bool {
  every it in detections {
    @has(it) and it.source is :asteroid(its_number) and its_number == number
  }
}

// One path is within tolerance of all of an asteroid's dots, and no two of them share a night.
pub proof fn asteroid_has_a_path(heavens: Heavens, number: Int, detections: [Detection]) {
  require detections.size > 0, heavens.asteroid_made(number, detections)
  claim any path: Path { fits(path, detections.map(it => it.dot)) }
  claim every a in detections, b in detections {
    if a.dot.night == b.dot.night { a == b }
  }

  // The path is the one that the seed gave it.
  prove fits(heavens.objects()[number].path, detections.map(it => it.dot))
}

pub proof fn asteroid_dots_are_alike(heavens: Heavens, number: Int, detections: [Detection]) {
  require heavens.asteroid_made(number, detections)
  claim every a in detections, b in detections { are_alike(a.dot, b.dot) }
}

// So putting an asteroid's dots in order of id puts them in order of night.
pub proof fn nights_rise_with_ids(heavens: Heavens, number: Int, detections: [Detection]) {
  require heavens.asteroid_made(number, detections)
  claim every i in 1..detections.size {
    (a, b) = (detections[i - 1], detections[i])
    if a != b and a.dot.id <= b.dot.id { a.dot.night < b.dot.night }
  }
}

// A star that made a dot this far inside the sky makes one that's much the same on every night.
pub proof fn star_comes_back(heavens: Heavens, star: Detection, night: Night) {
  require heavens.has(star), star.source is :star
  require 8 <= star.dot.x <= 4_991, 8 <= star.dot.y <= 4_991
  claim any again: Detection {
    heavens.has(again)
      and again.dot.night == night
      and are_alike(star.dot, again.dot)
      and -8 <= again.dot.x - star.dot.x <= 8
      and -8 <= again.dot.y - star.dot.y <= 8
  }

  object = heavens.objects().first_where(it => it.made(star)) else return
  next = heavens.detections(night).first_where(it => object.made(it)) else return
  prove heavens.has(next)
}

// Returns none if the dot falls outside the sky.
fn measure(edit rng: Rng, path: Path, night: Night) -> (Coordinate, Coordinate)? {
  claim if result is some((x, y)) {
    passes_near(path.x, night, x) and passes_near(path.y, night, y)
  }

  claim if is_well_inside(path, night) { result is not none }

  x = path.x.at(night) + rng.between(-tolerance, tolerance)
  y = path.y.at(night) + rng.between(-tolerance, tolerance)
  (try Coordinate.of(x), try Coordinate.of(y))
}

// A pointing covers the square that reaches this far from its center, edges included.
pub const field_reach = 250

pub data Pointing is Json { x: Coordinate, y: Coordinate }

pub type Cloud = clear | thin | thick | overcast
pub Cloud is Json

// The faintest dot that shows through the cloud.
pub table Cloud.limit(self) -> Magnitude? {
  :clear    => 22.0
  :thin     => 21.0
  :thick    => 20.0
  :overcast => none
}

// The sky is divided into square patches, and a pointing has the cloud of the patch at its center.
const patch_size = 1_000
const patches_per_side = sky_size / patch_size

pub fn Heavens.cloud(self, night: Night, pointing: Pointing) -> Cloud {
  var rng = @seed.for_clouds(night)
  patches =
    List.filled_by(patches_per_side * patches_per_side, _ => draw_cloud(edit rng, @cloud_percent))
  patches[pointing.y / patch_size * patches_per_side + pointing.x / patch_size]
}

fn draw_cloud(edit rng: Rng, cloud_percent: Percent) -> Cloud {
  if rng.below(100) >= cloud_percent { return :clear }
  [Cloud.thin, :thick, :overcast][rng.below(3)]
}

// The claims' own definition of what a pointing shows, which shares nothing with the code.
pub spec fn is_visible(dot: Dot, pointing: Pointing, cloud: Cloud) -> Bool {
  is_bright_enough = match cloud {
    :clear => dot.magnitude <= 22.0
    :thin => dot.magnitude <= 21.0
    :thick => dot.magnitude <= 20.0
    :overcast => false
  }

  is_bright_enough and -250 <= dot.x - pointing.x <= 250 and -250 <= dot.y - pointing.y <= 250
}

pub fn Pointing.shows(self, dot: Dot, cloud: Cloud) -> Bool {
  claim result == is_visible(dot, self, cloud)

  is_in_field = (dot.x - @x).abs() <= field_reach and (dot.y - @y).abs() <= field_reach
  is_in_field and cloud.limit() is some(limit) and dot.magnitude <= limit
}

pub data Exposure { pointing: Pointing, cloud: Cloud, detections: List<Detection> }

pub fn Heavens.expose(self, night: Night, pointings: [Pointing]) -> List<Exposure> {
  // Each pointing shows just those of the night's dots that are visible through its own cloud.
  claim result.size == pointings.size
  claim every i, exposure in result {
    exposure.pointing == pointings[i]
      and exposure.cloud == @cloud(night, pointings[i])
      and exposure.detections
        == @detections(night).filter(it => is_visible(it.dot, pointings[i], exposure.cloud))
  }

  if pointings.is_empty() { return [] }
  all = @detections(night)
  pointings.map(pointing => {
    cloud = @cloud(night, pointing)
    Exposure { pointing, cloud, detections: all.filter(it => pointing.shows(it.dot, cloud)) }
  })
}
