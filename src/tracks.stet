// Judges a player's proposal that some dots are one object.
import server/store
import ./dots { Dot }
import ./heavens { Detection, Heavens, asteroid_has_a_path }
import ./paths { Path, fits }

pub const nights_for_discovery = 3

// Dots from different nights, in order, and a path that's within tolerance of them all.
pub type Track { pub readonly detections: List<Detection>, pub readonly path: Path }
  claim @detections.size >= 2
  claim every i in 1..@detections.size { @detections[i - 1].dot.night < @detections[i].dot.night }
  claim fits(@path, @detections.map(it => it.dot))

pub Track is store.Row

pub type Misfit = too_few_dots | same_night | no_path

// `detections` has to be in order of night. Whether this fails depends only on what the player can
// see, and not on what the dots really are.
pub fn Track.fit(detections: [Detection]) -> Track fails Misfit {
  claim if succeeds { result.detections == detections }
  claim if succeeds { paths.is_best(result.path, detections.map(it => it.dot)) }
  claim every path: Path {
    if detections.size >= 2
        and nights_rise(detections)
        and fits(path, detections.map(it => it.dot)) {
      succeeds
    }
  }

  claim if detections.size < 2 {
    fails :too_few_dots
  } else if not nights_rise(detections) {
    fails :same_night
  } else if paths.best_path(detections.map(it => it.dot)) is some(path) {
    succeeds and result.path == path
  } else {
    fails :no_path
  }

  // A player whose dots really are one asteroid is never told that they don't fit.
  claim every heavens: Heavens, number: Int {
    if detections.size >= 2
        and nights_rise(detections)
        and heavens.asteroid_made(number, detections) {
      succeeds
    }
  } by {
    asteroid_has_a_path(heavens, number, detections)
  }

  if detections.size < 2 { fail Misfit.too_few_dots }
  for i in 1..detections.size {
    if detections[i - 1].dot.night >= detections[i].dot.night { fail Misfit.same_night }
  }

  path = paths.best_path(detections.map(it => it.dot)) else fail Misfit.no_path
  Track { detections, path }
}

pub spec fn nights_rise(detections: [Detection]) -> Bool {
  every i in 1..detections.size { detections[i - 1].dot.night < detections[i].dot.night }
}

// Whether the two differ only in what their dots really are.
pub spec fn look_alike(a: Track, b: Track) -> Bool {
  a.path == b.path and a.detections.map(it => it.dot) == b.detections.map(it => it.dot)
}

pub fn Track.dots(self) -> List<Dot> { @detections.map(it => it.dot) }

pub fn Track.is_complete(self) -> Bool { @detections.size >= nights_for_discovery }

pub type Finding = incomplete | not_one_asteroid | asteroid(Int)

// An incomplete track isn't compared with the sky, so that it tells the player nothing.
pub fn Track.finding(self) -> Finding {
  claim (result is :incomplete) == (@detections.size < 3)
  claim every number: Int {
    (result == :asteroid(number))
      == (@detections.size >= 3 and every it in @detections { it.source == :asteroid(number) })
  }

  if not @is_complete() { return :incomplete }
  source = @detections[0].source
  if source is :asteroid(number) and @detections.all(it => it.source == source) {
    :asteroid(number)
  } else {
    :not_one_asteroid
  }
}
