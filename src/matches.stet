// Finds what else could belong with a track.
import ./blinks { Marked }
import ./dots { Dot, Night, are_alike, max_nights }
import ./heavens { Detection, Heavens, asteroid_dots_are_alike, asteroid_has_a_path }
import ./logbooks { Logbook }
import ./paths { Path, fits }
import ./searches { Search }
import ./tracks { Track }

// `offset` is how far the dot is from the track's path, on the axis where that's farther.
pub data Match { marked: Marked, offset: Int }

// The claims' own definition of a match.
pub spec fn is_match(track: Track, dot: Dot) -> Bool {
  not searches.for_night(track, dot.night).too_vague and extends(track.dots(), dot)
}

pub spec fn extends(linked: [Dot], dot: Dot) -> Bool {
  every it in linked { it.night != dot.night and are_alike(it, dot) }
    and any path: Path { fits(path, linked) and fits(path, [dot]) }
}

// Returns the logbook's dots that could extend the track, with the likeliest first.
pub fn find(logbook: Logbook, track: Track) -> List<Match> {
  claim every it in result {
    dot = it.marked.dot
    logbook.dots.has(dot) and is_match(track, dot) and it.marked == blinks.mark(logbook, dot)
  }

  claim every dot in logbook.dots {
    if is_match(track, dot) { result.any(it => it.marked.dot == dot) }
  }

  linked = track.dots()
  by_night = List.filled_by(max_nights, i => searches.for_night(track, i + 1))
  logbook.dots
    .filter(dot => could_extend(linked, by_night[dot.night - 1], dot))
    .map(dot => Match { marked: blinks.mark(logbook, dot), offset: offset(track.path, dot) })
    .sorted_by(it => (it.marked.mark is :fixed, it.offset, it.marked.dot.id))
}

// The search area rules out most dots quickly. But it has gaps, so being in it isn't enough.
fn could_extend(linked: [Dot], search: Search, dot: Dot) -> Bool {
  require paths.can_be_fitted(linked)
  claim result
    == (not search.too_vague
      and search.x.low <= dot.x <= search.x.high
      and search.y.low <= dot.y <= search.y.high
      and extends(linked, dot))

  not search.too_vague
    and search.x.low <= dot.x <= search.x.high
    and search.y.low <= dot.y <= search.y.high
    and linked.all(it => it.night != dot.night and it.is_alike(dot))
    and paths.best_path(linked + [dot]) is not none
}

fn offset(path: Path, dot: Dot) -> Int {
  max((dot.x - path.x.at(dot.night)).abs(), (dot.y - path.y.at(dot.night)).abs())
}

// An object of the catalog, with only what every member may see of it.
pub data Known { number: Int, dots: List<Dot> }

// The claims' own definition of when a link's dots and an object's could be of one thing.
pub spec fn agree(linked: [Dot], known: [Dot]) -> Bool {
  every a in linked, b in known { are_alike(a, b) and (a.night != b.night or a == b) }
    and any path: Path { fits(path, linked) and fits(path, known) }
}

// Returns the numbers of the objects that the track could be, in rising order.
pub fn could_be(catalog: [Known], track: Track) -> List<Int> {
  claim result.is_sorted()
  claim every number: Int {
    result.has(number) == catalog.any(it => it.number == number and agree(track.dots(), it.dots))
  }

  linked = track.dots()
  catalog.filter(it => could_be_one(linked, it.dots)).map(it => it.number).sorted()
}

fn could_be_one(linked: [Dot], known: [Dot]) -> Bool {
  require paths.can_be_fitted(linked)
  claim result == agree(linked, known)

  linked.all(a => known.all(b => a.is_alike(b) and (a.night != b.night or a == b)))
    and paths.best_path(linked + known) is not none
}

// A track of an asteroid agrees with any other dots of it.
pub proof fn asteroid_agrees(heavens: Heavens, number: Int, track: Track, others: [Detection]) {
  require heavens.asteroid_made(number, track.detections), heavens.asteroid_made(number, others)
  claim agree(track.dots(), others.map(it => it.dot))

  all = track.detections + others
  asteroid_has_a_path(heavens, number, all)
  asteroid_dots_are_alike(heavens, number, all)
  prove every path: Path {
    if fits(path, all.map(it => it.dot)) {
      fits(path, track.dots()) and fits(path, others.map(it => it.dot))
    }
  }
}

pub proof fn advice_hides_sources(logbook: Logbook, catalog: [Known], a: Track, b: Track) {
  require tracks.look_alike(a, b)
  claim if find(logbook, a) returns first {
    if find(logbook, b) returns second { first == second }
  }

  claim could_be(catalog, a) == could_be(catalog, b)
}
