// Finds what else could belong with a track.
import ./blinks { Marked }
import ./dots { Dot, max_nights }
import ./logbooks { Logbook }
import ./paths { Path }
import ./searches { Search }
import ./tracks { Track }

// `offset` is how far the dot is from the track's path, on the axis where that's farther.
pub data Match { marked: Marked, offset: Int }

// Returns the logbook's dots that could extend the track, with the likeliest first.
pub fn find(logbook: Logbook, track: Track) -> List<Match> {
  linked = track.dots()
  by_night = List.filled_by(max_nights, i => searches.for_night(track, i + 1))
  logbook.dots
    .filter(dot => could_extend(linked, by_night[dot.night - 1], dot))
    .map(dot => Match { marked: blinks.mark(logbook, dot), offset: offset(track.path, dot) })
    .sorted_by(it => (it.marked.mark is :fixed, it.offset, it.marked.dot.id))
}

// The search area rules out most dots quickly. But it has gaps, so being in it isn't enough.
fn could_extend(linked: [Dot], search: Search, dot: Dot) -> Bool {
  not search.too_vague
    and search.x.low <= dot.x <= search.x.high
    and search.y.low <= dot.y <= search.y.high
    and linked.all(it => it.night != dot.night and it.is_alike(dot))
    and paths.best_path(linked + [dot]) is not none
}

fn offset(path: Path, dot: Dot) -> Int {
  max((dot.x - path.x.at(dot.night)).abs(), (dot.y - path.y.at(dot.night)).abs())
}

// An object of the catalog, with only what every member may see of it.
pub data Known { number: Int, dots: List<Dot> }

// Returns the numbers of the objects that the track could be, in rising order.
pub fn could_be(catalog: [Known], track: Track) -> List<Int> {
  linked = track.dots()
  catalog.filter(it => could_be_one(linked, it.dots)).map(it => it.number).sorted()
}

fn could_be_one(linked: [Dot], known: [Dot]) -> Bool {
  linked.all(a => known.all(b => a.is_alike(b) and (a.night != b.night or a == b)))
    and paths.best_path(linked + known) is not none
}
