import ./dots { Coordinate, Magnitude, Night }
import ./heavens { Detection }

fn dot(night: Night, x: Coordinate, y: Coordinate = 2000, magnitude: Magnitude = 20.0) -> Dot {
  Dot { id: night * 10_000 + x, night, x, y, magnitude }
}

fn track_of(linked: [Dot]) -> Track {
  Track.fit(linked.map(it => Detection { dot: it, source: :speck })) catch _ { panic("they fit") }
}

fn matching(linked: [Dot], others: [Dot]) -> List<Dot> {
  find(Logbook { fields: [], dots: linked + others }, track_of(linked)).map(it => it.marked.dot)
}

test "a match is alike with every dot of the link, and is from none of its nights" {
  linked = [dot(1, 1000, magnitude: 19.9), dot(2, 1100, magnitude: 20.1)]
  others = List.filled_by(9, i => dot(3, 1200 + i * 3, magnitude: Magnitude.units(196 + i)))
  expect matching(linked, others).map(it => it.magnitude.units)
    == [197, 198, 199, 200, 201, 202, 203]
  expect matching(linked, [dot(1, 1001), dot(2, 1101)]).is_empty()
}

test "a dot in the search area isn't a match unless one path fits it too" {
  // Over twenty nights only one speed fits each curve, so the area is eleven separate strips.
  linked = [dot(1, 1000), dot(21, 3000)]
  (between, on_a_curve) = (dot(23, 3222), dot(23, 3244))
  search = searches.for_night(track_of(linked), 23)
  expect not search.too_vague and search.x.low < between.x < search.x.high
  expect matching(linked, [between, on_a_curve]) == [on_a_curve]
}

test "matches with equal offsets are in order of id" {
  linked = [dot(2, 1100), dot(3, 1200)]
  others = [dot(4, 1305), dot(4, 1295, 2001), dot(1, 1000, 2005), dot(5, 1404)]
  expect matching(linked, others).map(it => it.id) == [51_404, 11_000, 41_295, 41_305]
}

test "a link could be an object if their dots fit, are all alike, and agree on each shared night" {
  linked = [dot(1, 1000, magnitude: 19.9), dot(2, 1100, magnitude: 20.1)]
  later = [dot(40, 4900), dot(41, 4999)]  // These nights are far too vague to search.
  (third, counts) = each(
    (linked[1], true),
    (dot(2, 1101, magnitude: 20.1), false),
    (dot(3, 1200, magnitude: 20.3), true),
    (dot(3, 1200, magnitude: 20.4), false),
    (dot(3, 1200, magnitude: 19.6), false),
    (dot(3, 1200, 2030), false),
  )

  found = could_be([Known { number: 7, dots: [third] + later }], track_of(linked))
  expect found.has(7) == counts
}

test "every object that a link could be is listed, in rising order" {
  catalog = [3, 1, 2].map(number => Known {
    number,
    dots: [dot(number + 2, 1100 + number * 100), dot(9, 1800), dot(10, 1900)],
  })

  expect could_be(catalog, track_of([dot(1, 1000), dot(2, 1100)])) == [1, 2, 3]
}
