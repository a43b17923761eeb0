import ./dots { Magnitude }
import ./fixtures { dot_at, track_of }

fn matching(linked: [Dot], others: [Dot]) -> List<Dot> {
  find(Logbook { fields: [], dots: linked + others }, track_of(linked)).map(it => it.marked.dot)
}

test "a match is alike with every dot of the link, and is from none of its nights" {
  linked = [dot_at(1, 1000, magnitude: 19.9), dot_at(2, 1100, magnitude: 20.1)]
  others = List.filled_by(9, i => dot_at(3, 1200 + i * 3, magnitude: Magnitude.units(196 + i)))
  expect matching(linked, others).map(it => it.magnitude.units)
    == [197, 198, 199, 200, 201, 202, 203]
  expect matching(linked, [dot_at(1, 1001), dot_at(2, 1101)]).is_empty()
}

test "a dot in the search area isn't a match unless one path fits it too" {
  // Over twenty nights only one speed fits each curve, so the area is eleven separate strips.
  linked = [dot_at(1, 1000), dot_at(21, 3000)]
  (between, on_a_curve) = (dot_at(23, 3222), dot_at(23, 3244))
  search = searches.for_night(track_of(linked), 23)
  expect not search.too_vague and search.x.low < between.x < search.x.high
  expect matching(linked, [between, on_a_curve]) == [on_a_curve]
}

test "matches with equal offsets are in order of id" {
  linked = [dot_at(2, 1100), dot_at(3, 1200)]
  others = [dot_at(4, 1305), dot_at(4, 1295, 2001), dot_at(1, 1000, 2005), dot_at(5, 1404)]
  expect matching(linked, others).map(it => it.id) == [51_404, 11_000, 41_295, 41_305]
}

test "a link could be an object if their dots fit, are all alike, and agree on each shared night" {
  linked = [dot_at(1, 1000, magnitude: 19.9), dot_at(2, 1100, magnitude: 20.1)]
  later = [dot_at(40, 4900), dot_at(41, 4999)]  // These nights are far too vague to search.
  (third, counts) = each(
    (linked[1], true),
    (dot_at(2, 1101, magnitude: 20.1), false),
    (dot_at(3, 1200, magnitude: 20.3), true),
    (dot_at(3, 1200, magnitude: 20.4), false),
    (dot_at(3, 1200, magnitude: 19.6), false),
    (dot_at(3, 1200, 2030), false),
  )

  found = could_be([Known { number: 7, dots: [third] + later }], track_of(linked))
  expect found.has(7) == counts
}

test "every object that a link could be is listed, in rising order" {
  catalog = [3, 1, 2].map(number => Known {
    number,
    dots: [dot_at(number + 2, 1100 + number * 100), dot_at(9, 1800), dot_at(10, 1900)],
  })

  expect could_be(catalog, track_of([dot_at(1, 1000), dot_at(2, 1100)])) == [1, 2, 3]
}
