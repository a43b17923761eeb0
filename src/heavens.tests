import codec
import sha256
import ./paths

fn usual(seed: Int, nights: SeasonLength = 20) -> Heavens {
  Heavens {
    seed: Seed(seed),
    nights,
    stars: 600,
    asteroids: 100,
    specks_per_night: 200,
    cloud_percent: 35,
  }
}

test "a seed always gives the same sky, since stored games depend on that" {
  exposures = usual(7).expose(3, List.filled_by(9, i => Pointing { x: i * 600, y: 4900 - i * 500 }))
  shown = exposures.map(it => "{it.cloud} {it.detections}").join("\n")
  expect codec.hex(sha256.sha256(shown)).first_bytes(16) == "a2d118dfcb2ef644"
  expect usual(8).detections(3) != usual(7).detections(3)
}

test "an asteroid's dots always fit a path, and its search area holds each later one" (
  seed: Int,
  nights: SeasonLength,
) {
  heavens = Heavens { ..usual(seed, nights), stars: 0, asteroids: 3, specks_per_night: 0 }
  var seen = Map<Source, List<Dot>>()
  for night in 1..=nights {
    for found in heavens.detections(night) {
      edit earlier = seen.get_or_insert(found.source, [])
      if earlier.size >= 2 {
        area = paths.search_area(earlier, night) else panic("its dots fit no path")
        (x, y) = (area.x.full, area.y.full)
        expect x.low <= found.dot.x <= x.high and y.low <= found.dot.y <= y.high
      }

      earlier.push(found.dot)
    }
  }
}

test "stars stay where they are, asteroids move, and specks don't come back" {
  (first, second) = (usual(7).detections(1), usual(7).detections(2))
  staying = first.filter(a => {
    second.any(
      b => b.source == a.source
        and (a.dot.x - b.dot.x).abs() <= 8
        and (a.dot.y - b.dot.y).abs() <= 8
    )
  })

  // A star at the very edge may be measured outside the sky.
  expect staying.count(it => it.source is :star) >= 595
  expect staying.count(it => it.source is :speck) <= 2
  expect staying.count(it => it.source is :asteroid(_)) == 0
}

test "in the fullest sky, ids are unique, name their night and don't give away a source" {
  heavens = Heavens { ..usual(7, 100), stars: 5_000, asteroids: 1_000, specks_per_night: 2_000 }
  night = each(1, 100)
  all = heavens.detections(night)
  expect Set.of(all.map(it => it.dot.id)).size == all.size
  expect all.all(it => night_of(it.dot.id) == night and it.dot.night == night)
  expect 200 < all[..1000].count(it => it.source is :speck) < 350
}

test "a pointing shows what's in its field and bright enough for the cloud" {
  pointing = Pointing { x: 1000, y: 2000 }
  dot = Dot { id: 1, night: 1, x: 1250, y: 1750, magnitude: 21.0 }
  expect Cloud.all.map(cloud => pointing.shows(dot, cloud)) == [true, true, false, false]
  expect not pointing.shows(Dot { ..dot, magnitude: 21.1 }, :thin)
  expect not pointing.shows(Dot { ..dot, magnitude: 22.1 }, :clear)
  expect not pointing.shows(Dot { ..dot, x: 1251 }, :clear)
  expect not pointing.shows(Dot { ..dot, y: 1749 }, :clear)
}

test "about as much of the sky is cloudy as the organizer asked for" {
  (percent, low, high) = each((0, 0, 0), (35, 140, 210), (100, 500, 500))
  heavens = Heavens { ..usual(7), cloud_percent: percent }
  var cloudy = 0
  for night in 1..=20 {
    for patch in 0..25 {
      pointing = Pointing { x: patch % 5 * 1000, y: patch / 5 * 1000 + 999 }
      if heavens.cloud(night, pointing) is not :clear { cloudy += 1 }
    }
  }

  expect low <= cloudy <= high
}
