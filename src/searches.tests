import ./dots { Dot }
import ./heavens { Detection }

// Has a dot at each of these on the x axis, one a night.
fn track_along(xs: [Coordinate]) -> Track {
  var detections = List<Detection>()
  for i, x in xs {
    dot = Dot { id: i, night: i + 1, x, y: 2000, magnitude: 20.0 }
    detections.push(Detection { dot, source: :speck })
  }

  Track.fit(detections) catch _ { panic("they're in a line") }
}

test "a pair of dots can be found again for five nights, and then is too vague" {
  track = track_along([1000, 1100])
  expect for_night(track, 3).aim == Pointing { x: 1200, y: 2000 }
  expect not for_night(track, 7).too_vague and for_night(track, 8).too_vague
}

test "the aim stays in the sky as the object leaves it" {
  track = track_along([190, 90])
  expect for_night(track, 3).x == Span { low: -36, high: 16 }
  expect for_night(track, 3).aim == Pointing { x: 8, y: 2000 }
  expect for_night(track, 4).aim is none
}
