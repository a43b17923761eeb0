// The sky of README.md's example, whose dots the scenes name by their ids.
import server/scenarios { TestClient }
import ../heavens { Pointing }
import ./steps { Look, is_new, nightly, play, propose_ids, seed_sky, stop_clock, time_of }

pub const example_settings = `"seed":2027`

// These are four stars and an asteroid.
pub const star_a: List<Int> = [10973, 20470, 30174]
pub const star_b: List<Int> = [10276, 20630, 30328]
pub const star_c: List<Int> = [10059, 20247, 30733]
pub const star_d: List<Int> = [10925, 20025, 30388]
pub const mover: List<Int> = [10128, 20044, 30955]

pub const middle = Pointing { x: 2500, y: 2500 }
pub const edge = Pointing { x: 3250, y: 4800 }

// These show all of those dots.
pub const middle_looks: List<Look> = nightly([middle], 3)

// These also follow the aim of the mover's first two dots, so two fields overlap on night 3.
pub const first_looks: List<Look> = [(3, Pointing { x: 2435, y: 2353 })] + middle_looks

// These catch the mover again, as dots 50126 and 80555.
pub const later_looks: List<Look> = [
  (5, Pointing { x: 2311, y: 2309 }),
  (8, Pointing { x: 2125, y: 2243 }),
]

// Seeds the example's sky, and plays its first nights.
pub fn play_example(organizer: TestClient, nights: Int, plans: [(TestClient, List<Look>)]) -> Text {
  sky = seed_sky(organizer, example_settings)
  play(organizer, sky, 1, nights, plans)
  sky
}

// Has three claims refuted, an hour apart, and returns the time of the first.
pub fn guess_hourly(player: TestClient, sky: Str) -> Moment {
  first = propose_ids(player, sky, star_a)
  expect is_new(first, "refuted")
  for i, star in [star_b, star_c] {
    stop_clock(time_of(first) + 1h * (i + 1))
    expect is_new(propose_ids(player, sky, star), "refuted")
  }

  time_of(first)
}
