// What's really in a sky.
import server/store
import ./dots { max_nights }

pub type SeasonLength = Int where 3 <= it <= max_nights
pub type StarCount = Int where 0 <= it <= 5_000
pub type AsteroidCount = Int where 1 <= it <= 1_000
pub type SpeckCount = Int where 0 <= it <= 2_000
pub type Percent = Int where 0 <= it <= 100

// Whoever has the number can work out the whole sky. So its field is private, and it can't be
// printed or written as JSON.
pub type Seed { number: Int }
pub Seed is store.Row

pub fn Seed.new(number: Int) -> Seed { Seed { number } }

pub data Heavens {
  seed: Seed,
  nights: SeasonLength,
  stars: StarCount,
  asteroids: AsteroidCount,
  specks_per_night: SpeckCount,
  cloud_percent: Percent,
}
